// A parcel and a plan as a short code for a link, such as "ice_800_150_-40_0_230".
import ./parcels { Parcel }
import ./plan { Plan, Setting }

pub fn encode(parcel: Parcel, plan: Plan) -> Text {
  "{parcel.name}_{Setting.all.map(setting => "{plan.get(setting)}").join("_")}"
}

// This is none unless the controls could have been set that way.
pub fn decode(code: Str) -> (Parcel, Plan)? {
  (name, some(rest)) = code.cut('_') else return none
  parcel = try Parcel.from_name(name)
  words = rest.split('_').list()
  var plan = parcels.first_plan(parcel)
  for i, setting in Setting.all {
    plan = plan.changed(setting, try words.get(i)?.to_int(), parcels.chart(parcel).last_day)
  }

  if encode(parcel, plan) == code { (parcel, plan) } else { none }
}

test "a code reads back, for every parcel and any plan within its calendar" (drawn: Plan) {
  for parcel in Parcel.all {
    last_day = parcels.chart(parcel).last_day
    plan = Plan { ..drawn, opens: min(drawn.opens, last_day), folds: min(drawn.folds, last_day) }
    expect decode(encode(parcel, plan)) == some((parcel, plan))
  }
}

test "a code that's damaged or out of range is refused" {
  expect decode(
    each(
      "",
      "ice",
      "tea_0_0_0_0_0",
      "ice_0_0_0_0",
      "ice_0_0_0_0_0_0",
      "ice_0_0_81_0_0",
      "ice_0_0_0_9_8",
      "ice_0_0_0_0_1096",
    )
  ) is none
}
