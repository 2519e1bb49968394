// A parcel and a plan as a short code for a link, such as "ice_800_150_-40_0_230".
import ./parcels { Parcel }
import ./plan { Plan, Setting }

pub fn encode(parcel: Parcel, plan: Plan) -> Text {
  "{parcel.name}_{Setting.all.map(setting => "{plan.get(setting)}").join("_")}"
}

// This is none unless the controls could have been set that way.
pub fn decode(code: Str) -> (Parcel, Plan)? {
  claim if result is some((parcel, plan)) { plan.folds <= parcels.chart(parcel).last_day }

  // A damaged code is never taken for some nearby settings.
  claim if result is some((parcel, plan)) { encode(parcel, plan) == code }

  // A parcel's name may have underscores of its own, so the settings are counted from the end.
  words = code.split('_').list()
  name_end = words.size - Setting.all.size
  if name_end < 1 { return none }
  parcel = try Parcel.from_name(words[..name_end].join("_"))
  var plan = parcels.first_plan(parcel)
  for i, setting in Setting.all {
    plan = plan.changed(setting, try words[name_end + i].to_int(), parcels.chart(parcel).last_day)
  }

  if encode(parcel, plan) == code { (parcel, plan) } else { none }
}

test "a code reads back, for every parcel and any plan within its calendar" (drawn: Plan) {
  for parcel in Parcel.all {
    last_day = parcels.chart(parcel).last_day
    plan = Plan { ..drawn, opens: min(drawn.opens, last_day), folds: min(drawn.folds, last_day) }
    expect decode(encode(parcel, plan)) == some((parcel, plan))
  }
}

// Links that have been sent depend on these spellings.
test "each parcel keeps its name in a code" {
  names = ["marmalade", "ice", "sun_hat", "glove", "comb", "cake"]
  expect names.filter_map(name => decode("{name}_800_150_-40_0_230")).map(it => it.0.world)
    == [:mars, :venus, :mercury, :lost_property, :comet, :ceres]
}

test "a code that's damaged or out of range is refused" {
  expect decode(
    each(
      "",
      "ice",
      "tea_0_0_0_0_0",
      "ice_0_0_0_0",
      "ice_0_0_0_0_0_0",
      "ice_0_0_81_0_0",
      "ice_0_0_0_9_8",
      "ice_0_0_0_0_1096",
    )
  ) is none
}
