test "a code reads back, for every parcel and any plan within its calendar" (drawn: Plan) {
  for parcel in Parcel.all {
    last_day = parcels.chart(parcel).last_day
    plan = Plan { ..drawn, opens: min(drawn.opens, last_day), folds: min(drawn.folds, last_day) }
    expect decode(encode(parcel, plan)) == some((parcel, plan))
  }
}

// Links that have been sent depend on these spellings.
test "each parcel keeps its name in a code" {
  names = ["marmalade", "ice", "sun_hat", "glove", "comb", "cake"]
  expect names.filter_map(name => decode("{name}_800_150_-40_0_230")).map(it => it.0.world)
    == [:mars, :venus, :mercury, :lost_property, :comet, :ceres]
}

test "a code that's damaged or out of range is refused" {
  expect decode(
    each(
      "",
      "ice",
      "tea_0_0_0_0_0",
      "ice_0_0_0_0",
      "ice_0_0_0_0_0_0",
      "ice_0_0_0_0_0_801",
      "ice_0_0_0_0_0_-1",
      "ice_0_0_0_0_0_040",
      "ice_0_0_0_0_0_",
      "ice_0_0_0_0_0_1_1",
      "ice_0_0_0_0_1096_1",
      "ice_0_0_81_0_0",
      "ice_0_0_0_9_8",
      "ice_0_0_0_0_1096",
      "ice_3001_0_0_0_0",
      "ice_0_181_0_0_0",
      "ice_0_0_0_-1_0",
      "ice_+5_0_0_0_0",
      "ice_0_0_0_0_99999999999999999999",
    )
  ) is none
}
