import ./routes { plan_of, to_mars_on_day_40 }

test "a look has each day of a toss, and only goes farther after a delivery" (
  parcel: Parcel,
  plan: Plan,
) {
  (pencil, toss) = (Pencil(parcel, plan), Voyage(parcel, plan))
  for day in plan.leaves..=toss.last_day() {
    expect pencil.look(pencil.days_to(day)) == Look { day, entry: toss.entry_on(day) }
  }

  expect toss.is_delivered() or pencil.look(5000).day == toss.last_day()
}

test "a look goes from the leaving day to the line's end, past a delivery on day 769" {
  plan = plan_of(to_mars_on_day_40)
  pencil = Pencil(:marmalade, plan)
  expect [0, 729, 1420, 1421].map(days => pencil.look(days).day) == [40, 769, 1460, 1460]
  expect [39, 40, 769, 1461].map(day => pencil.days_to(day)) == [0, 0, 729, 1420]
}
