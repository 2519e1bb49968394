import ./history { Histories }

type Moves = List<Move> where it.size <= 30

// The model only knows whether a toss is in the air, and how far it has gone.
test "any moves give back each toss once, when its time is up or it's put down" (moves: Moves) {
  history = Histories {}.about(:marmalade)
  var desk = Desk(Suitcases {}), in_air: Frozen<Voyage>? = none, thousandths = 0, is_paused = false
  for move in moves {
    plan = desk.plan(history)
    var expected: Frozen<Voyage>? = none
    if in_air is some(voyage) {
      match move {
        :play_or_pause => is_paused = not is_paused
        :seek(day) => (thousandths, is_paused) = (day.clamp(plan.leaves, 5000) * 1000, true)
        :frame(ms, speed) => if not is_paused { thousandths += Int(ms) * speed.days_a_second }
        else => {}
      }

      is_put_down = move is :pick_up(chosen) and chosen != voyage.parcel
      if is_put_down or thousandths >= voyage.last_day() * 1000 { expected = in_air.take() }
    } else if move is :toss {
      (in_air, thousandths, is_paused) =
        (Frozen.of(Voyage(desk.parcel, plan)), plan.leaves * 1000, false)
    }

    expect desk.make(move, history) == expected
    expect desk.is_in_flight() == (in_air is not none)
    if in_air is some(voyage) {
      expect desk.plan(history) == voyage.plan and desk.playback?.day() == thousandths / 1000
    }
  }
}
