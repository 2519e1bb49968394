import ./routes { express_route, plan_of, to_mars }

type Throw = miss | slow_to_mars | quick_to_mars | to_venus
type Throws = List<Throw> where it.size <= 24

table voyage_of(throw: Throw) -> Voyage {
  :miss          => Voyage(:marmalade, plan_of("3000 0 35 0 900"))
  :slow_to_mars  => Voyage(:marmalade, plan_of(to_mars))
  :quick_to_mars => Voyage(:marmalade, plan_of(express_route(:marmalade)))
  :to_venus      => Voyage(:ice, plan_of(express_route(:ice)))
}

// A save that couldn't be read back would be dropped, with every stamp in it.
test "what's saved reads back, with each parcel's own tosses and stamp" (throws: Throws) {
  voyages = Throw.all.map(voyage_of)
  var histories = Histories {}
  for throw in throws {
    histories.add(voyages[Int(throw)])
    histories = json.decode<Histories>(json.encode(histories))
  }

  (mars, venus) = (histories.about(:marmalade), histories.about(:ice))
  expect mars.recent.size == min(throws.count(it => it != :to_venus), 8)
  expect venus.recent.size == min(throws.count(it => it == :to_venus), 8)
  expect mars.best?.label.arrival_day
    == if throws.has(:quick_to_mars) { 638 } else if throws.has(:slow_to_mars) { 732 } else { none }

  // Of two deliveries on the same day, the first keeps the stamp.
  expect venus.best?.number == if throws.has(:to_venus) { 1 } else { none }
}
