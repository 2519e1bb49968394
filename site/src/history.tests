type Throw = miss | slow_to_mars | quick_to_mars | to_venus
type Throws = List<Throw> where it.size <= 24

table voyage_of(throw: Throw) -> Voyage {
  :miss          => Voyage(:marmalade, Plan { speed: 3000, heading: 0, tilt: 35, opens: 0, folds: 900 })
  :slow_to_mars  => Voyage(:marmalade, Plan { speed: 800, heading: 60, tilt: 35, opens: 65, folds: 650 })
  :quick_to_mars => Voyage(:marmalade, Plan { speed: 2200, heading: 90, tilt: 40, opens: 40, folds: 550 })
  :to_venus      => Voyage(:ice, Plan { speed: 800, heading: 150, tilt: -40, opens: 0, folds: 230 })
}

// A save that couldn't be read back would be dropped, with every stamp in it.
test "what's saved reads back, with each parcel's own tosses and stamp" (throws: Throws) {
  voyages = Throw.all.map(voyage_of)
  var histories = Histories {}
  for throw in throws {
    histories.add(voyages[Int(throw)])
    histories = json.decode<Histories>(json.encode(histories))
  }

  (mars, venus) = (histories.about(:marmalade), histories.about(:ice))
  expect mars.recent.size == min(throws.count(it => it != :to_venus), 8)
  expect venus.recent.size == min(throws.count(it => it == :to_venus), 8)
  expect mars.best?.label.arrival_day
    == if throws.has(:quick_to_mars) { 638 } else if throws.has(:slow_to_mars) { 732 } else { none }

  // Of two deliveries on the same day, the first keeps the stamp.
  expect venus.best?.number == if throws.has(:to_venus) { 1 } else { none }
}
