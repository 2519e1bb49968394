const terms = Terms { km: 10, mps: 5 }

fn judged(days: [(Size, Size)]) -> (Verdict, Int, Int) {
  label = judge(days.map(((km, mps)) => Reading { km, mps }), terms)
  (label.verdict, label.arrival_day, label.closest_day)
}

test "both limits may be met exactly" {
  expect judged([(10, 5)]) == (:delivered, 0, 0)
  expect judged([(11, 5)]) == (:too_far, 0, 0)
  expect judged([(10, 6)]) == (:too_fast, 0, 0)
}

test "being close on one day and gentle on another isn't enough" {
  expect judged([(30, 1), (2, 9), (30, 1)]) == (:too_fast, 1, 1)
}

test "the parcel is taken at the nearest point of its first good pass" {
  expect judged([(20, 1), (9, 1), (7, 1), (8, 1), (1, 1)]) == (:delivered, 2, 2)
  expect judged([(9, 1), (9, 1), (1, 1)]) == (:delivered, 0, 0)
}

test "the recipient doesn't wait until it's going too fast" {
  expect judged([(9, 4), (7, 5), (3, 6)]) == (:delivered, 1, 1)
}

test "an earlier flyby can be the closest approach" {
  expect judged([(30, 9), (1, 9), (30, 9), (8, 2)]) == (:delivered, 3, 1)
}

test "of two equally close misses, the label records the first" {
  expect judged([(30, 1), (20, 2), (20, 3)]) == (:too_far, 1, 1)
}
