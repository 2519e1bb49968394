const terms = Terms { km: 10, mps: 5 }

// This judges a toss that leaves on day 0.
fn judged(days: [(Size, Size)], express_day: Int = 100) -> (Verdict, Int, Int) {
  label = judge(days.map(((km, mps)) => Reading { km, mps }), 0, terms, express_day)
  (label.verdict, label.arrival_day, label.closest_day)
}

test "a pass that meets both limits exactly is a delivery" {
  expect judged([(10, 5)]) == (:delivered, 0, 0)
  expect judged([(11, 5)]) == (:too_far, 0, 0)
  expect judged([(10, 6)]) == (:too_fast, 0, 0)
}

test "being close on one day and gentle on another isn't enough" {
  expect judged([(30, 1), (2, 9), (30, 1)]) == (:too_fast, 1, 1)
}

test "the parcel is taken at the nearest point of its first good pass" {
  expect judged([(20, 1), (9, 1), (7, 1), (8, 1), (1, 1)]) == (:delivered, 2, 2)
  expect judged([(9, 1), (9, 1), (1, 1)]) == (:delivered, 0, 0)
}

test "the recipient doesn't wait until the suitcase is going too fast" {
  expect judged([(9, 4), (7, 5), (3, 6)]) == (:delivered, 1, 1)
}

test "an earlier flyby can be the closest approach" {
  expect judged([(30, 9), (1, 9), (30, 9), (8, 2)]) == (:delivered, 3, 1)
}

test "of two equally close misses, the label records the first" {
  expect judged([(30, 1), (20, 2), (20, 3)]) == (:too_far, 1, 1)
}

test "a wait that has begun by the express day ends on it at the latest, and no other is cut short" {
  (express_day, handover) = each((0, 4), (1, 4), (2, 2), (3, 3), (4, 4), (5, 4), (6, 4))
  expect judged([(20, 1), (10, 6), (9, 5), (8, 1), (7, 1), (8, 1)], express_day: express_day)
    == (:delivered, handover, handover)
}

test "a handover on the express day keeps an earlier flyby as the closest, but not a later one" {
  expect judged([(5, 9), (9, 1), (8, 1), (1, 1)], express_day: 2) == (:delivered, 2, 0)
}

test "the express day doesn't deliver a miss" {
  expect judged([(9, 6), (8, 6), (7, 6)], express_day: 1) == (:too_fast, 2, 2)
  expect judged([(13, 1), (12, 1), (11, 1)], express_day: 1) == (:too_far, 2, 2)
}

// The recipient looks out each morning, and knows what tomorrow will bring.
fn model_handover(days: [(Size, Size)], express_day: Int) -> Int? {
  is_good = days.map(((km, mps)) => km <= 10 and mps <= 5) + [false]
  for day in 0..days.size {
    if not is_good[day] { continue }
    is_worth_waiting = is_good[day + 1] and days[day + 1].0 < days[day].0
    if day == express_day or not is_worth_waiting { return day }
  }

  none
}

test "every flight of five days is handed over as the model says, and is in time if it ever was" {
  kinds: List<(Size, Size)> = [(11, 5), (10, 5), (9, 5), (8, 5), (7, 6)]
  for code in 0..5.pow(5) {
    days = List.filled_by(5, day => kinds[code / 5.pow(day) % 5])
    for express_day in 0..=5 {
      (verdict, arrival_day, _) = judged(days, express_day: express_day)
      expect model_handover(days, express_day)
        == if verdict == :delivered { arrival_day } else { none }
      expect (verdict == :delivered and arrival_day <= express_day)
        == days[..min(express_day + 1, 5)].any(((km, mps)) => km <= 10 and mps <= 5)
    }
  }
}
