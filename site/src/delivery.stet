// Decides from each day's distance and relative speed whether a parcel is delivered, and when.
import fields { Fields }
import json { Json }

// How far the suitcase is from its destination, and how fast it's moving relative to it.
pub data Reading { km: Size, mps: Size }
pub Reading is Json
pub Reading is Fields

// The most that the recipient can manage, in kilometers and in meters a second.
pub data Terms { km: Size, mps: Size }

pub fn Terms.is_close(self, reading: Reading) -> Bool { reading.km <= @km }
pub fn Terms.is_gentle(self, reading: Reading) -> Bool { reading.mps <= @mps }

fn Terms.accepts(self, reading: Reading) -> Bool { @is_close(reading) and @is_gentle(reading) }

pub type Verdict = delivered | too_fast | too_far

// What the travel label records. For a miss, the day of arrival is that of the closest approach.
pub data Label {
  verdict: Verdict,
  arrival_day: Size,
  arrival: Reading,
  closest_day: Size,
  closest: Reading,
}

pub Label is Json
pub Label is Fields

pub fn Label.delayed(self, days: Size) -> Label {
  Label { ..self, arrival_day: @arrival_day + days, closest_day: @closest_day + days }
}

// `readings` has one for each day from the toss, and `express_day` and the label's days are counted
// from there too.
pub fn judge(readings: [Reading], terms: Terms, express_day: Int) -> Label {
  proved require readings.size > 0

  // Delivery needs a close pass and a gentle speed on one and the same day, and nothing more.
  claim (result.verdict == :delivered)
    == (any it in readings { it.km <= terms.km and it.mps <= terms.mps })
  claim if result.verdict == :delivered {
    result.arrival.km <= terms.km and result.arrival.mps <= terms.mps
  }

  claim (result.verdict == :too_far) == (every it in readings { it.km > terms.km })

  // The day of arrival is the handover, or for a miss, the closest approach.
  claim if result.verdict == :delivered {
    is_handover(readings, terms, express_day, result.arrival_day)
  } else {
    result.arrival_day == result.closest_day
  }

  // The wait never costs a gold stamp, and nobody gets one who wasn't there in time.
  claim (result.verdict == :delivered and result.arrival_day <= express_day)
    == (any day, it in readings { day <= express_day and meets(it, terms) })

  // A recipient who could have had the parcel never lets it go and waits for another pass.
  claim every good in 0..result.arrival_day {
    if meets(readings[good], terms) {
      every later in good..result.arrival_day { meets(readings[later], terms) }
    }
  }

  // The label's figures are the true ones for the days that it names.
  claim result.closest_day <= result.arrival_day < readings.size
  claim result.arrival == readings[result.arrival_day]
    and result.closest == readings[result.closest_day]

  // The suitcase was never any closer while it flew.
  claim every day, it in readings {
    result.closest.km <= it.km or (result.verdict == :delivered and day > result.arrival_day)
  }

  // In a tie, the label names the earliest day.
  claim every day in 0..result.closest_day { result.closest.km < readings[day].km }

  if handover_day(readings, terms, express_day) is some(day) {
    return label_for(readings, :delivered, day, closest_day(readings[..day + 1]))
  }

  closest = closest_day(readings)
  verdict = if terms.is_close(readings[closest]) { Verdict.too_fast } else { Verdict.too_far }
  label_for(readings, verdict, closest, closest)
}

// The handover is on the first day that meets the terms, and either is the express day or isn't
// followed by a nearer one that meets them.
pub spec fn is_handover(readings: [Reading], terms: Terms, express_day: Int, day: Int) -> Bool {
  0 <= day < readings.size
    and ends_the_wait(readings, terms, express_day, day)
    and every earlier in 0..day { not ends_the_wait(readings, terms, express_day, earlier) }
}

spec fn ends_the_wait(readings: [Reading], terms: Terms, express_day: Int, day: Int) -> Bool {
  meets(readings[day], terms)
    and (day == express_day
      or day == readings.size - 1
      or not meets(readings[day + 1], terms)
      or readings[day + 1].km >= readings[day].km)
}

// This is written apart from `accepts`, so that one slip can't change both the code and its claims.
spec fn meets(reading: Reading, terms: Terms) -> Bool {
  reading.km <= terms.km and reading.mps <= terms.mps
}

fn label_for(readings: [Reading], verdict: Verdict, arrival: Size, closest: Size) -> Label {
  Label {
    verdict,
    arrival_day: arrival,
    arrival: readings[arrival],
    closest_day: closest,
    closest: readings[closest],
  }
}

// From the first day that the terms are met, the recipient waits for as long as they're still met
// and the suitcase is still drawing nearer. A wait that has begun by the express day ends on it at
// the latest.
fn handover_day(readings: [Reading], terms: Terms, express_day: Int) -> Size? {
  var day = try readings.find_where(it => terms.accepts(it))
  while day != express_day
      and readings.get(day + 1) is some(next)
      and terms.accepts(next)
      and next.km < readings[day].km {
    day += 1
  }

  day
}

// In a tie, this is the earliest day.
fn closest_day(readings: [Reading]) -> Size {
  var closest = 0
  for day, reading in readings {
    if reading.km < readings[closest].km { closest = day }
  }

  closest
}
