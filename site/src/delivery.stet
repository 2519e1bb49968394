// Decides from each day's distance and relative speed whether a parcel is delivered, and when.
import fields { Fields }
import json { Json }

import ./plan { LeavingDay }

// How far the suitcase is from its destination, and how fast it's moving relative to it.
pub data Reading { km: Size, mps: Size }
pub Reading is Json
pub Reading is Fields

// The most that the recipient can manage, in kilometers and in meters a second.
pub data Terms { km: Size, mps: Size }

pub fn Terms.is_close(self, reading: Reading) -> Bool { reading.km <= @km }
pub fn Terms.is_gentle(self, reading: Reading) -> Bool { reading.mps <= @mps }

fn Terms.accepts(self, reading: Reading) -> Bool { @is_close(reading) and @is_gentle(reading) }

pub type Verdict = delivered | too_fast | too_far

// What the travel label records. Its days are always the calendar's. For a miss, the day of arrival
// is that of the closest approach.
pub data Label {
  verdict: Verdict,
  arrival_day: Size,
  arrival: Reading,
  closest_day: Size,
  closest: Reading,
}

pub Label is Json
pub Label is Fields

// `readings` has one for each day from `leaves`.
pub fn judge(readings: [Reading], leaves: LeavingDay, terms: Terms, express_day: Int) -> Label {
  proved require readings.size > 0
  spec arrival_elapsed = result.arrival_day - leaves
  spec closest_elapsed = result.closest_day - leaves

  // Delivery needs a close pass and a gentle speed on one and the same day, and nothing more.
  claim (result.verdict == :delivered)
    == (any it in readings { it.km <= terms.km and it.mps <= terms.mps })
  claim if result.verdict == :delivered {
    result.arrival.km <= terms.km and result.arrival.mps <= terms.mps
  }

  claim (result.verdict == :too_far) == (every it in readings { it.km > terms.km })

  // The day of arrival is the handover, or for a miss, the closest approach.
  claim if result.verdict == :delivered {
    is_handover(readings, terms, express_day - leaves, arrival_elapsed)
  } else {
    result.arrival_day == result.closest_day
  }

  // The wait never costs a gold stamp, and nobody gets one who wasn't there in time.
  claim (result.verdict == :delivered and result.arrival_day <= express_day)
    == (any elapsed, it in readings { leaves + elapsed <= express_day and meets(it, terms) })

  // The label's figures are the true ones for the days that it names.
  claim 0 <= closest_elapsed <= arrival_elapsed < readings.size
  claim result.arrival == readings[arrival_elapsed] and result.closest == readings[closest_elapsed]

  // The suitcase was never any closer while it flew.
  claim every elapsed, it in readings {
    result.closest.km <= it.km or (result.verdict == :delivered and elapsed > arrival_elapsed)
  }

  // In a tie, the label names the earliest day.
  claim every elapsed in 0..closest_elapsed { result.closest.km < readings[elapsed].km }

  if elapsed_at_handover(readings, terms, express_day - leaves) is some(handover) {
    closest = elapsed_at_closest(readings[..handover + 1])
    return label_for(readings, leaves, :delivered, handover, closest)
  }

  closest = elapsed_at_closest(readings)
  verdict = if terms.is_close(readings[closest]) { Verdict.too_fast } else { Verdict.too_far }
  label_for(readings, leaves, verdict, closest, closest)
}

// The handover is on the first day that meets the terms, and either is the express day or isn't
// followed by a nearer one that meets them. So a recipient who could have had the parcel never lets
// it go and waits for another pass.
pub spec fn is_handover(
  readings: [Reading],
  terms: Terms,
  express_elapsed: Int,
  elapsed: Int,
) -> Bool {
  0 <= elapsed < readings.size
    and ends_the_wait(readings, terms, express_elapsed, elapsed)
    and every earlier in 0..elapsed { not ends_the_wait(readings, terms, express_elapsed, earlier) }
}

spec fn ends_the_wait(
  readings: [Reading],
  terms: Terms,
  express_elapsed: Int,
  elapsed: Int,
) -> Bool {
  meets(readings[elapsed], terms)
    and (elapsed == express_elapsed
      or elapsed == readings.size - 1
      or not meets(readings[elapsed + 1], terms)
      or readings[elapsed + 1].km >= readings[elapsed].km)
}

// This is written apart from `accepts`, so that one slip can't change both the code and its claims.
pub spec fn meets(reading: Reading, terms: Terms) -> Bool {
  reading.km <= terms.km and reading.mps <= terms.mps
}

fn label_for(
  readings: [Reading],
  leaves: LeavingDay,
  verdict: Verdict,
  arrival_elapsed: Size,
  closest_elapsed: Size,
) -> Label {
  Label {
    verdict,
    arrival_day: leaves + arrival_elapsed,
    arrival: readings[arrival_elapsed],
    closest_day: leaves + closest_elapsed,
    closest: readings[closest_elapsed],
  }
}

// From the first day that the terms are met, the recipient waits for as long as they're still met
// and the suitcase is still drawing nearer. A wait that has begun by the express day ends on it at
// the latest.
fn elapsed_at_handover(readings: [Reading], terms: Terms, express_elapsed: Int) -> Size? {
  var elapsed = try readings.find_where(it => terms.accepts(it))
  while elapsed != express_elapsed
      and readings.get(elapsed + 1) is some(next)
      and terms.accepts(next)
      and next.km < readings[elapsed].km {
    elapsed += 1
  }

  elapsed
}

// In a tie, this is the earliest.
fn elapsed_at_closest(readings: [Reading]) -> Size {
  var closest = 0
  for elapsed, reading in readings {
    if reading.km < readings[closest].km { closest = elapsed }
  }

  closest
}
