// One toss of one parcel, worked out from beginning to end.
import json { Json }

import ./delivery { Label, Reading, meets }
import ./flight { Entry, Mishap }
import ./parcels { Parcel }
import ./plan { LeavingDay, Plan }
import ./units { km_per_au, mps_per_au_day }
import ./vector { Vector }
import ./worlds { World }

// `log` and `readings` have an item for each day from the leaving day, and stop at a delivery.
pub type Voyage {
  pub readonly parcel: Parcel,
  pub readonly plan: Plan,
  pub readonly log: List<Entry>,
  pub readonly readings: List<Reading>,
  pub readonly label: Label,
}
  claim @log.size == @readings.size
  // There's no closest approach and no delivery before the leaving day.
  claim @plan.leaves <= @label.closest_day <= @label.arrival_day < @plan.leaves + @log.size

pub fn Voyage.new(parcel: Parcel, plan: Plan) -> Voyage {
  claim result.parcel == parcel and result.plan == plan
  claim flies_its_plan(result)
  claim reports_its_flight(result)
  claim is_judged_by_its_terms(result)
  claim arrives_on_the_right_day(result)
  claim is_express_just_when_in_time(result)

  var log = flight.fly(plan, parcels.chart(parcel))
  var readings = readings_of(log, parcel.world, plan.leaves)
  label = delivery.judge(readings, plan.leaves, parcels.terms(parcel), parcel.express_day)
  if label.verdict == :delivered {
    elapsed = label.arrival_day - plan.leaves
    log.truncate(elapsed + 1)
    readings.truncate(elapsed + 1)
  }

  Voyage { parcel, plan, log, readings, label }
}

fn readings_of(log: [Entry], world: World, leaves: LeavingDay) -> List<Reading> {
  claim result.size == log.size
  claim every elapsed, entry in log {
    result[elapsed] == reading_of(entry, world, leaves + elapsed)
  }

  var readings = List<Reading>()
  for elapsed, entry in log { readings.push(reading_of(entry, world, leaves + elapsed)) }
  readings
}

fn reading_of(entry: Entry, world: World, day: Int) -> Reading {
  target = world.motion(day)
  Reading {
    km: rounded_up((entry.position - target.position).length() * km_per_au),
    mps: rounded_up((entry.velocity - target.velocity).length() * mps_per_au_day),
  }
}

// Rounding up never lets a miss pass for a delivery.
fn rounded_up(amount: F64) -> Size {
  claim amount <= F64(result)

  amount.ceil().to_int(low: 0, high: 1 << 56) else panic("a reading isn't a number")
}

// These take and give days of the calendar.
pub fn Voyage.last_day(self) -> Size { @plan.leaves + @log.size - 1 }
pub fn Voyage.entry_on(self, day: Int) -> Entry { @log[day - @plan.leaves] }
pub fn Voyage.reading_on(self, day: Int) -> Reading { @readings[day - @plan.leaves] }

pub fn Voyage.is_delivered(self) -> Bool { @label.verdict == :delivered }

fn Voyage.mishap(self) -> Mishap? {
  parcels.chart(@parcel).mishap_at(@entry_on(@last_day()).position)
}

pub table Outcome | title: Str {
  express         | "Express"
  delivered       | "Delivered"
  too_fast        | "Too fast"
  too_far         | "Too far"
  scorched        | "Scorched"
  lost            | "Lost"
}

pub Outcome is Json

pub fn Outcome.is_delivery(self) -> Bool { self is :express | :delivered }

// The word that's stamped on the label.
pub fn Voyage.outcome(self) -> Outcome {
  claim result.is_delivery() == @is_delivered()
  claim (result == :express) == (@is_delivered() and @label.arrival_day <= @parcel.express_day)

  // A miss is put down to its mishap if it had one, and otherwise to the limit that it broke.
  claim (result == :scorched) == (not @is_delivered() and @mishap() == :scorched)
  claim (result == :lost) == (not @is_delivered() and @mishap() == :lost)
  claim if result == :too_fast { @label.verdict == :too_fast }
  claim if result == :too_far { @label.verdict == :too_far }

  if @is_delivered() {
    return if @label.arrival_day <= @parcel.express_day { :express } else { :delivered }
  }

  match @mishap() {
    some(:scorched) => :scorched
    some(:lost) => :lost
    none => if @label.verdict == :too_fast { :too_fast } else { :too_far }
  }
}

// Where the suitcase is at a time that may fall between two days of the log.
pub fn Voyage.position(self, time: F64) -> Vector {
  day = time.to_int_clamped(@plan.leaves, @last_day())
  (from, to) = (@entry_on(day).position, @entry_on(min(day + 1, @last_day())).position)
  from + (to - from) * (time - F64(day))
}

// The rest of this file is what `Voyage.new` claims.

// The log is the plan's flight, from the throw on, and only a delivery cuts it short.
spec fn flies_its_plan(voyage: Voyage) -> Bool {
  (log, plan, chart) = (voyage.log, voyage.plan, parcels.chart(voyage.parcel))
  flight.is_flight(log, plan, chart)
    and (every elapsed, entry in log { flight.obeys_sunlight(entry, elapsed, plan, chart.sky) })
    and if voyage.is_delivered() {
      voyage.last_day() == voyage.label.arrival_day
    } else {
      flight.is_finished(log, plan, chart)
    }
}

// The gauges and the label are about that flight, and the world that the parcel is addressed to.
spec fn reports_its_flight(voyage: Voyage) -> Bool {
  (readings, label, leaves) = (voyage.readings, voyage.label, voyage.plan.leaves)
  (every elapsed, entry in voyage.log {
    readings[elapsed] == reading_of(entry, voyage.parcel.world, leaves + elapsed)
  })
    and label.arrival == readings[label.arrival_day - leaves]
    and label.closest == readings[label.closest_day - leaves]
    and every reading in readings { label.closest.km <= reading.km }
}

// The verdict follows from the label's figures, and no day that's both close and gentle goes by
// without a delivery.
spec fn is_judged_by_its_terms(voyage: Voyage) -> Bool {
  (label, terms) = (voyage.label, parcels.terms(voyage.parcel))
  voyage.is_delivered() == meets(label.arrival, terms)
    and (label.verdict == :too_far) == (label.closest.km > terms.km)
    and (voyage.is_delivered() or every reading in voyage.readings { not meets(reading, terms) })
}

// The day of arrival is the handover, or for a miss, the closest approach. The handover depends on
// the next day too, so this is about the flight before it's cut short.
spec fn arrives_on_the_right_day(voyage: Voyage) -> Bool {
  (parcel, plan, label) = (voyage.parcel, voyage.plan, voyage.label)
  if not voyage.is_delivered() { return label.arrival_day == label.closest_day }
  delivery.is_handover(
    readings_of(flight.fly(plan, parcels.chart(parcel)), parcel.world, plan.leaves),
    parcels.terms(parcel),
    parcel.express_day - plan.leaves,
    label.arrival_day - plan.leaves,
  )
}

// A toss is Express just when it's close and gentle on some day up to its express day. This too is
// about the whole flight, so cutting it short can't hide such a day.
spec fn is_express_just_when_in_time(voyage: Voyage) -> Bool {
  (parcel, plan) = (voyage.parcel, voyage.plan)
  (voyage.outcome() == :express) == any elapsed, entry in flight.fly(plan, parcels.chart(parcel)) {
    day = plan.leaves + elapsed
    day <= parcel.express_day and meets(reading_of(entry, parcel.world, day), parcels.terms(parcel))
  }
}
