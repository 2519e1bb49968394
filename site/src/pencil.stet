// The pencil line, and looking ahead along it. It's flown just as a toss is, but nothing measures
// or judges it, so it goes straight on past a delivery.
import ./flight { Entry }
import ./parcels { Parcel }
import ./plan { Plan }
import ./voyage { Voyage }

// `log` has an entry for each day from the leaving day.
pub type Pencil { pub readonly plan: Plan, pub readonly log: List<Entry> }
  claim @log.size > 0

// Where the suitcase would be on a day of the calendar.
pub data Look { day: Size, entry: Entry }

pub fn Pencil.new(parcel: Parcel, plan: Plan) -> Pencil {
  // Only a mishap or the parcel's last day ends the line.
  claim result.plan == plan and flight.is_finished(result.log, plan, parcels.chart(parcel))

  Pencil { plan, log: flight.fly(plan, parcels.chart(parcel)) }
}

pub fn Pencil.last_day(self) -> Size { @plan.leaves + @log.size - 1 }

// While the line is too short, this shows its end.
pub fn Pencil.look(self, days_ahead: Size) -> Look {
  claim result.day == min(@plan.leaves + days_ahead, @last_day())

  elapsed = min(days_ahead, @log.size - 1)
  Look { day: @plan.leaves + elapsed, entry: @log[elapsed] }
}

// How far ahead to look to see `day`, or the nearest day that's on the line.
pub fn Pencil.days_to(self, day: Int) -> Size {
  claim if @plan.leaves <= day <= @last_day() { @look(result).day == day }

  day.clamp(@plan.leaves, @last_day()) - @plan.leaves
}

// On every day of a toss, the look has the same day, place, velocity and light, to the last bit.
pub proof fn look_matches_toss(parcel: Parcel, plan: Plan, days_ahead: Size) {
  claim if Voyage.new(parcel, plan) returns toss {
    look = Pencil(parcel, plan).look(days_ahead)
    plan.leaves + days_ahead > toss.last_day()
      or (look.day == plan.leaves + days_ahead and identical(look.entry, toss.entry_on(look.day)))
  }
}
