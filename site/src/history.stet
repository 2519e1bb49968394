// What's remembered of the tosses that have been made.
import fields { Fields }
import json { Json }

import ./delivery { Label }
import ./parcels { Parcel }
import ./plan { Plan }
import ./voyage { Outcome, Voyage }

pub const tosses_kept = 8

pub data Toss { number: Int, plan: Plan, label: Label, outcome: Outcome }
pub Toss is Json
pub Toss is Fields

// One parcel's latest tosses, newest first, and its earliest delivery.
pub type History { pub readonly recent: List<Toss> = [], pub readonly best: Toss? = none }
pub History is Json

// What this has to do is claimed on `Histories.add`, its only caller.
fn History.add(edit self, voyage: Voyage) {
  number = (@recent.first()?.number else 0) + 1
  toss = Toss { number, plan: voyage.plan, label: voyage.label, outcome: voyage.outcome() }
  is_earliest = @best.map(best => toss.label.arrival_day < best.label.arrival_day) else true
  if voyage.is_delivered() and is_earliest { @best = toss }
  @recent.insert(0, toss)
  @recent.truncate(tosses_kept)
}

// The recent tosses, and then the best if it's older than those.
pub fn History.tosses(self) -> List<Toss> {
  claim result.size >= @recent.size and result[..@recent.size] == @recent
  claim if @best is some(best) { result.has(best) }
  claim every i in @recent.size..result.size { result[i] == @best and not @recent.has(result[i]) }

  if @best is some(best) and not @recent.has(best) { @recent + [best] } else { @recent }
}

pub data Histories { by_parcel: Map<Parcel, History> = Map() }
pub Histories is Json

pub fn Histories.about(self, parcel: Parcel) -> History { @by_parcel.get(parcel) else History {} }

pub fn Histories.add(edit self, voyage: Voyage) {
  // The toss goes to its own parcel, and the others are left alone.
  claim gains_row(old @about(voyage.parcel), @about(voyage.parcel), voyage)
  claim keeps_earliest(old @about(voyage.parcel), @about(voyage.parcel), voyage)
  claim every other: Parcel { other == voyage.parcel or @about(other) == old @about(other) }

  @by_parcel.get_or_insert(voyage.parcel, History {}).add(voyage)
}

// The voyage gets one row, at the top of the logbook, and only the oldest row makes way for it.
spec fn gains_row(before: History, after: History, voyage: Voyage) -> Bool {
  top = after.recent.first() else return false
  top.number == (before.recent.first()?.number else 0) + 1
    and top.plan == voyage.plan
    and top.label == voyage.label
    and top.outcome == voyage.outcome()
    and after.recent.size == min(before.recent.size + 1, 8)
    and every i in 1..after.recent.size { after.recent[i] == before.recent[i - 1] }
}

// A stamp is only earned by a delivery, and is only ever swapped for an earlier one.
spec fn keeps_earliest(before: History, after: History, voyage: Voyage) -> Bool {
  if not voyage.is_delivered() { return after.best == before.best }
  if before.best is some(best) and best.label.arrival_day <= voyage.label.arrival_day {
    return after.best == before.best
  }

  after.best is some(best) and best == after.recent.first()
}
