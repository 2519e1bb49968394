// What's remembered of the tosses that have been made.
import fields { Fields }
import json { Json }

import ./delivery { Label }
import ./parcels { Parcel }
import ./plan { Plan }
import ./voyage { Outcome, Voyage }

pub const tosses_kept = 8

pub data Toss { number: Int, plan: Plan, label: Label, outcome: Outcome }
pub Toss is Json
pub Toss is Fields

// One parcel's latest tosses, newest first, and its earliest delivery.
pub type History { pub readonly recent: List<Toss> = [], pub readonly best: Toss? = none }
pub History is Json

fn History.add(edit self, voyage: Voyage) {
  // A stamp is only earned by a delivery, and is never lost or swapped for a slower one.
  claim (@best is none) == (old @best is none and not voyage.is_delivered())
  claim if @best is some(now) and old @best is some(before) {
    now.label.arrival_day <= before.label.arrival_day
  }

  claim if @best is some(now) and voyage.is_delivered() {
    now.label.arrival_day <= voyage.label.arrival_day
  }

  claim voyage.is_delivered() or @best == old @best

  number = (@recent.first()?.number else 0) + 1
  toss = Toss { number, plan: voyage.plan, label: voyage.label, outcome: voyage.outcome() }
  is_earliest = @best.map(best => toss.label.arrival_day < best.label.arrival_day) else true
  if voyage.is_delivered() and is_earliest { @best = toss }
  @recent.insert(0, toss)
  @recent.truncate(tosses_kept)
}

// The recent tosses, and then the best if it's older than those.
pub fn History.tosses(self) -> List<Toss> {
  if @best is some(best) and not @recent.has(best) { @recent + [best] } else { @recent }
}

pub data Histories { by_parcel: Map<Parcel, History> = Map() }
pub Histories is Json

pub fn Histories.about(self, parcel: Parcel) -> History { @by_parcel.get(parcel) else History {} }

pub fn Histories.add(edit self, voyage: Voyage) {
  @by_parcel.get_or_insert(voyage.parcel, History {}).add(voyage)
}
