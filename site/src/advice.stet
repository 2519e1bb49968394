// The clerk's tips, which come from flying the plans that are one change away from a miss.
import ./parcels { Parcel }
import ./plan { Plan, Setting }
import ./voyage { Voyage }

// A tip has to cut the shortfall to this share, or it isn't worth a toss.
const worthwhile = 0.8

pub type Tip = set(Setting, Int) | shift_timer(Int) | start_over

// These come near without delivering, so there's still something left to find.
table almanac(parcel: Parcel) -> Plan {
  :marmalade => Plan { speed: 800, heading: 60, tilt: 35, opens: 70, folds: 520 }
  :ice       => Plan { speed: 1500, heading: 150, tilt: -35, opens: 40, folds: 200 }
  :sun_hat   => Plan { speed: 1300, heading: 120, tilt: -30, opens: 40, folds: 580 }
  :glove     => Plan { speed: 800, heading: 150, tilt: -40, opens: 30, folds: 160 }
  :comb      => Plan { speed: 1500, heading: 0, tilt: 45, opens: 100, folds: 450 }
  :cake      => Plan { speed: 500, heading: -30, tilt: 50, opens: 180, folds: 2950 }
}

// The smallest change of each setting that's worth suggesting.
table notch(setting: Setting) -> Int {
  :speed           => 50
  :heading         => 5
  :tilt            => 1
  :opens or :folds => 10
  :leaves          => 10
}

pub fn Tip.applied(self, parcel: Parcel, plan: Plan) -> Plan {
  // Settings that ran past the calendar would make a link that nobody could open.
  claim if plan.folds <= parcels.chart(parcel).last_day {
    result.folds <= parcels.chart(parcel).last_day
  }

  last_day = parcels.chart(parcel).last_day
  match self {
    :set(setting, value) => plan.changed(setting, value, last_day)
    :shift_timer(days) => plan.timer_shifted(days, last_day)
    :start_over => almanac(parcel)
  }
}

pub fn tip_for(miss: Voyage) -> Tip {
  var best = Tip.start_over, to_beat = shortfall(miss) * worthwhile
  for tip in candidates(miss.parcel, miss.plan) {
    trial = Voyage(miss.parcel, tip.applied(miss.parcel, miss.plan))
    if trial.is_delivered() { return tip }
    found = shortfall(trial)
    if found < to_beat { (best, to_beat) = (tip, found) }
  }

  best
}

// The smallest changes come first. Each is cut down to what the controls allow, so that the tip's
// words are true.
fn candidates(parcel: Parcel, plan: Plan) -> Set<Tip> {
  last_day = parcels.chart(parcel).last_day
  var tips = Set<Tip>()
  for notches in [1, -1, 3, -3, 6, -6, 15, -15, 40, -40] {
    tips.add(:shift_timer(plan.timer_shifted(notches * notch(:opens), last_day).opens - plan.opens))
    for setting in Setting.all {
      changed = plan.changed(setting, plan.get(setting) + notches * notch(setting), last_day)
      tips.add(:set(setting, changed.get(setting)))
    }
  }

  tips
}

// How many times looser the terms would have had to be for a delivery.
fn shortfall(voyage: Voyage) -> F64 {
  terms = parcels.terms(voyage.parcel)
  var least = F64.infinity()
  for reading in voyage.readings {
    least = min(least, max(F64(reading.km) / F64(terms.km), F64(reading.mps) / F64(terms.mps)))
  }

  least
}

pub fn Tip.words(self) -> Text {
  match self {
    :set(:speed, speed) => "Try a throw of {speed} m/s."
    :set(:heading, heading) => "Try throwing at {heading}°."
    :set(:tilt, tilt) => "Try a tilt of {tilt}°."
    :set(:opens, days) => "Try opening after {days.with_noun("day", "days")}."
    :set(:folds, days) => "Try folding after {days.with_noun("day", "days")}."
    :set(:leaves, day) => "Try leaving on day {day}."
    :shift_timer(days) => "Try opening and folding {days.abs().with_noun("day", "days")} {if days < 0 { "earlier" } else { "later" }}."
    :start_over => "I can't see one change that helps much. Try starting from the almanac's route."
  }
}
