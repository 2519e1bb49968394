// What the player decides before a toss. None of it can change afterward.
import fields { Fields }
import json { Json }

import ./sail { Tilt, max_tilt }

pub const max_throw = 3000
pub const max_day = 4380
pub const max_wait = 800

// In meters a second, relative to the station.
pub type ThrowSpeed = Int where 0 <= it <= max_throw

// In degrees from straight ahead along the station's orbit. 90 is away from the sun.
pub type Heading = Int where -180 <= it <= 180

// The game counts days in two ways, and in every file a name says which. A `day` is the calendar's,
// which is the same for every toss. `elapsed` is the days since the toss, which the timer counts,
// and which index a flight's log and readings. So `day == plan.leaves + elapsed`.
pub type CalendarDay = Int where 0 <= it <= max_day
pub type LeavingDay = Int where 0 <= it <= max_wait
pub type Elapsed = Int where 0 <= it <= max_day

pub data Plan {
  speed: ThrowSpeed,
  heading: Heading,
  tilt: Tilt,
  opens: Elapsed,
  folds: Elapsed,
  leaves: LeavingDay = 0,
} where opens <= folds

pub Plan is Json
pub Plan is Fields

pub type Setting = speed | heading | tilt | opens | folds | leaves

pub fn Plan.get(self, setting: Setting) -> Int {
  match setting {
    :speed => @speed
    :heading => @heading
    :tilt => @tilt
    :opens => @opens
    :folds => @folds
    :leaves => @leaves
  }
}

// A value that's out of range stops at the limit, except that a heading goes round. Either end of
// the timer pushes the other one ahead of it. Whatever the leaving day, the timer goes up to
// `last_day`, since that many days can elapse for a toss that leaves on day 0.
pub fn Plan.changed(self, setting: Setting, value: Int, last_day: CalendarDay) -> Plan {
  claim if @folds <= last_day { result.folds <= last_day }

  // A value that the control allows is taken exactly, and nothing else moves but the timer's
  // other end.
  claim if is_allowed(setting, value, last_day) { result.get(setting) == value }
  claim every other: Setting {
    other == setting
      or result.get(other) == @get(other)
      or (setting is :opens | :folds and other is :opens | :folds and result.opens == result.folds)
  }

  elapsed = value.clamp(0, last_day)
  match setting {
    :speed => Plan { ..self, speed: value.clamp(0, max_throw) }
    :heading => Plan { ..self, heading: wrapped(value) }
    :tilt => Plan { ..self, tilt: value.clamp(-max_tilt, max_tilt) }
    :opens => Plan { ..self, opens: elapsed, folds: max(elapsed, @folds) }
    :folds => Plan { ..self, opens: min(elapsed, @opens), folds: elapsed }
    :leaves => Plan { ..self, leaves: value.clamp(0, max_wait) }
  }
}

spec fn is_allowed(setting: Setting, value: Int, last_day: CalendarDay) -> Bool {
  match setting {
    :speed => 0 <= value <= 3000
    :heading => -180 <= value <= 180
    :tilt => -80 <= value <= 80
    :opens | :folds => 0 <= value <= last_day
    :leaves => 0 <= value <= 800
  }
}

fn wrapped(degrees: Int) -> Heading {
  claim (result - degrees) % 360 == 0

  Heading.of(degrees) else ((degrees.floor_mod(360) + 180) % 360 - 180)
}

// Moves both ends of the timer together, as far as it goes. The leaving day stays as it is.
pub fn Plan.timer_shifted(self, days: Int, last_day: CalendarDay) -> Plan {
  claim result.folds - result.opens == @folds - @opens
  claim if @folds <= last_day { result.folds <= last_day }

  shift = days.clamp(-@opens, max(last_day - @folds, 0))
  Plan { ..self, opens: @opens + shift, folds: @folds + shift }
}
