// Plays a voyage that has already been worked out. All that frames can do is move a clock along it.
import ./delivery { Label }
import ./voyage { Voyage }

pub table Speed | days_a_second: Int | title: Str {
  month         | 30                 | "1 mo"
  season        | 120                | "4 mo"
  year          | 365                | "1 yr"
  years         | 1095               | "3 yr"
}

// The clock counts thousandths of a day, so a millisecond is a whole number of ticks at any speed.
const ticks_a_day = 1000

// This changes at every frame, so it leaves out the voyage's long log.
pub type Playback {
  label: Label,
  first_day: Size,
  last_day: Size,
  ticks: Int,
  // This is filled in when the clock first reaches the end, and stays through any replay.
  pub readonly recorded: Label? = none,
}
  // However the voyage was played, paused or wound about, what's recorded is its own label.
  claim if @recorded is some(recorded) { recorded == @label }
  // The clock can't be wound back before the leaving day, or on past the end.
  claim @first_day * ticks_a_day <= @ticks <= @last_day * ticks_a_day

pub fn Playback.new(voyage: Voyage) -> Playback {
  first_day = voyage.plan.leaves
  Playback {
    label: voyage.label,
    first_day,
    last_day: voyage.last_day(),
    ticks: first_day * ticks_a_day,
  }
}

pub spec fn Playback.is_of(self, voyage: Voyage) -> Bool {
  @label == voyage.label and @first_day == voyage.plan.leaves and @last_day == voyage.last_day()
}

pub fn Playback.day(self) -> Size { @ticks / ticks_a_day }
pub fn Playback.time(self) -> F64 { F64(@ticks) / F64(ticks_a_day) }
pub fn Playback.is_at_end(self) -> Bool { @day() == @last_day }

pub fn Playback.advance(edit self, milliseconds: u16, speed: Speed) {
  claim @label == old @label and @first_day == old @first_day and @last_day == old @last_day
  claim if @is_at_end() { @recorded == @label } else { @recorded == old @recorded }
  claim milliseconds == 0 or @is_at_end() or @ticks > old @ticks

  @move_to(@ticks + Int(milliseconds) * speed.days_a_second)
}

pub fn Playback.seek(edit self, day: Int) {
  claim @label == old @label and @first_day == old @first_day and @last_day == old @last_day
  claim if max(day, @first_day) >= @last_day {
    @recorded == @label
  } else {
    @recorded == old @recorded
  }

  @move_to(day.clamp(@first_day, @last_day) * ticks_a_day)
}

fn Playback.move_to(edit self, ticks: Int) {
  @ticks = ticks.clamp(@first_day * ticks_a_day, @last_day * ticks_a_day)
  if @is_at_end() { @recorded = @label }
}

// The page plays one frame at a time. This plays any number, so that a claim can cover them all.
pub fn played(voyage: Voyage, frames: [(u16, Speed)]) -> Playback {
  // Changing the speed, even at every frame, never changes the recorded arrival day.
  claim if result.recorded is some(label) { label.arrival_day == voyage.label.arrival_day }

  var playback = Playback(voyage)
  for (milliseconds, speed) in frames {
    // No frame can touch the label, which is why the speed makes no difference.
    invariant playback.label == voyage.label

    playback.advance(milliseconds, speed)
  }

  playback
}
