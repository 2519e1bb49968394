// Plays a voyage that has already been worked out. All that frames can do is move a clock along it.
import ./delivery { Label }
import ./voyage { Voyage }

pub table Speed | days_a_second: Int | title: Str {
  month         | 30                 | "1 mo"
  season        | 120                | "4 mo"
  year          | 365                | "1 yr"
  years         | 1095               | "3 yr"
}

// The clock counts thousandths of a day, so a millisecond is a whole number of ticks at any speed.
const ticks_a_day = 1000

pub type Playback {
  pub readonly voyage: Frozen<Voyage>,
  // The label is filled in when the clock first reaches the end, and stays through any replay.
  pub readonly recorded: Label? = none,
  ticks: Int = 0,
}
  // However the voyage was played, paused or wound about, what's recorded is its own label.
  claim if @recorded is some(label) { label == @voyage.label }
  claim 0 <= @ticks <= @voyage.last_day() * ticks_a_day

pub fn Playback.new(take voyage: Voyage) -> Playback { Playback { voyage: Frozen.of(voyage) } }

pub fn Playback.day(self) -> Size { @ticks / ticks_a_day }
pub fn Playback.time(self) -> F64 { F64(@ticks) / F64(ticks_a_day) }
pub fn Playback.is_at_end(self) -> Bool { @day() == @voyage.last_day() }

pub fn Playback.advance(edit self, milliseconds: u16, speed: Speed) {
  claim identical(@voyage, old @voyage)
  claim if @is_at_end() { @recorded == @voyage.label } else { @recorded == old @recorded }
  claim milliseconds == 0 or @is_at_end() or @ticks > old @ticks

  @move_to(@ticks + Int(milliseconds) * speed.days_a_second)
}

pub fn Playback.seek(edit self, day: Int) {
  claim identical(@voyage, old @voyage)
  claim if day >= @voyage.last_day() { @recorded == @voyage.label }

  @move_to(day.clamp(0, @voyage.last_day()) * ticks_a_day)
}

fn Playback.move_to(edit self, ticks: Int) {
  @ticks = ticks.clamp(0, @voyage.last_day() * ticks_a_day)
  if @is_at_end() { @recorded = @voyage.label }
}
