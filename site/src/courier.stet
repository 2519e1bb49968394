// The page's state: which parcel is in hand, how its suitcase is set, and its latest toss.
import storage

import ./history { Histories }
import ./parcels { Parcel }
import ./plan { Plan, Setting }
import ./playback { Playback, Speed }
import ./voyage { Voyage }

// A hidden tab gets no frames, so a longer gap than this many milliseconds counts as this one.
const longest_frame = 250

// While the player is planning, the chart shows day 0 and the pencil line.
type Mode = planning | playing | paused

pub var parcel = Parcel.marmalade
pub var speed = Speed.season
pub var voyage: Frozen<Voyage>? = none
var drafts = Map<Parcel, Plan>()
var playback: Playback? = none
var mode = Mode.planning

live saved = storage.slot("histories", Histories {})
pub live histories = @saved.value
pub live history = @histories.about(@parcel)

pub live chart = parcels.chart(@parcel)

pub live plan: Plan =
  @drafts.get(@parcel) else @history.recent.first()?.plan else parcels.first_plan(@parcel)

pub live label = @playback?.recorded
pub live is_in_flight = @playback is not none and @label is none
pub live landed = if @is_in_flight { none } else { @voyage }
pub live is_playing = @mode == :playing

// The voyage that the chart is showing, and how far into it that is.
pub live watched = if @mode == :planning { none } else { @voyage }
pub live time = if @mode == :planning { 0.0 } else { @playback?.time() else 0.0 }
pub live day = if @mode == :planning { 0 } else { @playback?.day() else 0 }

// A toss can't be taken back, so one that's in flight is finished and recorded first.
pub fn pick_up(chosen: Parcel) {
  if chosen == @parcel { return }
  skip_to_end()
  @parcel = chosen
  @voyage = none
  @playback = none
  @mode = :planning
}

pub fn adopt(chosen: Plan) {
  if @is_in_flight { return }
  @drafts[@parcel] = chosen
  @mode = :planning
}

pub fn set(setting: Setting, value: Int) { adopt(@plan.changed(setting, value, @chart.last_day)) }

pub fn delay(days: Int) { adopt(@plan.delayed(days, @chart.last_day)) }

pub fn toss() {
  if @is_in_flight { return }

  // Without a draft, the plan on show would follow a toss in another tab.
  adopt(@plan)
  tossed = Voyage(@parcel, @plan)
  @playback = Playback(tossed)
  @voyage = Frozen.of(tossed)
  @mode = :playing
}

pub fn set_speed(chosen: Speed) { @speed = chosen }

// A voyage that's over, or has been put aside for planning, plays again from its start.
pub fn play_or_pause() {
  is_at_end = @playback?.is_at_end() else return
  if is_at_end or @mode == :planning { seek(0) }
  @mode = if @is_playing { :paused } else { :playing }
}

pub fn seek(to_day: Int) {
  if @playback is none { return }
  @mode = :paused
  move_clock(it => it.seek(to_day))
}

pub fn skip_to_end() { seek(@chart.last_day) }

task play {
  run while @is_playing

  var last_frame = (await Window.next_frame()).round()
  loop {
    now = (await Window.next_frame()).round()
    milliseconds = u16((now - last_frame).to_int_clamped(0, longest_frame))
    last_frame = now
    move_clock(it => it.advance(milliseconds, @speed))
  }
}

fn move_clock(move: fn(edit Playback)) {
  was_in_flight = @is_in_flight
  if edit @playback is some(playback) {
    move(edit playback)
    if playback.is_at_end() { @mode = :paused }
  }

  if was_in_flight and @landed is some(landed) { @saved.change(it => it.add(landed)) }
}
