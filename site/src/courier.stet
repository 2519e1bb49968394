// The page's state: the courier's desk, and the histories that are saved.
import storage

import ./desk { Desk, Move }
import ./history { Histories }
import ./parcels { Parcel }
import ./pencil { Pencil }
import ./plan { Plan, Setting }
import ./playback { Speed }
import ./shelf
import ./voyage { Voyage }

// A hidden tab gets no frames, so a longer gap than this many milliseconds counts as this one.
const longest_frame = 250

// The desk reads the shelf only as the page opens, so another tab's settings don't move this one's.
var desk = Desk(shelf.suitcases)
pub var speed = Speed.season

// This is the desk's voyage. As a live value, its long log would be compared at every frame.
pub var voyage: Frozen<Voyage>? = none
tested claim @voyage?.plan == @desk.voyage?.plan and @voyage?.label == @desk.voyage?.label

live saved = storage.slot("histories", Histories {})
pub live histories = @saved.value
pub live are_histories_lost = @saved.is_unreadable and @saved.found is none
pub live history = @histories.about(@parcel)

pub live parcel = @desk.parcel
pub live chart = parcels.chart(@parcel)
pub live plan = @desk.plan(@history)
pub live pencil = Frozen.of(Pencil(@parcel, @plan))

live mode = @desk.mode
pub live label = @desk.playback?.recorded
pub live is_in_flight = @desk.is_in_flight()
pub live landed = if @is_in_flight { none } else { @voyage }
pub live is_playing = @mode == :playing

// The chart shows either a look along the pencil line or a voyage, on a day of the calendar.
pub live look = if @mode == :planning { @pencil.look(@desk.days_ahead) } else { none }
pub live watched = if @mode == :planning { none } else { @voyage }
pub live time = if @look is some(look) { F64(look.day) } else { @desk.playback?.time() else 0.0 }
pub live day = if @look is some(look) { look.day } else { @desk.playback?.day() else 0 }

pub fn pick_up(chosen: Parcel) { make(:pick_up(chosen)) }
pub fn adopt(chosen: Plan) { make(:adopt(chosen)) }
pub fn set(setting: Setting, value: Int) { adopt(@plan.changed(setting, value, @chart.last_day)) }
pub fn shift_timer(days: Int) { adopt(@plan.timer_shifted(days, @chart.last_day)) }
pub fn look_at(to_day: Int) { make(:look(@pencil.days_to(to_day))) }
pub fn toss() { make(:toss) }
pub fn set_speed(chosen: Speed) { @speed = chosen }
pub fn play_or_pause() { make(:play_or_pause) }
pub fn seek(to_day: Int) { make(:seek(to_day)) }
pub fn skip_to_end() { seek(@chart.last_day) }

task play {
  run while @is_playing

  var last_frame = (await Window.next_frame()).round()
  loop {
    now = (await Window.next_frame()).round()
    milliseconds = u16((now - last_frame).to_int_clamped(0, longest_frame))
    last_frame = now
    make(:frame(milliseconds, @speed))
  }
}

fn make(move: Move) {
  ended = @desk.make(move, @history)
  if move is :toss | :pick_up(_) { @voyage = @desk.voyage }
  if ended is some(voyage) { record(voyage) }
  if move is :adopt(_) | :toss { keep_settings(@parcel, @plan) }
}

fn keep_settings(in_hand: Parcel, settings: Plan) {
  shelf.change(it => {
    it.last_set = in_hand
    it.plans[in_hand] = settings
  })
}

fn record(ended: Frozen<Voyage>) { @saved.change(it => it.add(ended)) }
