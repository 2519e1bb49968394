// The page's state: the courier's desk, and the histories that are saved.
import storage

import ./desk { Desk, Move }
import ./history { Histories }
import ./parcels { Parcel }
import ./pencil { Pencil }
import ./plan { Plan, Setting }
import ./playback { Speed }
import ./shelf
import ./voyage { Voyage }

// A hidden tab gets no frames, so a longer gap than this many milliseconds counts as this one.
const longest_frame = 250

// The desk reads the shelf only as the page opens, so it never hears what another tab saves there.
var desk = Desk(shelf.suitcases)

live saved = storage.slot("histories", Histories {})
pub live histories = @saved.value
pub live are_histories_lost = @saved.is_unreadable and @saved.found is none
pub live history = @histories.about(@parcel)

// The parcel in hand, and how its suitcase is set.
pub live parcel = @desk.parcel
pub live chart = parcels.chart(@parcel)
pub live plan = @desk.plan(@history)
pub live pencil = Frozen.of(Pencil(@parcel, @plan))

pub var playback_speed = Speed.season
live mode = @desk.mode
pub live is_playing = @mode == :playing
pub live is_in_flight = @desk.is_in_flight()

// The latest toss of the parcel in hand, whatever has happened since. It already knows how it ends,
// so a view that uses it has to hide what hasn't been flown yet, as the gauges do.
//
// `make` copies it from the desk. As a live value, its long log would be compared at every frame.
pub var latest_voyage: Frozen<Voyage>? = none

tested claim @latest_voyage?.plan == @desk.voyage?.plan
  and @latest_voyage?.label == @desk.voyage?.label

// That toss once its flight has ended, and the label that its playback recorded. Use these to say
// how it went. They stay through a replay, and while the next toss is planned.
pub live ended_voyage = if @is_in_flight { none } else { @latest_voyage }
pub live ended_label = @desk.playback?.recorded

// The chart shows just one of these: that toss, in flight or replayed, or else a look along the
// pencil line. Use them for whatever follows `day`, which may be outside a toss that isn't shown.
pub live voyage_on_chart = if @mode == :planning { none } else { @latest_voyage }
pub live look = if @mode == :planning { @pencil.look(@desk.days_ahead) } else { none }

// Where the chart's calendar stands. `time` has the fraction of a day too.
pub live day = if @look is some(look) { look.day } else { @desk.playback?.day() else 0 }
pub live time = if @look is some(look) { F64(look.day) } else { @desk.playback?.time() else 0.0 }

pub fn pick_up(chosen: Parcel) { make(:pick_up(chosen)) }
pub fn set(setting: Setting, value: Int) { adopt(@plan.changed(setting, value, @chart.last_day)) }
pub fn shift_timer(days: Int) { adopt(@plan.timer_shifted(days, @chart.last_day)) }

pub fn adopt(chosen: Plan) {
  make(:adopt(chosen))
  keep_settings(@parcel, @plan)
}

pub fn toss() {
  make(:toss)
  keep_settings(@parcel, @plan)
}

pub fn look_at(to_day: Int) { make(:look(@pencil.days_to(to_day))) }
pub fn set_playback_speed(chosen: Speed) { @playback_speed = chosen }
pub fn play_or_pause() { make(:play_or_pause) }
pub fn seek(to_day: Int) { make(:seek(to_day)) }
pub fn skip_to_end() { seek(@chart.last_day) }

task play {
  run while @is_playing

  var last_frame = (await Window.next_frame()).round()
  loop {
    now = (await Window.next_frame()).round()
    milliseconds = u16((now - last_frame).to_int_clamped(0, longest_frame))
    last_frame = now
    make(:frame(milliseconds, @playback_speed))
  }
}

fn make(move: Move) {
  ended = @desk.make(move, @history)
  if not is_same_voyage(@latest_voyage, @desk.voyage) { @latest_voyage = @desk.voyage }
  if ended is some(voyage) { record(voyage) }
}

// A parcel and a plan settle the whole of a voyage, so the logs needn't be compared.
fn is_same_voyage(one: Frozen<Voyage>?, other: Frozen<Voyage>?) -> Bool {
  one?.parcel == other?.parcel and one?.plan == other?.plan
}

fn keep_settings(in_hand: Parcel, settings: Plan) {
  shelf.change(it => {
    it.last_set = in_hand
    it.plans[in_hand] = settings
  })
}

fn record(ended: Frozen<Voyage>) { @saved.change(it => it.add(ended)) }
