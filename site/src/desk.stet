// What each of the player's moves does to the parcel in hand, its suitcase and its latest toss.
import json { Json }

import ./history { History }
import ./parcels { Parcel }
import ./plan { Plan }
import ./playback { Playback, Speed }
import ./voyage { Voyage }

// While the player is planning, the chart shows the pencil line, and looks ahead along it.
pub type Mode = planning | playing | paused

pub type Move =
  | pick_up(Parcel)
  | adopt(Plan)
  | look(days_ahead: Size)
  | toss
  | play_or_pause
  | seek(day: Int)
  | frame(milliseconds: u16, speed: Speed)

// How the suitcases were left, for the next time that the page is opened.
pub data Suitcases { last_set: Parcel = :marmalade, plans: Map<Parcel, Plan> = Map() }
pub Suitcases is Json

pub type Desk {
  pub readonly parcel: Parcel,
  pub readonly mode: Mode = :planning,
  pub readonly voyage: Frozen<Voyage>? = none,
  pub readonly playback: Playback? = none,
  // How many days after the toss the look is, even while the pencil line is too short for that.
  pub readonly days_ahead: Size = 0,
  drafts: Map<Parcel, Plan>,
}
  // What's played is the latest toss of the parcel in hand, so any label that's shown is its own.
  claim (@voyage is none) == (@playback is none)
  claim if @voyage is some(voyage) and @playback is some(playback) {
    voyage.parcel == @parcel and playback.is_of(voyage)
  }

  // In flight, the chart shows the toss, and the suitcase is set just as it was tossed.
  claim if @is_in_flight() { @mode != :planning and @drafts.get(@parcel) == @voyage?.plan }

pub fn Desk.new(left: Suitcases) -> Desk { Desk { parcel: left.last_set, drafts: left.plans } }

pub fn Desk.is_in_flight(self) -> Bool { @playback is some(playback) and playback.recorded is none }

// How the suitcase is set. `history` is that of the parcel in hand.
pub fn Desk.plan(self, history: History) -> Plan {
  // The settings are locked in flight, even if another tab adds to the history.
  claim if @is_in_flight() { result == @voyage?.plan }

  @drafts.get(@parcel) else history.recent.first()?.plan else parcels.first_plan(@parcel)
}

// Returns the voyage that this move has ended, if any, for the caller to record.
pub fn Desk.make(edit self, move: Move, history: History) -> Frozen<Voyage>? {
  spec was_in_flight = old @is_in_flight()

  // Each toss is given back just once. Only a toss begins a flight, nothing replaces the voyage
  // while it flies, and it's given back by the move that ends it and by no other.
  claim was_in_flight or @is_in_flight() == (move is :toss)
  claim if was_in_flight and @is_in_flight() { identical(@voyage, old @voyage) }
  claim identical(result, if was_in_flight and not @is_in_flight() { old @voyage } else { none })

  // Looking ahead gives the caller nothing to record, and changes nothing but the look.
  claim if move is :look(days) {
    result is none and identical(self, Desk { ..old self, days_ahead: days })
  }

  // The look stays as far ahead through any other move, until another parcel is picked up.
  claim move is :look(_) or @days_ahead == if @parcel == old @parcel { old @days_ahead } else { 0 }

  // A flight only ends at its last day, or when another parcel is picked up.
  claim if result is not none { @parcel != old @parcel or @playback?.is_at_end() == true }
  claim if was_in_flight and move is :seek(day) and old @voyage is some(voyage) {
    (result is not none) == (max(day, voyage.plan.leaves) >= voyage.last_day())
  }

  // Only a toss or another parcel changes the voyage, so a replay has the same label.
  claim move is :toss or @parcel != old @parcel or identical(@voyage, old @voyage)
  claim @parcel == if move is :pick_up(chosen) { chosen } else { old @parcel }

  // In flight, a new plan or a second toss changes nothing, so neither ends a flight or gives the
  // caller anything to record. At any other time, both are taken.
  claim if was_in_flight and move is :adopt(_) | :toss { identical(self, old self) }
  claim if not was_in_flight and move is :adopt(chosen) { @plan(history) == chosen }
  claim if not was_in_flight and move is :toss { @voyage?.plan == old @plan(history) }

  // A toss plays from its leaving day, however far ahead the look was.
  claim if not was_in_flight and move is :toss and @playback is some(playback) {
    playback.day() == old @plan(history).leaves
  }

  // No move changes how another parcel's suitcase is set, and playback doesn't change this one's.
  claim every other: Parcel {
    other == @parcel or @drafts.get(other) == old @drafts.get(other)
  }

  claim move is :adopt(_) | :toss or @drafts == old @drafts

  flying = if @is_in_flight() { @voyage } else { none }
  match move {
    :pick_up(chosen) => @pick_up(chosen)
    :adopt(chosen) => if flying is none { @adopt(chosen) }
    :look(days) => @days_ahead = days
    :toss => if flying is none { @toss(@plan(history)) }
    :play_or_pause => @play_or_pause()
    :seek(day) => @seek(day)
    :frame(milliseconds, speed) => @advance(milliseconds, speed)
  }

  if @is_in_flight() { none } else { flying }
}

// A toss can't be taken back, so this ends one that's in flight.
fn Desk.pick_up(edit self, chosen: Parcel) {
  if chosen == @parcel { return }
  @parcel = chosen
  @voyage = none
  @playback = none
  @days_ahead = 0
  @mode = :planning
}

fn Desk.adopt(edit self, chosen: Plan) {
  proved require not @is_in_flight()

  @drafts[@parcel] = chosen
  @mode = :planning
}

fn Desk.toss(edit self, plan: Plan) {
  tossed = Voyage(@parcel, plan)

  // Without a draft, the plan on show would follow a toss in another tab.
  @drafts[@parcel] = plan
  @playback = Playback(tossed)
  @voyage = Frozen.of(tossed)
  @mode = :playing
}

// A voyage that's over, or has been put aside for planning, plays again from its start.
fn Desk.play_or_pause(edit self) {
  is_at_end = @playback?.is_at_end() else return
  if is_at_end or @mode == :planning { @seek(0) }
  @mode = if @mode == :playing { :paused } else { :playing }
}

fn Desk.seek(edit self, day: Int) {
  if edit @playback is some(playback) {
    playback.seek(day)
    @mode = :paused
  }
}

fn Desk.advance(edit self, milliseconds: u16, speed: Speed) {
  if @mode == :playing and edit @playback is some(playback) {
    playback.advance(milliseconds, speed)
    if playback.is_at_end() { @mode = :paused }
  }
}
