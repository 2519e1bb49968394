// Tells a finger that's dragging a slider from one that's scrolling the page. The browser moves a
// slider as soon as it's touched, before it knows which of the two that is.
import browser

import ./vector { Vector }

// How many pixels a finger has to travel before its direction counts.
const slack = 8.0

type Gesture = undecided(from: Vector) | dragging | scrolling
data Finger { id: Int, gesture: Gesture }

// The latest finger to land on a slider, until it lifts.
var finger: Finger? = none

// Every slider's `on.input` asks this first. The thumb goes back if its move isn't taken.
pub live may_slide = @finger is none or @finger?.gesture == :dragging

// These are touch events, since pointer events stop when the page starts to scroll, and the slider
// can go on moving after that.
pub fn watch() {
  document.on_touchstart(event => for touch in event.changed_touches { land(touch) })
  document.on_touchmove(event => for touch in event.changed_touches { follow(touch) })
  document.on_touchend(event => for touch in event.changed_touches { lift(touch) })
  document.on_touchcancel(event => for touch in event.changed_touches { lift(touch) })
}

fn place(touch: Touch) -> Vector { Vector { x: touch.client_x, y: touch.client_y } }

fn land(touch: Touch) {
  if touch.target.as<Element>()?.matches("input[type=range]") == true {
    @finger = Finger { id: touch.identifier, gesture: :undecided(place(touch)) }
  }
}

fn follow(touch: Touch) {
  some(Finger { id, gesture: :undecided(from) }) = @finger else return
  moved = place(touch) - from
  if id != touch.identifier or moved.length() < slack { return }
  is_sideways = moved.x.abs() > moved.y.abs()
  @finger = Finger { id, gesture: if is_sideways { :dragging } else { :scrolling } }
  if is_sideways { enter_typed_number() }
}

fn lift(touch: Touch) {
  if @finger?.id == touch.identifier { @finger = none }
}

// A mouse takes the focus from a field as it starts to drag, which enters what was typed there. A
// finger doesn't, so the number would be entered later, over whatever the drag had set.
pub fn enter_typed_number() {
  if document.query_selector("input[type=number]:focus") is some(field) { field.blur() }
}
