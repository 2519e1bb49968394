// The page's sliders, which tell a finger that's dragging from one that's scrolling. The browser
// moves a slider as soon as it's touched, before it knows which of the two that is.
import browser
import widgets/range_slider { Range }

import ./vector { Vector }

// How many pixels a finger has to travel before its direction counts.
const slack = 8.0

type Gesture = undecided(from: Vector) | dragging | scrolling
data Finger { id: Int, gesture: Gesture }

// The latest finger to land on a slider, until it lifts.
var finger: Finger? = none

live may_slide = @finger is none or @finger?.gesture == :dragging

// `on.slide` hears the keys, the mouse and a dragging finger. After any other move, the thumb goes
// back to `at`.
pub view Slider(at: Int, low: Int, high: Int, on.slide: Int, ...input) {
  <input
    type="range"
    min={low}
    max={high}
    ...
    value={at}
    on.input={if @may_slide { on.slide(value) }}
  />
}

// This is a Slider with two thumbs, from 0 to `high`.
pub view RangeSlider(
  at: Range,
  high: Int,
  low_label: Str,
  high_label: Str,
  on.slide: Range,
  ...div,
) {
  // The widget can't just be given a value. It edits a var, and has done so by the time that
  // `on.input` hears of a move. So this copy follows `at`, and is put back if a move isn't taken.
  var thumbs = at

  task follow_value {
    restart on at

    @thumbs = at
  }

  <range_slider.Slider
    max={high}
    low_label={low_label}
    high_label={high_label}
    ...
    value={edit @thumbs}
    on.input={if @may_slide { on.slide(@thumbs) } else { @thumbs = at }}
  />
}

// These are touch events, since pointer events stop when the page starts to scroll, and the slider
// can go on moving after that.
pub fn watch() {
  document.on_touchstart(event => for touch in event.changed_touches { land(touch) })
  document.on_touchmove(event => for touch in event.changed_touches { follow(touch) })
  document.on_touchend(event => for touch in event.changed_touches { lift(touch) })
  document.on_touchcancel(event => for touch in event.changed_touches { lift(touch) })
}

fn place(touch: Touch) -> Vector { Vector { x: touch.client_x, y: touch.client_y } }

fn land(touch: Touch) {
  if touch.target.as<Element>()?.matches("input[type=range]") == true {
    @finger = Finger { id: touch.identifier, gesture: :undecided(place(touch)) }
  }
}

fn follow(touch: Touch) {
  some(Finger { id, gesture: :undecided(from) }) = @finger else return
  moved = place(touch) - from
  if id != touch.identifier or moved.length() < slack { return }
  is_sideways = moved.x.abs() > moved.y.abs()
  @finger = Finger { id, gesture: if is_sideways { :dragging } else { :scrolling } }
  if is_sideways { enter_typed_number() }
}

fn lift(touch: Touch) {
  if @finger?.id == touch.identifier { @finger = none }
}

// A mouse takes the focus from a field as it starts to drag, which enters what was typed there. A
// finger doesn't, so the number would be entered later, over whatever the drag had set.
pub fn enter_typed_number() {
  if document.query_selector("input[type=number]:focus") is some(field) { field.blur() }
}
