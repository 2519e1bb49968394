// The two instruments on the suitcase. As at the station, the sun is to the left and ahead is up.
import ./courier
import ./drawing { coordinates, flipped, moved_to }
import ./plan { max_throw }
import ./sail { Tilt }
import ./touch
import ./vector { Vector, polar }

const dial_size = 120.0

// How long the arrow of the strongest throw is.
const full_throw = 46.0

pub view ThrowDial() {
  var held_by: Int? = none
  live tip = flipped(
    polar(full_throw * F64(courier.plan.speed) / F64(max_throw), F64(90 - courier.plan.heading))
  )

  fn aim(event: PointerEvent) {
    if @held_by != event.id { return }
    throw = flipped(Vector { x: event.x, y: event.y } / event.width - 0.5) * dial_size
    courier.set(:speed, snapped(throw.length() / full_throw * F64(max_throw), 50))
    courier.set(:heading, snapped(90.0 - throw.degrees(), 5))
  }

  <svg
    class="throw-dial"
    class.locked={courier.is_in_flight}
    viewBox="{-dial_size / 2.0} {-dial_size / 2.0} {dial_size} {dial_size}"
    role="img"
    aria-label="The throw, which can be dragged"
    on.pointerdown={
      touch.enter_typed_number()
      if event.button == 0 { @held_by = event.id }
      aim(event)
    }
    on.pointermove={aim(event)}
    on.pointerup={@held_by = none}
    on.pointercancel={@held_by = none}
  >
    <circle class="face" r="58.5"/>
    for third in 1..=3 { <circle class="guide" r={full_throw * F64(third) / 3.0}/> }
    <circle class="sun" cx="-51" r="4"/>
    <text y="-46" text-anchor="middle">"ahead"</text>
    <text y="53" text-anchor="middle">"back"</text>
    <path class="throw" d="M0 0L{coordinates(@tip)}"/>
    <circle class="hub" r="2.5"/>
    <circle class="knob" r="6" transform={moved_to(@tip)}/>
  </svg>
}

fn snapped(amount: F64, step: Int) -> Int {
  (amount / F64(step)).round().to_int_clamped(-1000, 1000) * step
}

table effect(tilt: Tilt) -> Str {
  0      => "Pushes straight out, so there's no spiral."
  1..=80 => "Pushes ahead, so the orbit winds outward."
  else   => "Brakes the orbit, so it drops sunward."
}

pub view SailDiagram(tilt: Tilt) {
  live bounce = flipped(polar(70.0, F64(180 + 2 * tilt)))
  live push = flipped(sail.lean(tilt)) * 90.0

  <figure>
    <svg viewBox="-130 -46 280 92" role="img" aria-label="Sunlight bouncing off the sail">
      <circle class="sun" cx="-164" r="56"/>
      for offset in [-22, 0, 22] {
        hit = flipped(polar(F64(offset), F64(90 + tilt)))
        <path class="ray" d="M-112 {hit.y}H{hit.x}"/>
        <path class="ray reflected" d="M{coordinates(hit)}l{coordinates(@bounce)}"/>
      }
      <path class="mirror" d="M0 -38V38" transform="rotate({-tilt})"/>
      <g class="push">
        <path d="M0 0L{coordinates(@push)}"/>
        <path class="arrowhead" d="M0 -4L8 0L0 4Z" transform="{moved_to(@push)} rotate({-tilt})"/>
        <text x={max(@push.x, 28.0) + 14.0} y={@push.y + 4.0}>"push"</text>
      </g>
      <text x="-106" y="-32">"ahead ↑"</text>
    </svg>
    <figcaption>{effect(tilt)}</figcaption>
  </figure>
}
