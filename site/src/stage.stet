// The chart, and the controls that look ahead or play a voyage on it.
import icons { Icon }

import ./courier
import ./orrery { Orrery }
import ./playback { Speed }
import ./route { Doorstep, Fireworks, NearMiss, PencilLine, Sketch, Trail }
import ./sail { Light }
import ./touch

table describe(light: Light) -> Str {
  :folded   => "Folded,\nno push"
  :shadowed => "In shadow,\nno push"
  :sunlit   => "Sailing"
}

pub view Stage() {
  <div class="chart">
    <svg
      viewBox="-386 -386 772 772"
      role="img"
      aria-label="A chart of the route to {courier.parcel.world.title}"
    >
      <Orrery parcel={courier.parcel} time={courier.time}/>
      <Doorstep parcel={courier.parcel} time={courier.time}/>
      if courier.voyage_on_chart is some(voyage) {
        if voyage.is_delivered() and courier.day == voyage.last_day() {
          <Fireworks voyage={voyage}/>
        }
        <Trail voyage={voyage} day={courier.day} time={courier.time}/>
      } else {
        <PencilLine pencil={courier.pencil} chart={courier.chart}/>
      }
      if courier.ended_voyage is some(voyage) and not voyage.is_delivered() {
        <NearMiss voyage={voyage}/>
      }
      if courier.look is some(look) {
        <Sketch look={look} tilt={courier.plan.tilt} chart={courier.chart}/>
      }
    </svg>
    <Calendar/>
    <ul class="legend" aria-label="Colors of the route">
      for light in Light.all { <li class={light.name}>{light.name}</li> }
    </ul>
  </div>
  <Transport/>
}

view Calendar() {
  live light =
    courier.voyage_on_chart.map(it => it.entry_on(courier.day).light) else courier.look?.entry.light

  <p class="calendar">
    <b>"Day {courier.day}"</b>
    if courier.voyage_on_chart is not none {
      <span>"{(F64(courier.day) / 365.25).to_fixed(1)} years"</span>
    } else if courier.day > courier.plan.leaves {
      <span>"Looking ahead"</span>
    } else {
      <span>"At the station"</span>
    }
  </p>
  if @light is some(light) {
    <p class="light-now {light.name}">{describe(light)}</p>
  }
}

view Transport() {
  live is_looking = courier.look is not none

  <div class="transport">
    <button
      class="icon"
      aria-label={if courier.is_playing { "Pause" } else { "Play" }}
      disabled={courier.latest_voyage is none}
      on.click={courier.play_or_pause()}
    >
      <Icon name={if courier.is_playing { icons.pause } else { icons.play }}/>
    </button>
    <button
      class="icon"
      aria-label="Skip to the end"
      disabled={courier.latest_voyage is none or courier.day == courier.voyage_on_chart?.last_day()}
      on.click={courier.skip_to_end()}
    >
      <Icon name={icons.skip_forward}/>
    </button>
    <touch.Slider
      class="day-slider"
      aria-label="Day of the voyage"
      low={courier.voyage_on_chart?.plan.leaves else courier.plan.leaves}
      high={if @is_looking { courier.pencil.last_day() } else { courier.chart.last_day }}
      at={courier.day}
      on.slide={if @is_looking { courier.look_at(value) } else { courier.seek(value) }}
    />
    <div class="speeds">
      <div class="segmented" role="group" aria-label="Playback speed">
        for speed in Speed.all {
          <button
            class="small"
            aria-pressed={speed == courier.playback_speed}
            on.click={courier.set_playback_speed(speed)}
          >
            {speed.title}
          </button>
        }
      </div>
      <span class="wide-only">"a second"</span>
      <span class="narrow-only">"/s"</span>
    </div>
  </div>
}
