// The two things that a delivery depends on, traced through the voyage.
import ./courier
import ./drawing { coordinates }
import ./parcels
import ./vector { Vector }
import ./wording

const width = 280.0
const height = 48.0

pub view Gauges() {
  live terms = parcels.terms(courier.parcel)
  live distances: List<Size> =
    courier.voyage.map(it => it.readings.map(reading => reading.km)) else []
  live speeds: List<Size> =
    courier.voyage.map(it => it.readings.map(reading => reading.mps)) else []
  live now = courier.watched.map(it => it.readings[courier.day])

  if courier.voyage is not none {
    <section class="panel gauges" aria-label="Gauges">
      <Gauge
        title="Distance"
        figure={@now.map(it => wording.distance(it.km))}
        values={@distances}
        limit={@terms.km}
      />
      <Gauge
        title="Relative speed"
        figure={@now.map(it => wording.speed(it.mps))}
        values={@speeds}
        limit={@terms.mps}
      />
      <p class="hint">"Both must be in the green on the same day."</p>
    </section>
  }
}

// `values` has one for each day. During a flight, those still to come are hidden.
view Gauge(title: Str, figure: Text?, values: [Size], limit: Size) {
  live line = trace_points(values, limit, courier.chart.last_day)
  live today = across(courier.day, courier.chart.last_day)
  live top_of_goal = down(limit, limit)

  <div class="gauge">
    <p><span>{title}</span> <b>{figure else "last toss"}</b></p>
    <svg viewBox="0 0 {width} {height}" role="img" aria-label="{title}, day by day">
      <rect class="goal" y={@top_of_goal} width={width} height={height - @top_of_goal}/>
      <svg class="so-far" width={if courier.is_in_flight { @today } else { width }} height={height}>
        <polyline points={@line}/>
      </svg>
      if figure is not none and values.get(courier.day) is some(value) {
        <circle cx={@today} cy={down(value, limit)} r="3"/>
      }
    </svg>
  </div>
}

fn trace_points(values: [Size], limit: Size, last_day: Int) -> Text {
  List
    .filled_by(values.size, day => coordinates(Vector {
      x: across(day, last_day),
      y: down(values[day], limit),
    }))
    .join(" ")
}

fn across(day: Int, last_day: Int) -> F64 { width * F64(day) / F64(last_day) }

// The scale is squeezed toward the top, so that the limit is a quarter of the way up and any value
// fits.
fn down(value: Size, limit: Size) -> F64 { height * F64(3 * limit) / F64(value + 3 * limit) }
