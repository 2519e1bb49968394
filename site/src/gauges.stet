// The two things that a delivery depends on, traced through the voyage.
import ./courier
import ./drawing { coordinates }
import ./parcels
import ./unit_switch
import ./vector { Vector }
import ./wording

const width = 280.0
const height = 48.0

pub view Gauges() {
  live terms = parcels.terms(courier.parcel)
  live unit = unit_switch.chosen
  live distances: List<Size> =
    courier.latest_voyage.map(it => it.readings.map(reading => reading.km)) else []
  live speeds: List<Size> =
    courier.latest_voyage.map(it => it.readings.map(reading => reading.mps)) else []
  live now = courier.voyage_on_chart.map(it => it.reading_on(courier.day))

  if courier.latest_voyage is some(voyage) {
    <section class="panel gauges" aria-label="Gauges">
      <Gauge
        title="Distance"
        figure={@now.map(it => wording.distance(it.km, @terms, @unit))}
        values={@distances}
        limit={@terms.km}
        leaves={voyage.plan.leaves}
      />
      <Gauge
        title="Relative speed"
        figure={@now.map(it => wording.speed(it.mps, @terms, @unit))}
        values={@speeds}
        limit={@terms.mps}
        leaves={voyage.plan.leaves}
      />
      <p class="hint">"Both must be in the green on the same day."</p>
    </section>
  }
}

// `values` has one for each day from `leaves`, which is at the left edge. During a flight, those
// still to come are hidden.
view Gauge(title: Str, figure: Text?, values: [Size], limit: Size, leaves: Int) {
  live span = courier.chart.last_day - leaves
  live elapsed = courier.day - leaves
  live line = trace_points(values, limit, @span)
  live today = across(@elapsed, @span)
  live top_of_goal = down(limit, limit)

  <div class="gauge">
    <p><span>{title}</span> <b>{figure else "last toss"}</b></p>
    <svg viewBox="0 0 {width} {height}" role="img" aria-label="{title}, day by day">
      <rect class="goal" y={@top_of_goal} width={width} height={height - @top_of_goal}/>
      <svg class="so-far" width={if courier.is_in_flight { @today } else { width }} height={height}>
        <polyline points={@line}/>
      </svg>
      if figure is not none and values.get(@elapsed) is some(value) {
        <circle cx={@today} cy={down(value, limit)} r="3"/>
      }
    </svg>
  </div>
}

fn trace_points(values: [Size], limit: Size, span: Int) -> Text {
  List
    .filled_by(values.size, elapsed => coordinates(Vector {
      x: across(elapsed, span),
      y: down(values[elapsed], limit),
    }))
    .join(" ")
}

fn across(elapsed: Int, span: Int) -> F64 { width * F64(elapsed) / F64(span) }

// The scale is squeezed toward the top, so that the limit is a quarter of the way up and any value
// fits.
fn down(value: Size, limit: Size) -> F64 { height * F64(3 * limit) / F64(value + 3 * limit) }
