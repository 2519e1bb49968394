// The label on the suitcase, which is filled in when a voyage ends.
import ./courier
import ./parcels
import ./unit_switch
import ./wording

pub view TravelLabel() {
  live parcel = courier.parcel
  live terms = parcels.terms(@parcel)
  live unit = unit_switch.chosen
  live label = courier.ended_label

  <section class="travel-label" aria-label="Travel label">
    <h2>"By sunlight · Par soleil"</h2>
    <p class="address">"{@parcel.recipient}," <br/> {@parcel.world.title}</p>
    <p class="contents">{@parcel.contents}</p>
    <dl>
      <Line
        title="Closest approach"
        limit="at most {wording.distance(@terms.km, @terms, @unit)}"
        entry={@label.map(
          it => "{wording.distance(it.closest.km, @terms, @unit)}, day {it.closest_day}"
        )}
        is_met={@label.map(it => @terms.is_close(it.closest))}
      />
      <Line
        title="Speed of arrival"
        limit="at most {wording.speed(@terms.mps, @terms, @unit)}"
        entry={@label.map(it => wording.speed(it.arrival.mps, @terms, @unit))}
        is_met={@label.map(it => @terms.is_gentle(it.arrival))}
      />
      <Line
        title="Arrival day"
        limit="by {courier.chart.last_day}, or {@parcel.express_day} for gold"
        entry={@label.map(it => if it.verdict == :delivered {
          "Day {it.arrival_day}"
        } else {
          "Not delivered"
        })}
      />
    </dl>
    if courier.ended_voyage?.outcome() is some(outcome) {
      <strong class="postmark {outcome.name}">{outcome.title}</strong>
    }
  </section>
}

view Line(title: Str, limit: Str, entry: Text?, is_met: Bool? = none) {
  <dt>{title} <small>{limit}</small></dt>
  <dd>
    <span class="entry">{entry else ""}</span>
    match is_met {
      some(true) => <span class="mark met" role="img" aria-label="within the limit">"✓"</span>
      some(false) => <span class="mark" role="img" aria-label="over the limit">"✗"</span>
      none => {}
    }
  </dd>
}
