// A table of the parcel's past tosses, to compare or go back to.
import extra/data_table { column }

import ./courier
import ./history { Toss, tosses_kept }
import ./parcels
import ./unit_switch
import ./wording

pub view Logbook() {
  live terms = parcels.terms(courier.parcel)
  live unit = unit_switch.chosen
  live columns = [
    column("number", "Toss"),
    column("outcome", "Postmark"),
    column("plan.speed", "Throw", numeric: true),
    column("plan.leaves", "Left on", numeric: true),
    column("plan.tilt", "Sail tilt", numeric: true),
    column("plan.opens", "Open after", numeric: true),
    column("label.closest.km", "Closest", numeric: true),
    column("label.arrival.mps", "Speed", numeric: true),
    column("label.arrival_day", "Day", numeric: true),
    data_table.actions_column("Use again", width: 96),
  ]
  live table = data_table.table(
    courier.history.tosses(),
    toss => "{toss.number}",
    @columns,
    default_sort: "-number",
  )

  <section class="panel logbook">
    <h2>"Logbook for {courier.parcel.world.title}"</h2>
    <data_table.Table
      table={@table}
      label="Past tosses"
      empty="Your last {tosses_kept} tosses and your earliest delivery will be kept here."
    >
      view cell(toss, field) {
        match field {
          "number" => "No. {toss.number}"
          "outcome" => <span class="badge" class.success={toss.outcome.is_delivery()}>
            {toss.outcome.title}
          </span>
          "plan.speed" => "{toss.plan.speed} m/s at {toss.plan.heading}°"
          "plan.leaves" => "day {toss.plan.leaves}"
          "plan.tilt" => "{toss.plan.tilt}°"
          "plan.opens" => "{toss.plan.opens} to {toss.plan.folds} days"
          "label.closest.km" => "{wording.distance(toss.label.closest.km, @terms, @unit)}"
          "label.arrival.mps" => "{wording.speed(toss.label.arrival.mps, @terms, @unit)}"
          "label.arrival_day" => "{toss.label.arrival_day}"
          else => <ReuseButton toss={toss}/>
        }
      }
    </data_table.Table>
  </section>
}

view ReuseButton(toss: Toss) {
  <button
    class="small"
    aria-label="Use again: toss {toss.number}"
    disabled={courier.is_in_flight}
    on.click={
      courier.adopt(toss.plan)
      Window.scroll_into_view("stage")
    }
  >
    "Use again"
  </button>
}
