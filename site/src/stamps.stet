// A postage stamp for each parcel, which picks it up and shows whether it has been delivered.
import widgets/tabs

import ./courier
import ./parcels { Parcel }
import ./portraits { Portrait }

pub view Stamps() {
  <tabs.Tabs
    id="parcels"
    class="stamps"
    aria-label="Parcels"
    items={Parcel.all}
    selected={courier.parcel}
    on.select={courier.pick_up(value)}
  >
    view label(parcel) { <Stamp parcel={parcel}/> }
  </tabs.Tabs>
}

view Stamp(parcel: Parcel) {
  live best = courier.histories.about(parcel).best

  <span class="stamp {@best?.outcome.name else "waiting"}">
    <svg viewBox="-15 -17 30 34" aria-hidden="true"><Portrait world={parcel.world}/></svg>
    <b>{parcel.world.title}</b>
    <small>
      match @best {
        some(
          toss
        ) => "{if toss.outcome == :express { "★" } else { "✓" }} Day {toss.label.arrival_day}"
        none => "Parcel {Int(parcel) + 1}"
      }
    </small>
  </span>
}
