// The choice of kilometers or miles. app.stet lets `choose` save, so it's kept apart from the
// courier and the shelf, where it could reach the stamps or the settings.
import storage

import ./units { Unit }

live slot = storage.slot("unit", Unit.kilometers)
pub live chosen = @slot.value

pub fn choose(unit: Unit) { @slot.set(unit) }

pub view UnitSwitch() {
  // Any move on the desk can lead to a save, so this rules those out too.
  claim never uses Storage.set except [choose]

  <div class="segmented" role="group" aria-label="Units">
    for unit in Unit.all {
      <button class="small" aria-pressed={unit == @chosen} on.click={choose(unit)}>
        {unit.title}
      </button>
    }
  </div>
}
