// Where the suitcases' settings are saved. app.stet lets `change` save, so it's kept apart from the
// courier, where it could reach the stamps and logbooks. Keep it to this one job.
import storage

import ./desk { Suitcases }

live slot = storage.slot("suitcases", Suitcases {})
pub live suitcases = @slot.value

// `make_change` is pure, so it can't save anything else on the way.
pub fn change(make_change: pure fn(edit Suitcases)) { @slot.change(make_change) }
