// Cuts a flight log into stretches that can each be drawn in one color.
import ./flight { Entry }
import ./sail { Light }
import ./vector { Vector }

// `from` and `to` are days elapsed since the toss. A leg ends where the next one begins, so the
// lines join up.
pub data Leg { key from: Int, to: Int, light: Light }

// No leg is more than `longest` days long.
pub fn legs_of(log: [Entry], longest: Int) -> List<Leg> {
  var legs = List<Leg>(), from = 0
  for elapsed in 1..log.size {
    light = log[from].light
    if log[elapsed].light != light or elapsed - from >= longest or elapsed == log.size - 1 {
      legs.push(Leg { from, to: elapsed, light })
      from = elapsed
    }
  }

  legs
}

pub fn Leg.positions(self, log: [Entry]) -> List<Vector> {
  log[@from..@to + 1].map(entry => entry.position)
}
