// Everything that goes round the sun. The planets' distances are real, but their orbits are
// circles, and their sizes and shadows come from a picture book.
import ./orbit { Motion, Orbit }
import ./vector { Vector }

// `radius` and `shadow_length` are in AU. The smallest worlds cast no shadow.
pub table World | title: Str       | radius: F64 | shadow_length: F64 {
  mercury       | "Mercury"        | 0.025       | 0.15
  venus         | "Venus"          | 0.04        | 0.25
  earth         | "Earth"          | 0.04        | 0.35
  mars          | "Mars"           | 0.035       | 0.3
  station       | "Station"        | 0.0         | 0.0
  lost_property | "Lost Property"  | 0.0         | 0.0
  comet         | "Comet Tuppence" | 0.0         | 0.0
  ceres         | "Ceres"          | 0.0         | 0.0
}

pub const planets: List<World> = [:mercury, :venus, :earth, :mars]

pub fn World.orbit(self) -> Orbit {
  match self {
    :mercury => Orbit { size: 0.387, phase: 200.0 }
    :venus => Orbit { size: 0.723, phase: 250.0 }
    :earth => Orbit { size: 1.0, phase: -16.0 }
    :mars => Orbit { size: 1.524, phase: 130.0 }
    :station => Orbit { size: 1.0, phase: 0.0 }
    :lost_property => Orbit { size: 1.0, phase: 180.0 }
    :comet => Orbit { size: 1.9, eccentricity: 0.36, perihelion: -10.0, phase: 135.0 }
    :ceres => Orbit { size: 2.77, phase: 110.0 }
  }
}

pub fn World.motion(self, day: Int) -> Motion { @orbit().on_day(F64(day)) }
pub fn World.position(self, day: F64) -> Vector { @orbit().on_day(day).position }
