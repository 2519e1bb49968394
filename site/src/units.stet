// The physics is done in astronomical units (AU) and days.
import json { Json }

// What the player reads distances and speeds in. Readings are always kept in km and m/s.
pub table Unit | title: Str | symbol: Str | km: F64 {
  kilometers   | "km"       | "km"        | 1.0
  miles        | "miles"    | "mi"        | 1.609344
}

pub Unit is Json

// The sun's pull at one AU, in AU per day per day.
pub const sun_gravity = 2.9591220828559e-4

pub const km_per_au = 149_597_870.7

// One AU a day, in meters a second.
pub const mps_per_au_day: F64 = km_per_au * 1000.0 / 86_400.0
