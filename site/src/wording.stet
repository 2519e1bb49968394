// How a voyage's figures and its outcome are put into words.
import ./delivery { Reading }
import ./parcels { Parcel }
import ./units { km_per_au }
import ./voyage { Voyage }

// Both of these round up, so that a near miss never reads as if it had met the limit.
pub fn distance(km: Size) -> Text {
  tenths = tenths_of_a_million(km)
  "{tenths / 10}.{tenths % 10} million km"
}

pub fn speed(mps: Size) -> Text {
  hundredths = hundredths_of_a_km(mps)
  "{hundredths / 100}.{(hundredths % 100).zero_pad(2)} km/s"
}

fn tenths_of_a_million(km: Size) -> Size { km.ceil_div(100_000) }
fn hundredths_of_a_km(mps: Size) -> Size { mps.ceil_div(10) }

// A figure on the label is over the limit that's printed beside it just when the reading is. This
// needs each parcel's limits to be round numbers.
pub proof fn rounding_keeps_the_verdict(parcel: Parcel, reading: Reading) {
  spec terms = parcels.terms(parcel)
  claim (tenths_of_a_million(reading.km) > tenths_of_a_million(terms.km)) == (reading.km > terms.km)
  claim (hundredths_of_a_km(reading.mps) > hundredths_of_a_km(terms.mps))
    == (reading.mps > terms.mps)
}

pub fn remark(voyage: Voyage) -> Text {
  parcel = voyage.parcel
  match voyage.outcome() {
    :express => "{parcels.thanks(parcel)} That was quick enough for a gold stamp."
    :delivered =>
      "{parcels.thanks(parcel)} For a gold stamp, deliver it by day {parcel.express_day}."
    :too_fast =>
      "It came close enough, but too fast to catch. Run alongside the orbit, and not across it."
    :too_far => bearing(voyage)
    :scorched => "It fell too near the sun on day {voyage.last_day()}. Fold the sail sooner."
    :lost => "It left the chart on day {voyage.last_day()}, and the post goes no farther."
  }
}

// Where the destination was at the closest approach, as seen from the suitcase.
fn bearing(voyage: Voyage) -> Text {
  day = voyage.label.closest_day
  world = voyage.parcel.world
  (here, there) = (voyage.entry_on(day).position, world.motion(day).position)
  lead = here.cross(there).atan2(here.dot(there)).to_degrees()
  rise = (there.length() - here.length()) * km_per_au / 1e6
  "At the closest approach, {world.title} was {along(lead)} and {across(rise)} the sun."
}

fn along(degrees: F64) -> Text {
  if degrees.abs() <= 0.5 { return "level with you" }
  "{degrees.abs().to_fixed(0)}° {if degrees > 0.0 { "ahead" } else { "behind" }}"
}

fn across(million_km: F64) -> Text {
  if million_km.abs() <= 0.5 { return "just as far from" }
  side = if million_km > 0.0 { "farther from" } else { "nearer to" }
  "{million_km.abs().to_fixed(0)} million km {side}"
}

expect [-12.4, -0.2, 3.0].map(along) == ["12° behind", "level with you", "3° ahead"]
expect [-24.0, 0.3].map(across) == ["24 million km nearer to", "just as far from"]
expect distance(15_000_000) == "15.0 million km"
expect distance(15_000_001) == "15.1 million km"
expect speed(2000) == "2.00 km/s"
expect speed(2001) == "2.01 km/s"

test "a printed figure is never under the reading, or a whole last digit over it" (
  km: u32,
  mps: u16,
) {
  printed_km = (distance(km).strip_suffix(" million km")?.to_float() else -1.0) * 1e6
  printed_mps = (speed(mps).strip_suffix(" km/s")?.to_float() else -1.0) * 1e3
  expect 0.0 <= printed_km.round() - F64(km) < 100_000.0
  expect 0.0 <= printed_mps.round() - F64(mps) < 10.0
}
