// How a voyage's figures and its outcome are put into words.
import ./delivery { Reading, Terms }
import ./parcels { Parcel }
import ./units { Unit, km_per_au }
import ./voyage { Voyage }

// Both of these are exact, so a figure in miles can be worked out in whole numbers.
const km_per_million_miles = 1_609_344
const mps_per_100_000_mph = 44_704

// Distances and speeds round up, so that a near miss never reads as if it had met the limit.
pub fn distance(km: Size, terms: Terms, unit: Unit) -> Text {
  tenths = tenths_of_a_million(km, terms, unit)
  "{tenths / 10}.{tenths % 10} million {unit.symbol}"
}

pub fn speed(mps: Size, terms: Terms, unit: Unit) -> Text {
  match unit {
    :kilometers => {
      hundredths = hundredths_of_a_km(mps)
      "{hundredths / 100}.{(hundredths % 100).zero_pad(2)} km/s"
    }
    :miles => "{(tens_of_mph(mps, terms) * 10).with_commas()} mph"
  }
}

fn tenths_of_a_million(km: Size, terms: Terms, unit: Unit) -> Size {
  match unit {
    :kilometers => km.ceil_div(100_000)
    :miles => whole_steps(i128(km) * 10, i128(terms.km) * 10, km_per_million_miles)
  }
}

fn hundredths_of_a_km(mps: Size) -> Size { mps.ceil_div(10) }

fn tens_of_mph(mps: Size, terms: Terms) -> Size {
  whole_steps(i128(mps) * 10_000, i128(terms.mps) * 10_000, mps_per_100_000_mph)
}

// In miles, a limit falls between two steps, and is written as the lower. An amount that's within
// the limit stops at that step too, or it would read as a miss.
fn whole_steps(amount: i128, limit: i128, step: i128) -> Size {
  rounded_up = (amount + step - 1) / step
  Size(if amount <= limit { min(rounded_up, limit / step) } else { rounded_up })
}

// A figure on the label is over the limit that's printed beside it just when the reading is. This
// needs each parcel's limits to be round numbers in kilometers.
pub proof fn rounding_keeps_the_verdict(parcel: Parcel, reading: Reading, unit: Unit) {
  spec terms = parcels.terms(parcel)
  claim (tenths_of_a_million(reading.km, terms, unit) > tenths_of_a_million(terms.km, terms, unit))
    == (reading.km > terms.km)
  claim (hundredths_of_a_km(reading.mps) > hundredths_of_a_km(terms.mps))
    == (reading.mps > terms.mps)
  claim (tens_of_mph(reading.mps, terms) > tens_of_mph(terms.mps, terms))
    == (reading.mps > terms.mps)
}

// A figure in miles is less than a last digit from the truth. It's only under the truth when it
// reads as the limit, and a printed limit never promises more than the real one allows.
pub proof fn miles_are_true(parcel: Parcel, reading: Reading) {
  spec terms = parcels.terms(parcel)
  spec tenths = tenths_of_a_million(reading.km, terms, :miles)
  spec tens = tens_of_mph(reading.mps, terms)

  // Both sides are in millimeters, or millimeters an hour, of which a mile has 1,609,344.
  spec extra_distance = tenths * 100_000 * 1_609_344 - reading.km * 1_000_000
  spec extra_speed = tens * 10 * 1_609_344 - reading.mps * 1000 * 3600
  claim -100_000 * 1_609_344 < extra_distance < 100_000 * 1_609_344
  claim -10 * 1_609_344 < extra_speed < 10 * 1_609_344
  claim extra_distance >= 0 or tenths == tenths_of_a_million(terms.km, terms, :miles)
  claim extra_speed >= 0 or tens == tens_of_mph(terms.mps, terms)
  claim if reading.km == terms.km { extra_distance <= 0 }
  claim if reading.mps == terms.mps { extra_speed <= 0 }
}

pub fn remark(voyage: Voyage, unit: Unit) -> Text {
  parcel = voyage.parcel
  match voyage.outcome() {
    :express => "{parcels.thanks(parcel)} That was quick enough for a gold stamp."
    :delivered =>
      "{parcels.thanks(parcel)} For a gold stamp, deliver it by day {parcel.express_day}."
    :too_fast =>
      "It came close enough, but too fast to catch. Run alongside the orbit, and not across it."
    :too_far => bearing(voyage, unit)
    :scorched => "It fell too near the sun on day {voyage.last_day()}. Fold the sail sooner."
    :lost => "It left the chart on day {voyage.last_day()}, and the post goes no farther."
  }
}

// Where the destination was at the closest approach, as seen from the suitcase.
fn bearing(voyage: Voyage, unit: Unit) -> Text {
  day = voyage.label.closest_day
  world = voyage.parcel.world
  (here, there) = (voyage.entry_on(day).position, world.motion(day).position)
  lead = here.cross(there).atan2(here.dot(there)).to_degrees()
  rise = (there.length() - here.length()) * km_per_au / 1e6
  "At the closest approach, {world.title} was {along(lead)} and {across(rise, unit)} the sun."
}

fn along(degrees: F64) -> Text {
  if degrees.abs() <= 0.5 { return "level with you" }
  "{degrees.abs().to_fixed(0)}° {if degrees > 0.0 { "ahead" } else { "behind" }}"
}

fn across(million_km: F64, unit: Unit) -> Text {
  millions = million_km.abs() / unit.km
  if millions <= 0.5 { return "just as far from" }
  side = if million_km > 0.0 { "farther from" } else { "nearer to" }
  "{millions.to_fixed(0)} million {unit.symbol} {side}"
}
