// The routes that several files' tests fly. Each is written as it's typed into the suitcase:
// strength, direction, tilt, opens after, folds after, and the leaving day unless that's 0.
// voyage.tests checks them against the reference.
import ./parcels { Parcel }
import ./plan { Plan }

// Each of these earns its parcel's gold stamp.
pub table express_route(parcel: Parcel) -> Str {
  :marmalade => "2200 90 40 40 550"
  :ice       => "800 150 -40 0 230"
  :sun_hat   => "2200 150 -40 50 530"
  :glove     => "3000 5 -8 220 620"
  :comb      => "3000 15 22 50 590"
  :cake      => "2200 30 40 70 2040"
}

// This is first close and gentle on day 683, which is too late for gold.
pub const to_mars = "800 60 35 65 650"

// This is close and gentle from day 540, and draws nearer until day 675.
pub const to_mars_early = "2350 105 29 17 1110"

// This leaves on day 190, and is Express on day 422.
pub const to_mars_later = "3000 30 50 110 390 190"

// This is delivered on day 769, and would miss if it left on day 0.
pub const to_mars_on_day_40 = "500 30 35 20 600 40"

// These are first close and gentle on Venus's express day, which is day 270, and on the day after.
pub const to_venus_just_in_time = "850 155 -44 0 280"
pub const to_venus_a_day_late = "940 147 -43 0 260"

// This flies for only 261 days, but leaves long after the express day.
pub const to_venus_on_day_550 = "500 150 -35 20 1095 550"

// This is still drawing nearer on Mercury's express day.
pub const to_mercury_still_nearing = "2210 144 -40 30 550"

// On Mercury's chart, this is scorched on day 802.
pub const into_the_sun = "2200 150 -40 50 1095 100"

// On the comet's chart, this leaves in the Parasol's shadow.
pub const from_the_shade = "0 0 35 0 500 183"

// These two don't call link.stet, so a slip there can't change what a test asks for.
pub fn plan_of(route: Str) -> Plan {
  numbers = route.split(' ').list().map(word => word.to_int() else panic("that isn't a number"))
  [speed, heading, tilt, opens, folds, ..] = numbers else panic("that isn't a route")
  Plan { speed, heading, tilt, opens, folds, leaves: numbers.get(5) else 0 }
}

pub fn link_to(parcel: Parcel, route: Str) -> Text {
  "/?toss={parcel.name}_{route.replace(" ", "_")}"
}
