// The courier's round: what goes where, and on what terms.
import json { Json }

import ./delivery { Terms }
import ./flight { Chart }
import ./plan { Plan }
import ./worlds { World }

// A parcel that's delivered by its `express_day` earns a gold stamp.
pub table Parcel | world: World   | contents: Str             | recipient: Str        | express_day: Int {
  marmalade      | :mars          | "Six jars of marmalade"   | "Aunt Philippa"       | 650
  ice            | :venus         | "A block of ice"          | "The Cloud Nine Café" | 270
  sun_hat        | :mercury       | "A very wide sun hat"     | "Dr. Okonkwo"         | 600
  glove          | :lost_property | "One left glove"          | "The Night Clerk"     | 730
  comb           | :comet         | "A comb for the tail"     | "The Lamplighter"     | 1100
  cake           | :ceres         | "A fruit cake (it keeps)" | "The Misses Piazzi"   | 2200
}

pub Parcel is Json

pub table brief(parcel: Parcel) -> Str {
  :marmalade => "A forward tilt winds the orbit outward. Change when it folds until the pencil line rests on the green orbit. Then look ahead with the slider under the chart, and leave on a day that brings Mars to you."
  :ice       => "Light can't pull, but it can brake. Tilt the sail back, and the sun's gravity does the rest."
  :sun_hat   => "Mercury is small and quick, and a long way down. Fold too late and the hat is toast."
  :glove     => "The office shares your orbit, on the far side of the sun. A lower orbit is quicker, and a higher one falls behind."
  :comb      => "The Parasol shades a quarter of the sky. A push on only one side stretches an orbit into an oval."
  :cake      => "Sunlight is thin out here, and the trip takes years. A small change now is a long way later."
}

pub table thanks(parcel: Parcel) -> Str {
  :marmalade => "Aunt Philippa has put the toast on."
  :ice       => "The café is serving its first cold drink."
  :sun_hat   => "Dr. Okonkwo can go outside at last."
  :glove     => "The Night Clerk had the right one all along."
  :comb      => "The comet has never looked so neat."
  :cake      => "The Misses Piazzi say that it has improved with age."
}

pub table terms(parcel: Parcel) -> Terms {
  :marmalade => Terms { km: 15_000_000, mps: 2500 }
  :ice       => Terms { km: 10_000_000, mps: 2000 }
  :sun_hat   => Terms { km: 6_000_000, mps: 3000 }
  :glove     => Terms { km: 8_000_000, mps: 1500 }
  :comb      => Terms { km: 15_000_000, mps: 2000 }
  :cake      => Terms { km: 20_000_000, mps: 1500 }
}

pub table chart(parcel: Parcel) -> Chart {
  :marmalade => Chart { radius: 1.95, last_day: 1460 }
  :ice       => Chart { radius: 1.3, last_day: 1095 }
  :sun_hat   => Chart { radius: 1.25, last_day: 1095 }
  :glove     => Chart { radius: 1.7, last_day: 1825 }
  :comb      => Chart { radius: 2.95, last_day: 2555, sky: :under_parasol }
  :cake      => Chart { radius: 3.3, last_day: 4380 }
}

// How the suitcase is set when the player first picks it up.
pub table first_plan(parcel: Parcel) -> Plan {
  :marmalade => Plan { speed: 500, heading: 30, tilt: 35, opens: 20, folds: 520 }
  :ice       => Plan { speed: 500, heading: 150, tilt: -15, opens: 20, folds: 300 }
  :sun_hat   => Plan { speed: 500, heading: 150, tilt: -35, opens: 20, folds: 500 }
  :glove     => Plan { speed: 500, heading: 0, tilt: 0, opens: 400, folds: 600 }
  :comb      => Plan { speed: 500, heading: 0, tilt: 35, opens: 20, folds: 900 }
  :cake      => Plan { speed: 500, heading: 0, tilt: 35, opens: 20, folds: 2000 }
}

claim every parcel: Parcel { first_plan(parcel).folds <= chart(parcel).last_day }
