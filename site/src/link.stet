// A parcel and a plan as a short code for a link, such as "ice_800_150_-40_0_230". The leaving day
// follows as a sixth number, unless it's 0.
import ./parcels { Parcel }
import ./plan { Heading, LeavingDay, Plan, ThrowSpeed }
import ./sail { Tilt }

pub fn encode(parcel: Parcel, plan: Plan) -> Text {
  route = "{parcel.name}_{plan.speed}_{plan.heading}_{plan.tilt}_{plan.opens}_{plan.folds}"
  if plan.leaves == 0 { route } else { "{route}_{plan.leaves}" }
}

// This is none unless the controls could have been set that way.
pub fn decode(code: Str) -> (Parcel, Plan)? {
  claim if result is some((parcel, plan)) { plan.folds <= parcels.chart(parcel).last_day }

  // A damaged code is never taken for some nearby settings.
  claim if result is some((parcel, plan)) { encode(parcel, plan) == code }

  (parcel, plan) = try (read_with_leaving_day(code) else read_route(code, 0))
  if encode(parcel, plan) == code { (parcel, plan) } else { none }
}

fn read_with_leaving_day(code: Str) -> (Parcel, Plan)? {
  (route, leaves) = try last_number(code)
  read_route(route, try LeavingDay.of(leaves))
}

// Reads a parcel's name and five numbers.
fn read_route(route: Str, leaves: LeavingDay) -> (Parcel, Plan)? {
  // A parcel's name may have underscores of its own, so the settings are counted from the end.
  (before_folds, folds) = try last_number(route)
  (before_opens, opens) = try last_number(before_folds)
  (before_tilt, tilt) = try last_number(before_opens)
  (before_heading, heading) = try last_number(before_tilt)
  (name, speed) = try last_number(before_heading)
  parcel = try Parcel.from_name(name)
  if not (0 <= opens <= folds <= parcels.chart(parcel).last_day) { return none }
  plan = Plan {
    speed: try ThrowSpeed.of(speed),
    heading: try Heading.of(heading),
    tilt: try Tilt.of(tilt),
    opens,
    folds,
    leaves,
  }

  (parcel, plan)
}

// Takes "ice_800" apart into "ice" and 800.
fn last_number(code: Str) -> (Str, Int)? {
  (rest, last) = code.cut_last('_')
  (rest, try (try last).to_int())
}

// Any settings that the controls allow come back exactly, with their parcel.
pub proof fn reads_back(parcel: Parcel, plan: Plan) {
  require plan.folds <= parcels.chart(parcel).last_day
  claim decode(encode(parcel, plan)) == some((parcel, plan))

  to_speed = "{parcel.name}_{plan.speed}"
  to_heading = "{to_speed}_{plan.heading}"
  to_tilt = "{to_heading}_{plan.tilt}"
  to_opens = "{to_tilt}_{plan.opens}"
  route = "{to_opens}_{plan.folds}"
  prove encode(parcel, plan) == if plan.leaves == 0 { route } else { "{route}_{plan.leaves}" }
  last_number_reads_back(route, plan.leaves)
  last_number_reads_back(to_opens, plan.folds)
  last_number_reads_back(to_tilt, plan.opens)
  last_number_reads_back(to_heading, plan.tilt)
  last_number_reads_back(to_speed, plan.heading)
  last_number_reads_back(parcel.name, plan.speed)
  prove Parcel.from_name(parcel.name) == parcel

  // No name ends in a number, so five numbers are never taken for six.
  prove last_number(parcel.name) is none
}

proof fn last_number_reads_back(start: Str, number: Int) {
  require start.size <= 100, -9999 <= number <= 9999
  claim last_number("{start}_{number}") == some((start, number))

  prove not "{number}".has('_')
}
