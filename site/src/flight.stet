// Flies a plan, a day at a time. Nothing here knows about frames or the speed of playback.
import ./orbit { Motion }
import ./plan { CalendarDay, Plan }
import ./sail { Light }
import ./shadows { Sky }
import ./units { mps_per_au_day, sun_gravity }
import ./vector { Vector, polar }
import ./worlds { World }

// In AU. No suitcase survives any nearer to the sun.
pub const scorch_radius = 0.2

const steps_a_day = 6

// A suitcase that goes farther than `radius` AU from the sun is lost.
pub data Chart { radius: F64, last_day: CalendarDay, sky: Sky = :clear }

// One day's line in the flight log. `push` is the acceleration that sunlight gave on that day.
pub data Entry { position: Vector, velocity: Vector, light: Light, push: Vector }

pub type Mishap = scorched | lost

pub fn Chart.mishap_at(self, position: Vector) -> Mishap? {
  distance = position.length()
  if distance < scorch_radius { return :scorched }
  if distance > @radius { return :lost }
  none
}

// Returns an entry for each day from the leaving day, until the chart's last day or a mishap. So an
// entry's index is the days that have `elapsed` since the toss, which is what the timer counts.
pub fn fly(plan: Plan, chart: Chart) -> List<Entry> {
  proved require plan.leaves <= chart.last_day

  claim every elapsed, entry in result { obeys_sunlight(entry, elapsed, plan, chart.sky) }
  claim is_flight(result, plan, chart) and is_finished(result, plan, chart)

  var log: List<Entry> = [entry_for(plan, chart.sky, 0, thrown(plan))]
  while plan.leaves + log.size <= chart.last_day {
    latest = log[log.size - 1]
    if chart.mishap_at(latest.position) is not none { break }
    log.push(next_entry(plan, chart.sky, log.size, latest))
  }

  log
}

// An open sail in the light is pushed away from the sun and to the side that it's tilted, and any
// other isn't pushed at all.
pub spec fn obeys_sunlight(entry: Entry, elapsed: Int, plan: Plan, sky: Sky) -> Bool {
  if elapsed < plan.opens
      or elapsed >= plan.folds
      or sky.is_dark(entry.position, plan.leaves + elapsed) {
    return entry.push == Vector {}
  }

  if not sail.is_in_solar_system(entry.position) { return true }
  entry.push.dot(entry.position) > 0.0 and sail.leans_with(plan.tilt, entry.position, entry.push)
}

// The log starts from the plan's throw, skips no day, and doesn't go on after a mishap.
pub spec fn is_flight(log: [Entry], plan: Plan, chart: Chart) -> Bool {
  1 <= log.size <= chart.last_day - plan.leaves + 1
    and identical(log[0].position, thrown(plan).position)
    and identical(log[0].velocity, thrown(plan).velocity)
    and (every elapsed, entry in log { is_set_as_planned(entry, elapsed, plan, chart.sky) })
    and (every elapsed in 1..log.size { follows(log[elapsed - 1], log[elapsed]) })
    and (every elapsed in 0..log.size - 1 { chart.mishap_at(log[elapsed].position) is none })
}

// Nothing but the calendar's end or a mishap stops a flight.
pub spec fn is_finished(log: [Entry], plan: Plan, chart: Chart) -> Bool {
  plan.leaves + log.size == chart.last_day + 1
    or (log.last() is some(last) and chart.mishap_at(last.position) is not none)
}

// The tilt is locked at the plan's, and the light that's logged is the one that gave the push.
spec fn is_set_as_planned(entry: Entry, elapsed: Int, plan: Plan, sky: Sky) -> Bool {
  is_folded = elapsed < plan.opens or elapsed >= plan.folds
  (entry.light == :folded) == is_folded
    and (entry.light == :shadowed)
      == (not is_folded and sky.is_dark(entry.position, plan.leaves + elapsed))
    and identical(entry.push, sail.push(entry.position, plan.tilt, entry.light))
}

// Nothing moves the suitcase but the sun's gravity and the pushes that are in the log.
spec fn follows(before: Entry, after: Entry) -> Bool {
  coasted = coast(before.position, before.velocity + before.push * 0.5)
  identical(after.position, coasted.position)
    and identical(after.velocity, coasted.velocity + after.push * 0.5)
}

// The station goes in a circle, so straight ahead is 90 degrees on from where it is.
fn thrown(plan: Plan) -> Motion {
  station = World.station.motion(plan.leaves)
  direction = station.position.degrees() + F64(90 - plan.heading)
  throw = polar(F64(plan.speed) / mps_per_au_day, direction)
  Motion { ..station, velocity: station.velocity + throw }
}

fn entry_for(plan: Plan, sky: Sky, elapsed: Int, motion: Motion) -> Entry {
  Motion { position, velocity } = motion
  light = light_on(plan, sky, elapsed, position)
  Entry { position, velocity, light, push: sail.push(position, plan.tilt, light) }
}

fn light_on(plan: Plan, sky: Sky, elapsed: Int, position: Vector) -> Light {
  if not (plan.opens <= elapsed < plan.folds) { return :folded }
  if sky.is_dark(position, plan.leaves + elapsed) { :shadowed } else { :sunlit }
}

// Half of each day's push comes before its entry, and half after.
fn next_entry(plan: Plan, sky: Sky, elapsed: Int, latest: Entry) -> Entry {
  entry = entry_for(plan, sky, elapsed, coast(latest.position, latest.velocity + latest.push * 0.5))
  Entry { ..entry, velocity: entry.velocity + entry.push * 0.5 }
}

// A day under the sun's gravity alone. This is the leapfrog method, under which an orbit doesn't
// drift in or out over the years.
fn coast(position: Vector, velocity: Vector) -> Motion {
  step = 1.0 / F64(steps_a_day)
  var motion = Motion { position, velocity }
  for _ in 0..steps_a_day {
    motion.position += motion.velocity * (step / 2.0)
    motion.velocity += gravity(motion.position) * step
    motion.position += motion.velocity * (step / 2.0)
  }

  motion
}

fn gravity(position: Vector) -> Vector {
  squared = position.dot(position)
  position * (-sun_gravity / (squared * squared.sqrt()))
}
