// Flies a plan, a day at a time. Nothing here knows about frames or the speed of playback.
import ./orbit { Motion }
import ./plan { Day, Plan }
import ./sail { Light }
import ./shadows { Sky }
import ./units { mps_per_au_day, sun_gravity }
import ./vector { Vector, polar }
import ./worlds { World }

// In AU. No suitcase survives any nearer to the sun.
pub const scorch_radius = 0.2

// A suitcase that goes farther than `radius` AU from the sun is lost.
pub data Chart { radius: F64, last_day: Day, sky: Sky = :clear }

// One day's line in the flight log. `push` is the acceleration that sunlight gave on that day.
pub data Entry { position: Vector, velocity: Vector, light: Light, push: Vector }

pub type Mishap = scorched | lost

pub fn Chart.mishap_at(self, position: Vector) -> Mishap? {
  distance = position.length()
  if distance < scorch_radius { return :scorched }
  if distance > @radius { return :lost }
  none
}

// Returns an entry for each day from 0, until the chart's last day or a mishap.
pub fn fly(plan: Plan, chart: Chart) -> List<Entry> {
  claim 1 <= result.size <= chart.last_day + 1
  claim every day, entry in result { obeys_sunlight(entry, day, plan, chart.sky) }
  claim every day in 1..result.size { follows(result[day - 1], result[day]) }

  var log: List<Entry> = [entry_for(plan, chart.sky, 0, thrown(plan))]
  while log.size <= chart.last_day {
    latest = log[log.size - 1]
    if chart.mishap_at(latest.position) is not none { break }
    log.push(next_entry(plan, chart.sky, log.size, latest))
  }

  log
}

// An open sail in the light is pushed away from the sun, and any other isn't pushed at all.
pub spec fn obeys_sunlight(entry: Entry, day: Int, plan: Plan, sky: Sky) -> Bool {
  if day < plan.opens or day >= plan.folds or sky.is_dark(entry.position, day) {
    return entry.push == Vector {}
  }

  not sail.is_in_solar_system(entry.position) or entry.push.dot(entry.position) > 0.0
}

// Nothing moves the suitcase but the sun's gravity and the pushes that are in the log.
spec fn follows(before: Entry, after: Entry) -> Bool {
  between = before.velocity + (gravity(before.position) + before.push) * 0.5
  identical(after.position, before.position + between)
    and identical(after.velocity, between + (gravity(after.position) + after.push) * 0.5)
}

// On day 0 the station is on the x axis, so straight ahead is 90 degrees.
fn thrown(plan: Plan) -> Motion {
  station = World.station.motion(0)
  throw = polar(F64(plan.speed) / mps_per_au_day, F64(90 - plan.heading))
  Motion { ..station, velocity: station.velocity + throw }
}

fn entry_for(plan: Plan, sky: Sky, day: Int, motion: Motion) -> Entry {
  Motion { position, velocity } = motion
  light = light_on(plan, sky, day, position)
  Entry { position, velocity, light, push: sail.push(position, plan.tilt, light) }
}

fn light_on(plan: Plan, sky: Sky, day: Int, position: Vector) -> Light {
  if not (plan.opens <= day < plan.folds) { return :folded }
  if sky.is_dark(position, day) { :shadowed } else { :sunlit }
}

// This is the leapfrog method, under which a coasting orbit doesn't drift in or out over the years.
fn next_entry(plan: Plan, sky: Sky, day: Int, latest: Entry) -> Entry {
  velocity = latest.velocity + latest.half_kick()
  entry = entry_for(plan, sky, day, Motion { position: latest.position + velocity, velocity })
  Entry { ..entry, velocity: velocity + entry.half_kick() }
}

fn Entry.half_kick(self) -> Vector { (gravity(@position) + @push) * 0.5 }

fn gravity(position: Vector) -> Vector {
  squared = position.dot(position)
  position * (-sun_gravity / (squared * squared.sqrt()))
}
