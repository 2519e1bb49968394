import ./routes { express_route, plan_of, to_mars_on_day_40 }

fn to_venus() -> Playback { Playback(Voyage(:ice, plan_of(express_route(:ice)))) }

test "a second of playback is as long as its speed says" {
  var playback = to_venus()
  playback.advance(1000, :month)
  expect playback.day() == 30
  playback.advance(500, :year)
  expect playback.day() == 212 and playback.time() == 212.5 and playback.recorded is none
}

test "any frames at any speeds stop on the same arrival day" (
  frames: List<(u8, Speed)>,
  last: Speed,
) {
  var playback = to_venus()
  for (milliseconds, speed) in frames { playback.advance(milliseconds, speed) }
  while not playback.is_at_end() { playback.advance(17, last) }
  expect playback.time() == 250.0 and playback.recorded?.arrival_day == 250
}

test "the label outlasts a rewind" {
  var playback = to_venus()
  playback.seek(9999)
  playback.seek(-5)
  expect playback.day() == 0 and playback.recorded?.arrival_day == 250
}

test "the clock starts on the leaving day, and can't be wound back before it" (day: Int) {
  plan = plan_of(to_mars_on_day_40)
  var playback = Playback(Voyage(:marmalade, plan))
  expect playback.time() == 40.0
  playback.seek(day)
  expect playback.day() == day.clamp(40, 769)
}
