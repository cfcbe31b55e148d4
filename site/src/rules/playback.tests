import ./diary { saw }
import ./throw { first_throw }
import ./throws { planet_of }

type Milliseconds = Int where 50 <= it <= 1000

test "a showing pauses on the very tick, however long the frames are" (
  one: Tick,
  other: Tick,
  frame: Milliseconds,
) {
  planet = planet_of(first_throw)
  (first, last) = (min(one, other), max(one, other))
  var playback = Playback(Clock.monotonic())
  playback.pause_at(last_tick)
  playback.show(first, last)
  expect playback.now == max(first - 10_000, 0)
  while playback.is_playing { playback.advance(planet, F64(frame) / 1000.0) }
  expect playback.now == min(last + 10_000, last_tick)
}

test "a second event that reads the same doesn't keep the next one waiting" {
  planet = planet_of(first_throw)
  events = [saw(0.1, :noon_ends), saw(0.5, :noon_ends), saw(1.0, :sunset(:east))]
  thrown_at = Clock.monotonic()
  var playback = Playback(thrown_at)
  for (event, after) in [(events[0], 1s), (events[1], 2s), (events[2], 2100ms)] {
    while playback.now < event.at { playback.advance(planet, 0.001) }
    playback.update_line(events, thrown_at + after)
    expect playback.line.event == event
  }
}
