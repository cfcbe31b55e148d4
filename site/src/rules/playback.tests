import ./observe { outcome_of }
import ./throw { first_throw }

type Milliseconds = Int where 50 <= it <= 1000

test "a showing pauses on the very tick, however long the frames are" (
  one: Tick,
  other: Tick,
  frame: Milliseconds,
) {
  :seen(planet, _) = outcome_of(first_throw) else panic("the planet was lost")
  (first, last) = (min(one, other), max(one, other))
  var playback = Playback()
  playback.pause_at(last_tick)
  playback.show(first, last)
  expect playback.now == max(first - 10_000, 0)
  while playback.is_playing { playback.advance(planet, F64(frame) / 1000.0) }
  expect playback.now == min(last + 10_000, last_tick)
}
