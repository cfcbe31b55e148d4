// Holds what's said about the pink against the lines that are drawn in it. A planet is slower the
// further it is from its star, so which part is pink is measured here by distance.
import ../rules/observe { outcome_of }
import ../rules/path { arc_of }
import ../rules/throw { Throw }
import ../rules/track { track_of }

type Pink = nowhere | fast_part | slow_part

fn pink_in_words(forecast: Str) -> Pink {
  if not forecast.contains("pink") { return :nowhere }
  if forecast.contains("on the slow part of the orbit") { :slow_part } else { :fast_part }
}

fn pink_on_orbit(planet: Planet) -> Pink {
  (from, to) = planet.backward_stretch() else return :nowhere
  arc = arc_of(planet.orbit, from, to)
  if arc[arc.size / 2].length() > arc[0].length() { :slow_part } else { :fast_part }
}

// The sky and the timeline are both drawn from the track.
fn expect_track_pink(planet: Planet, pink: Pink) {
  track = track_of(planet)
  backward = track.filter(it => it.is_backward).map(it => it.pose.position.length())
  forward = track.filter(it => not it.is_backward).map(it => it.pose.position.length())
  match pink {
    :nowhere => expect backward.is_empty()
    :fast_part => expect (backward.max() else 0.0) < (forward.min() else F64.infinity())
    :slow_part => expect (backward.min() else F64.infinity()) > (forward.max() else 0.0)
  }
}

fn expect_words_to_fit(throw: Throw) {
  :seen(planet, _) = outcome_of(throw) else return
  pink = pink_on_orbit(planet)
  expect pink_in_words(forecast(planet)) == pink
  expect_track_pink(planet, pink)

  // This is what "How it works" says.
  if pink != :nowhere { expect (pink == :slow_part) == (throw.spin.abs() < 100) }
}

test "the words put the pink where every picture has it, whatever the throw" (throw: Throw) {
  for spin in [throw.spin, throw.spin / 4, -throw.spin / 4] {
    expect_words_to_fit(Throw { ..throw, spin })
  }
}

test "the words fit the pink on each side of one turn a year, on round orbits and stretched ones" {
  (speed, heading) = (each(150, 299, 300, 301, 370), each(62, 90, 270, 298))
  for spin in [-101, -100, -99, -50, -1, 0, 1, 50, 99, 100, 101] {
    expect_words_to_fit(Throw { speed, heading, spin, cottage: 97 })
  }
}
