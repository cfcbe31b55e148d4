import test_tabs { BrowserTab, TestColor, css, wait }
import ../gestures {
  landmarks, open_small_orbit, pixel_in_space, point_in_space, pull_arrow_to, swipe,
}
import ../playing { detail, headline, is_pink, open_phone, readings }
import ../rules/throws { mercury }

with test_tabs

fn color_of(tab: BrowserTab, x: F64, y: F64) -> TestColor {
  at = pixel_in_space(tab, x, y)
  tab.color_at(css("#orbit"), at.x, at.y)
}

test "the arrow follows the pointer, and letting go throws" {
  tab = open_small_orbit()
  pull_arrow_to(tab, 1.0, 1.1)
  expect headline(tab) == "This throw would escape"
  wait(1s)
  point_in_space(tab, 0.64, -0.48)
  expect readings(tab).starts_with("30.0 km/s | 233°")
  tab.pointer_up()
  expect (headline(tab), detail(tab)) == ("Off it goes", "Thrown at 30.0 km/s, heading 233°.")
}

test "a fling at the star is reported as it's let go" {
  tab = open_small_orbit()
  pull_arrow_to(tab, 0.5, 0.0)
  tab.pointer_up()
  expect headline(tab) == "The planet hit the star"
}

// This orbit comes nearest to the star after 26 weeks, at x = -0.416.
test "the orbit is pink where it's nearest the star, and the planet gets there in half a year" {
  tab = open_small_orbit()
  expect is_pink(color_of(tab, -0.413, 0.06)) and not is_pink(color_of(tab, 0.292, 0.645))
  tab.click("Throw")
  for _ in 0..26 { tab.press_in("Time", "right") }
  wait(500ms)
  (day_side, night_side) = (color_of(tab, -0.39, 0.0), color_of(tab, -0.442, 0.0))
  expect day_side.g > 140 and day_side.r < 130 and night_side.g < 70
}

test "a finger that pulls the arrow's head straight up throws the planet faster" {
  tab = open_phone(mercury)
  head = landmarks(tab, mercury).arrow_head
  swipe(tab, "#orbit", head.x, head.y, -10.0)
  expect (headline(tab), detail(tab)) == ("Off it goes", "Thrown at 31.1 km/s, heading 90°.")
}

test "a finger that drags sideways across empty space aims and throws" {
  tab = open_phone(mercury)
  planet = landmarks(tab, mercury).planet
  tab.finger_down(css("#orbit"), planet.x - 60.0, planet.y + 73.0)
  tab.finger_move(css("#orbit"), planet.x, planet.y + 73.0)
  tab.finger_up()
  expect (headline(tab), tab.value("Heading")) == ("Off it goes", "270")
}
