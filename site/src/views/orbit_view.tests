import test_tabs { BrowserTab, TestColor, css, wait }
import ../playing {
  detail, headline, is_pink, landmarks, open_page, open_phone, readings, scrolled, set_throw, swipe,
}
import ../rules/throws { mercury }

with test_tabs

const as_set = "23.0 km/s | 90° | 1.50 turns a year | starts at 00:00"

// This orbit is small enough for the closest view, which is 1.4 high and centered on x = 0.25.
fn open_small_orbit() -> BrowserTab {
  tab = open_page()
  set_throw(tab, speed: 230, spin: 150)
  wait(2s)
  tab
}

fn pixel(tab: BrowserTab, x: F64, y: F64) -> Vector {
  box = tab.bounding_box(css("#orbit"))
  Vector(box.width, box.height) / 2.0 + Vector(x - 0.25, -y) * ((box.height - 68.0) / 1.4)
}

fn point_to(tab: BrowserTab, x: F64, y: F64) {
  at = pixel(tab, x, y)
  tab.point_at(css("#orbit"), at.x, at.y)
}

fn drag_to(tab: BrowserTab, x: F64, y: F64) {
  point_to(tab, 1.0, 0.0)
  tab.pointer_down()
  point_to(tab, x, y)
}

fn color_of(tab: BrowserTab, x: F64, y: F64) -> TestColor {
  at = pixel(tab, x, y)
  tab.color_at(css("#orbit"), at.x, at.y)
}

test "the arrow follows the pointer, and letting go throws" {
  tab = open_small_orbit()
  drag_to(tab, 1.0, 1.1)
  expect headline(tab) == "This throw would escape"
  wait(1s)
  point_to(tab, 0.64, -0.48)
  expect readings(tab).starts_with("30.0 km/s | 233°")
  tab.pointer_up()
  expect (headline(tab), detail(tab)) == ("Off it goes", "Thrown at 30.0 km/s, heading 233°.")
}

test "a fling at the star is reported as it's let go" {
  tab = open_small_orbit()
  drag_to(tab, 0.5, 0.0)
  tab.pointer_up()
  expect headline(tab) == "The planet hit the star"
}

test "a click throws nothing, and nor does a drag that Escape ends" {
  tab = open_small_orbit()
  drag_to(tab, 1.0, 0.01)
  tab.pointer_up()
  expect (headline(tab), readings(tab)) == ("Ready to throw", as_set)
  drag_to(tab, 0.5, 0.5)
  tab.press("escape")
  point_to(tab, 0.4, 0.4)
  tab.pointer_up()
  expect (headline(tab), readings(tab)) == ("Ready to throw", as_set)
}

test "a second finger is ignored, and an interrupted touch is undone" {
  (tab, canvas) = (open_small_orbit(), css("#orbit"))
  tab.finger_down(canvas, 380.0, 170.0)
  tab.finger_move(canvas, 380.0, 60.0)
  aimed = readings(tab)
  tab.finger_down(canvas, 100.0, 100.0, finger: 2)
  tab.finger_move(canvas, 100.0, 200.0, finger: 2)
  tab.finger_up(finger: 2)
  expect aimed != as_set and (headline(tab), readings(tab)) == ("Ready to throw", aimed)
  tab.cancel_touch()
  expect readings(tab) == as_set
}

// This orbit comes nearest to the star after 26 weeks, at x = -0.416.
test "the orbit is pink where it's nearest the star, and the planet gets there in half a year" {
  tab = open_small_orbit()
  expect is_pink(color_of(tab, -0.413, 0.06)) and not is_pink(color_of(tab, 0.292, 0.645))
  tab.click("Throw")
  for _ in 0..26 { tab.press_in("Time", "right") }
  wait(500ms)
  (day_side, night_side) = (color_of(tab, -0.39, 0.0), color_of(tab, -0.442, 0.0))
  expect day_side.g > 140 and day_side.r < 130 and night_side.g < 70
}

test "a swipe up from empty space only scrolls, in hand, in flight and at the verdict" {
  tab = open_phone(mercury)
  for (step, report) in [
    ("", "Ready to throw"),
    ("Throw", "Off it goes"),
    ("Skip to the verdict", "Commission fulfilled"),
  ] {
    if step != "" { tab.tap(step) }
    before = scrolled(tab)
    swipe(tab, "#orbit", 60.0, tab.bounding_box(css("#orbit")).height - 60.0, -60.0)
    expect readings(tab).starts_with("26.7 km/s | 90°") and headline(tab) == report
    expect scrolled(tab) > before
  }
}

test "a finger that pulls the arrow's head straight up throws the planet faster" {
  tab = open_phone(mercury)
  head = landmarks(tab, mercury).arrow_head
  swipe(tab, "#orbit", head.x, head.y, -10.0)
  expect (headline(tab), detail(tab)) == ("Off it goes", "Thrown at 31.1 km/s, heading 90°.")
}
