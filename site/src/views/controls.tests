import test_tabs { BrowserTab, css }
import ../playing { marks, open_page, open_phone, purse, readings, scrolled, swipe }
import ../rules/throws { mercury }

with test_tabs

const as_tuned = "26.7 km/s | 90° | 1.50 turns a year | starts at 00:00"
const spin_slider = "#knob-spin"

// The point that's this fraction of the way along the Spin slider.
fn along(tab: BrowserTab, fraction: F64) -> (F64, F64) {
  box = tab.bounding_box(css(spin_slider))
  (fraction * box.width, box.height / 2.0)
}

test "the sliders set the throw, and say what it is" {
  tab = open_page()
  tab.type("Speed", "267")
  tab.type("Heading", "90")
  tab.type("Spin", "150")
  tab.type("Cottage", "100")
  expect tab.texts(css(".reading")) == ["26.7 km/s", "90°", "1.50 turns a year", "starts at 06:40"]
  tab.type("Heading", "270")
  expect tab.is_visible("1.50 a year, backspin")
}

test "a nudge wraps an angle round, but stops at the end of a speed or a spin" {
  tab = open_page()
  tab.type("Speed", "500")
  tab.type("Heading", "359")
  tab.type("Spin", "-400")
  tab.type("Cottage", "0")
  for button in ["Increase speed", "Increase heading", "Decrease spin", "Decrease cottage"] {
    tab.click(button)
  }

  expect tab.texts(css(".reading"))
    == ["50.0 km/s", "0°", "4.00 a year, backspin", "starts at 23:56"]
}

test "a swipe up from a slider scrolls, and the flight goes on to be paid" {
  tab = open_phone("encore.267.90.151.0")
  tab.tap("Decrease spin")
  tab.tap("Throw")
  swipe(tab, ".report", 20.0, 20.0, 120.0)
  (before, (x, y)) = (scrolled(tab), along(tab, 0.3))
  always(
    () => readings(tab) == as_tuned and tab.value("Spin") == "150",
    () => swipe(tab, spin_slider, x, y, -200.0),
  )
  expect scrolled(tab) > before and tab.is_visible("Pause")
  tab.tap("Skip to the verdict")
  expect purse(tab) == "50 of 200 crowns" and marks(tab).size == 6
  tab.reload()
  expect readings(tab) == as_tuned
}

test "a tap sets a slider, and so does a sideways drag, which it follows" {
  tab = open_phone(mercury)
  (x, y) = along(tab, 0.3)
  tab.finger_down(css(spin_slider), x, y)
  tab.finger_up()
  expect readings(tab).contains("a year, backspin")
  tab.finger_down(css(spin_slider), x, y)
  tab.finger_move(css(spin_slider), along(tab, 0.5).0, y)
  expect (tab.value("Spin").to_int() else 400).abs() <= 5
  tab.finger_move(css(spin_slider), along(tab, 1.2).0, y)
  tab.finger_up()
  tab.reload()
  expect readings(tab) == "26.7 km/s | 90° | 4.00 turns a year | starts at 00:00"
}

test "Escape or a reload in mid-drag puts a slider back, and its keys still work" {
  tab = open_page("/?throw={mercury}")
  (x, y) = along(tab, 0.68)
  tab.point_at(css(spin_slider), x, y)
  tab.pointer_down()
  tab.point_at(css(spin_slider), x - 60.0, y)
  expect readings(tab) != as_tuned
  if each(false, true) { tab.reload() } else { tab.press("escape") }
  tab.point_at(css(spin_slider), x - 90.0, y)
  tab.pointer_up()
  expect (readings(tab), tab.value("Spin")) == (as_tuned, "150")
  tab.press_in("Spin", "right")
  expect tab.value("Spin") == "151"
}

test "a drag that ends at the value it began with isn't taken for a tap where it landed" {
  tab = open_phone("encore.267.90.400.0")
  (x, y) = along(tab, 0.9)
  tab.finger_down(css(spin_slider), x, y)
  tab.finger_move(css(spin_slider), x + 40.0, y)
  tab.finger_up()
  expect tab.value("Spin") == "400"
}

test "a finger that lands on a slider while the page is moving isn't a tap" {
  tab = open_phone(mercury)
  swipe(tab, "#sky", 100.0, 100.0, -500.0)
  tab.finger_down(css("#sky"), 100.0, 100.0)
  tab.finger_move(css("#sky"), 100.0, 50.0)
  (x, y) = along(tab, 0.3)
  tab.finger_down(css(spin_slider), x, y, finger: 2)
  tab.finger_up(finger: 2)
  tab.finger_up()
  expect readings(tab) == as_tuned
}
