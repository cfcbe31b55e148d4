import test_tabs { css }
import ../gestures { along_spin, spin_slider }
import ../playing { open_page, open_phone, readings }
import ../rules/throws { mercury }

with test_tabs

test "the sliders set the throw, and say what it is" {
  tab = open_page()
  tab.type("Speed", "267")
  tab.type("Heading", "90")
  tab.type("Spin", "150")
  tab.type("Cottage", "100")
  expect tab.texts(css(".reading")) == ["26.7 km/s", "90°", "1.50 turns a year", "starts at 06:40"]
  tab.type("Heading", "270")
  expect tab.is_visible("1.50 a year, backspin")
}

test "a nudge wraps an angle round, but stops at the end of a speed or a spin" {
  tab = open_page()
  tab.type("Speed", "500")
  tab.type("Heading", "359")
  tab.type("Spin", "-400")
  tab.type("Cottage", "0")
  for button in ["Increase speed", "Increase heading", "Decrease spin", "Decrease cottage"] {
    tab.click(button)
  }

  expect tab.texts(css(".reading"))
    == ["50.0 km/s", "0°", "4.00 a year, backspin", "starts at 23:56"]
}

test "a tap sets a slider, and so does a sideways drag, which it follows" {
  tab = open_phone(mercury)
  (x, y) = along_spin(tab, 0.3)
  tab.finger_down(css(spin_slider), x, y)
  tab.finger_up()
  expect readings(tab).contains("a year, backspin")
  tab.finger_down(css(spin_slider), x, y)
  tab.finger_move(css(spin_slider), along_spin(tab, 0.5).0, y)
  expect (tab.value("Spin").to_int() else 400).abs() <= 5
  tab.finger_move(css(spin_slider), along_spin(tab, 1.2).0, y)
  tab.finger_up()
  tab.reload()
  expect readings(tab) == "26.7 km/s | 90° | 4.00 turns a year | starts at 00:00"
}

test "a drag that ends at the value it began with isn't taken for a tap where it landed" {
  tab = open_phone("encore.267.90.400.0")
  (x, y) = along_spin(tab, 0.9)
  tab.finger_down(css(spin_slider), x, y)
  tab.finger_move(css(spin_slider), x + 40.0, y)
  tab.finger_up()
  expect tab.value("Spin") == "400"
}
