import test_tabs { BrowserTab, TestColor, css, wait }
import ../playing { is_pink, open_page, set_throw, text_of }

with test_tabs

fn place_of(tab: BrowserTab, year: Int, week: F64) -> (F64, F64) {
  width = tab.bounding_box(css("#chart")).width
  (48.0 + (width - 54.0) * week / 52.0, 40.0 * F64(year) - 20.0)
}

fn point_to(tab: BrowserTab, year: Int, week: F64) {
  (x, y) = place_of(tab, year, week)
  tab.point_at(css("#chart"), x, y)
}

fn go_to(tab: BrowserTab, year: Int, week: F64) {
  point_to(tab, year, week)
  tab.pointer_down()
  tab.pointer_up()
  wait(500ms)
}

fn color_of(tab: BrowserTab, year: Int, week: F64, above: F64 = 0.0) -> TestColor {
  (x, y) = place_of(tab, year, week)
  tab.color_at(css("#chart"), x, y - above)
}

// This sun starts at 00:40 and goes round once a year, so it rises after 80 / 360 of 52 weeks.
fn throw_plain_planet() -> BrowserTab {
  tab = open_page()
  set_throw(tab, cottage: 10)
  tab.click("Throw")
  tab
}

test "the list has what's been seen so far, and keeps it when time is wound back" {
  tab = throw_plain_planet()
  expect tab.is_visible("The sun hasn't risen, set or turned.")
  go_to(tab, 2, 15.5)
  tab.click("Noon ends Year 1, week 27")
  expect text_of(tab, "#sundial") == "Sundial 13:00"
  expect tab.texts(css(".diary li")) == [
    "Sunrise in the east Year 1, week 12",
    "Noon begins Year 1, week 23",
    "Noon ends Year 1, week 27",
    "Sunset in the west Year 1, week 38",
    "Sunrise in the east Year 2, week 12",
  ]

  tab.type("Speed", "500")
  tab.click("Throw")
  expect tab.is_visible("A lost planet leaves no record.")
}

test "the picture shows night, sunrise, day and sunset when they happened, and no future" {
  tab = throw_plain_planet()
  go_to(tab, 2, 45.0)
  expect color_of(tab, 2, 3.0, above: 8.0).b < 55
  expect color_of(tab, 2, 11.56) == TestColor { r: 255, g: 211, b: 122, a: 255 }
  expect color_of(tab, 2, 24.0, above: 8.0).b > 220
  expect color_of(tab, 2, 37.56) == TestColor { r: 255, g: 255, b: 255, a: 255 }
  expect color_of(tab, 3, 24.0, above: 8.0) == TestColor { r: 31, g: 36, b: 70, a: 255 }
}

test "a sun that runs backward at noon is pink at the top of its strip" {
  tab = open_page()
  set_throw(tab, speed: 230, spin: 150, cottage: 90)
  tab.click("Throw")
  go_to(tab, 3, 1.0)
  expect is_pink(color_of(tab, 1, 26.0, above: 15.0))
  expect is_pink(color_of(tab, 2, 26.0, above: -15.0))
}

test "time follows a drag until it's let go, and the arrow keys move it a week" {
  tab = throw_plain_planet()
  point_to(tab, 1, 5.5)
  tab.pointer_down()
  point_to(tab, 3, 20.5)
  tab.pointer_up()
  point_to(tab, 1, 30.0)
  wait(1s)
  expect text_of(tab, "#date") == "Year 3, week 21"
  tab.press_in("Time", "left")
  expect text_of(tab, "#date") == "Year 3, week 20"
}

test "leaving the window lets go of time, since the button may come up elsewhere" {
  tab = throw_plain_planet()
  point_to(tab, 1, 5.5)
  tab.pointer_down()
  tab.hide()
  tab.show()
  point_to(tab, 3, 20.5)
  expect text_of(tab, "#date") == "Year 1, week 6"
}

test "a second finger on the timeline doesn't move time, or end the first one's drag" {
  (tab, chart) = (throw_plain_planet(), css("#chart"))
  tab.finger_down(chart, place_of(tab, 1, 5.5).0, 20.0)
  tab.finger_move(chart, place_of(tab, 1, 15.5).0, 20.0)
  tab.finger_down(chart, place_of(tab, 3, 40.5).0, 100.0, finger: 2)
  tab.finger_up(finger: 2)
  expect text_of(tab, "#date") == "Year 1, week 16"
  tab.finger_move(chart, place_of(tab, 1, 25.5).0, 20.0)
  expect text_of(tab, "#date") == "Year 1, week 26"
}

// A second at four times the speed is 4 / 8.6 of this planet's year, or 24.2 weeks.
test "fast forward is four times as fast, and pause holds" {
  tab = throw_plain_planet()
  tab.click("Fast forward")
  wait(500ms)
  before = week_now(tab)
  wait(1s)
  tab.click("Pause")
  wait(1s)
  expect week_now(tab) - before is 24 | 25
}

fn week_now(tab: BrowserTab) -> Int {
  tab.attribute("Time", "aria-valuenow")?.to_int() else panic("the timeline has no value")
}
