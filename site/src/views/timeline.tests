import test_tabs { BrowserTab, TestColor, css, wait }
import ../gestures { click_week, place_of, point_to_week }
import ../playing {
  choose, detail, headline, is_in_list, is_pink, marks, mercury_readings, open_page, open_phone,
  open_verdict, readings, set_throw, shown_date, text_of, throw_and_skip, throw_plain_planet,
}
import ../rules/throws { mercury }

with test_tabs

fn go_to(tab: BrowserTab, year: Int, week: F64) {
  click_week(tab, year, week)
  wait(500ms)
}

fn color_of(tab: BrowserTab, year: Int, week: F64, above: F64 = 0.0) -> TestColor {
  (x, y) = place_of(tab, year, week)
  tab.color_at(css("#chart"), x, y - above)
}

test "the list has what's been seen so far, and keeps it when time is wound back" {
  tab = throw_plain_planet()
  expect tab.is_visible("The sun hasn't risen, set or turned.")
  go_to(tab, 2, 15.5)
  tab.click("Noon ends Year 1, week 27")
  expect text_of(tab, "#sundial") == "Sundial 13:00"
  expect tab.texts(css(".diary li")) == [
    "Sunrise in the east Year 1, week 12",
    "Noon begins Year 1, week 23",
    "Noon ends Year 1, week 27",
    "Sunset in the west Year 1, week 38",
    "Sunrise in the east Year 2, week 12",
  ]

  tab.type("Speed", "500")
  tab.click("Throw")
  expect tab.is_visible("A lost planet leaves no record.")
}

test "the picture shows night, sunrise, day and sunset when they happened, and no future" {
  tab = throw_plain_planet()
  go_to(tab, 2, 45.0)
  expect color_of(tab, 2, 3.0, above: 8.0).b < 55
  expect color_of(tab, 2, 11.56) == TestColor { r: 255, g: 211, b: 122, a: 255 }
  expect color_of(tab, 2, 24.0, above: 8.0).b > 220
  expect color_of(tab, 2, 37.56) == TestColor { r: 255, g: 255, b: 255, a: 255 }
  expect color_of(tab, 3, 24.0, above: 8.0) == TestColor { r: 31, g: 36, b: 70, a: 255 }
}

test "a sun that runs backward at noon is pink at the top of its strip" {
  tab = open_page()
  set_throw(tab, speed: 230, spin: 150, cottage: 90)
  tab.click("Throw")
  go_to(tab, 3, 1.0)
  expect is_pink(color_of(tab, 1, 26.0, above: 15.0))
  expect is_pink(color_of(tab, 2, 26.0, above: -15.0))
}

test "time follows a drag until it's let go, and the arrow keys move it a week" {
  tab = throw_plain_planet()
  point_to_week(tab, 1, 5.5)
  tab.pointer_down()
  point_to_week(tab, 3, 20.5)
  tab.pointer_up()
  point_to_week(tab, 1, 30.0)
  wait(1s)
  expect shown_date(tab) == "Year 3, week 21"
  tab.press_in("Time", "left")
  expect shown_date(tab) == "Year 3, week 20"
}

test "a tap on the strips pauses time there, and leaves the throw alone" {
  tab = open_phone(mercury)
  tab.tap("Throw")
  (x, y) = place_of(tab, 2, 24.5)
  tab.finger_down(css("#chart"), x, y)
  tab.finger_up()
  wait(1s)
  expect tab.is_visible("Play") and shown_date(tab) == "Year 2, week 25"
  expect (headline(tab), detail(tab)) == ("The sun stops and turns east", "Year 2, week 24")
  expect readings(tab) == mercury_readings
}

// A second at four times the speed is 4 / 8.6 of this planet's year, or 24.2 weeks.
test "fast forward is four times as fast, and pause holds" {
  tab = throw_plain_planet()
  tab.click("Fast forward")
  wait(500ms)
  before = week_now(tab)
  wait(1s)
  tab.click("Pause")
  wait(1s)
  expect week_now(tab) - before is 24 | 25
}

test "fast forward stays on for another throw and another commission, until a reload" {
  tab = open_page()
  tab.click("Fast forward")
  throw_and_skip(tab)
  tab.click("Aim again")
  choose(tab, "A shy sun")
  expect tab.attribute("Fast forward", "aria-pressed") == "true"
  tab.reload()
  expect tab.attribute("Fast forward", "aria-pressed") == "false"
}

fn week_now(tab: BrowserTab) -> Int {
  tab.attribute("Time", "aria-valuenow")?.to_int() else panic("the timeline has no value")
}

fn has_pin(tab: BrowserTab, year: Int, week: F64) -> Bool {
  color_of(tab, year, week, above: 14.0) == TestColor { r: 200, g: 245, b: 106, a: 255 }
}

// By symmetry, Mercury's sun sinks back just as each year is half gone.
test "the evidence is marked in the list, on the strips and for a screen reader" {
  tab = open_verdict(mercury)
  wait(500ms)
  expect tab.texts(css(".diary .evidence")) == [
    "Sunrise in the east (evidence) Year 1, week 22",
    "Sunset in the east (evidence) Year 1, week 27",
    "Sunrise in the east (evidence) Year 1, week 31",
    "Sunset in the west (evidence) Year 2, week 22",
    "Sunrise in the west (evidence) Year 2, week 27",
    "Sunset in the west (evidence) Year 2, week 31",
  ]

  expect tab.count(css(".pin")) == 6
  expect [1, 2, 3].map(year => has_pin(tab, year, 26.0)) == [true, true, false]
  expect tab.attribute("Time", "aria-description") == "Marked as evidence: {marks(tab).join("; ")}."
}

test "a noon gets a pin too, though it has no triangle" {
  tab = open_page("/?throw=lingering_noon.300.90.200.0")
  tab.click("Throw")
  tab.click("Skip to the verdict")
  wait(500ms)
  expect [13.0, 23.83, 28.17, 39.0].all(week => has_pin(tab, 1, week) and not has_pin(tab, 2, week))
}

test "the verdict and its marks stay wherever time is moved, but a new throw has none until its own" {
  tab = open_verdict(mercury)
  for turn in ["east Year 1, week 24", "west Year 1, week 29"] {
    tab.click("The sun stops and turns {turn}")
    expect headline(tab) == "Commission fulfilled" and detail(tab).ends_with("You earn 50 crowns.")
    expect marks(tab).size == 6 and text_of(tab, ".next") == "Next commission"
  }

  tab.click("Watch your winning throw")
  for (year, week) in [(1, 23.5), (3, 51.5)] {
    go_to(tab, year, week)
    expect marks(tab).is_empty() and not has_pin(tab, 1, 26.0)
    expect tab.attribute("Time", "aria-description") is none
    expect text_of(tab, ".report button") == "Aim again | Skip to the verdict"
  }

  tab.click("Play")
  wait(1s)
  expect marks(tab).size == 6 and is_in_list(tab, ".evidence")
}

test "at the verdict the list scrolls to the first mark, and the page stays put" {
  tab = open_page(
    "/?throw={each(mercury, "three_noons.300.62.215.97", "endless_day.300.62.215.97")}"
  )
  (width, height) = each((1280, 800), (360, 740))
  tab.resize(width, height)
  tab.click("Throw")
  title = tab.bounding_box(css("h1"))
  tab.click("Skip to the verdict")
  wait(1s)
  expect is_in_list(tab, ".evidence") and tab.bounding_box(css("h1")) == title
}

test "with no marks, the list stays at its end" {
  tab = open_verdict("double_sunrise.300.62.30.97")
  wait(1s)
  expect detail(tab) == "The sun never turned back." and marks(tab).is_empty()
  expect is_in_list(tab, ".diary li:last-child")
}
