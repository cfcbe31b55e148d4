// What the report says of a planet that escapes or hits the star.
import test_tabs { css, wait }
import ../playing { detail, headline, open_page, set_throw }

with test_tabs

test "a lost planet is reported before any time has passed" {
  tab = open_page()
  set_throw(tab, speed: 450)
  expect headline(tab) == "This throw would escape"
  tab.click("Throw")
  expect headline(tab) == "The planet escaped"
  set_throw(tab, speed: 50)
  tab.click("Throw")
  expect headline(tab) == "The planet hit the star"
  wait(5s)
  expect detail(tab).starts_with("It earns nothing.")
}

test "a lost planet's report ends with its speed and heading, and doesn't move the sliders" {
  (code, report) = each(
    (
      "encore.451.90.150.0",
      "The planet escaped: It earns nothing. Throw it more gently, to keep it within the star's reach. Thrown at 45.1 km/s, heading 90°.",
    ),
    (
      "encore.5.0.150.0",
      "The planet hit the star: It earns nothing. Give it more sideways speed, so that it falls past the star. Thrown at 0.5 km/s, heading 0°.",
    ),
  )
  tab = open_page("/?throw={code}")
  tab.click("Throw")
  expect "{headline(tab)}: {detail(tab)}" == report
  for width in [320, 400, 736, 1088] {
    tab.resize(width, 1600)
    slider = tab.bounding_box(css("#knob-speed"))
    tab.click("Aim again")
    expect tab.bounding_box(css("#knob-speed")) == slider
    tab.click("Throw")
  }
}
