// What the report says of a throw that's still in hand.
import test_tabs { css }
import ../playing { detail, open_page }

with test_tabs

const slow_pink = "Below one turn a year, the sun runs backward on the slow part of the orbit, where the path is pink."

fn forecast_for(code: Str) -> Text { detail(open_page("/?throw={code}")) }

test "the forecast says when the pink is on the slow part, whichever way the planet goes round" {
  (code, turns) = each(
    ("shy_sun.300.62.80.97", "06:27 and 10:41"),
    ("shy_sun.300.298.-80.263", "17:33 and 13:19"),
    ("shy_sun.300.62.99.97", "13:39 and 06:12"),
  )
  expect forecast_for(code) == "{slow_pink} Its first turns are at {turns} on the sundial."
}

test "from one turn a year, the forecast no longer speaks of the slow part" {
  tab = open_page("/?throw=shy_sun.300.62.99.97")
  tab.click("Increase spin")
  expect detail(tab)
    == "The sun runs backward where the path is pink. Its first turns are at 13:49 and 06:26 on the sundial."
}

test "a slow spin or a backspin with no pink is told that its sun won't turn back" {
  expect forecast_for(each("shy_sun.300.62.30.97", "shy_sun.300.62.-80.97"))
    == "This sun will never turn back. For that, the planet has to swing round the star faster than it spins, but only for part of the year."
}

test "the spin's slider stays put when the pink changes sides, and the forecast its length" {
  tab = open_page("/?throw=shy_sun.300.62.100.97")
  for width in [320, 360, 400, 736, 780, 1088] {
    tab.resize(width, 1600)
    tab.type("Spin", "100")
    slider = tab.bounding_box(css("#knob-spin"))
    tab.type("Spin", "99")
    expect detail(tab).starts_with(slow_pink) and tab.bounding_box(css("#knob-spin")) == slider
  }
}
