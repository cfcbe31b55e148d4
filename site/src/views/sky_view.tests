import test_tabs { BrowserTab, css, wait }
import ../playing { color_in, detail, is_pink, open_page, set_throw, text_of, throw_and_skip }

with test_tabs

fn has_sun_at(tab: BrowserTab, across: F64, down: F64) -> Bool {
  color = color_in(tab, "#sky", across, down)
  color.r > 245 and color.g > 225 and color.b > 190
}

// At the distance of the throw, the sun's arch is 0.39 of the width across and 0.52 of the height.
test "the sun is drawn where the sundial says" {
  tab = open_page()
  for (cottage, time, expected) in [
    (120, "08:00", [true, false, false]),
    (180, "12:00", [false, true, false]),
    (240, "16:00", [false, false, true]),
    (0, "00:00", [false, false, false]),
  ] {
    set_throw(tab, cottage: cottage)
    wait(500ms)
    expect text_of(tab, "#sundial") == "Sundial {time}"
    expect [has_sun_at(tab, 0.15, 0.37), has_sun_at(tab, 0.5, 0.1), has_sun_at(tab, 0.85, 0.37)]
      == expected
  }
}

test "the sky follows the planet from night into day" {
  tab = open_page()
  set_throw(tab)
  tab.click("Throw")
  wait(500ms)
  expect tab.name_of(css("#sky")) == "The cottage by night"
  expect color_in(tab, "#sky", 0.02, 0.02).b < 60
  wait(4s)
  expect tab.name_of(css("#sky")) == "The cottage by day"
  expect color_in(tab, "#sky", 0.02, 0.02).b > 180
}

// By Kepler's equation, this sun swings 24.4 degrees either side of where it is at half a year.
test "the forecast marks where the sun will double back, and says so" {
  tab = open_page()
  set_throw(tab, speed: 230, spin: 150, cottage: 90)
  wait(500ms)
  expect detail(tab).ends_with("Its first turns are at 13:38 and 10:22 on the sundial.")
  expect is_pink(color_in(tab, "#sky", 0.5, 0.23))
  tab.type("Cottage", "270")
  wait(500ms)
  expect not is_pink(color_in(tab, "#sky", 0.5, 0.23))
}

test "the view burns out when the planet hits the star, and is back for the next throw" {
  tab = open_page()
  set_throw(tab, speed: 0)
  tab.click("Throw")
  wait(3s)
  expect color_in(tab, "#sky", 0.2, 0.95).r > 180
  tab.click("Aim again")
  wait(500ms)
  expect color_in(tab, "#sky", 0.2, 0.95).r < 40
}

test "the sun's wake shows where it has been, and not where it's going" {
  tab = open_page()
  set_throw(tab, speed: 230, spin: 150, cottage: 90)
  tab.click("Throw")
  for has_doubled_back in [false, true] {
    for _ in 0..17 { tab.press_in("Time", "right") }
    wait(500ms)
    expect is_pink(color_in(tab, "#sky", 0.5, 0.23)) == has_doubled_back
  }
}

test "going back to a sunrise shows the day, and going back to a sunset shows the night" {
  tab = open_page()
  throw_and_skip(tab)
  for (entry, name) in [
    ("Sunset in the west Year 1, week 16", "The cottage by night"),
    ("Sunrise in the east Year 1, week 32", "The cottage by day"),
  ] {
    tab.click(entry)
    expect tab.name_of(css("#sky")) == name
  }
}

test "a sun that's locked on the horizon doesn't flicker between day and night" {
  tab = open_page()
  set_throw(tab, spin: 100, cottage: 270)
  tab.click("Throw")
  for _ in 0..8 {
    wait(250ms)
    expect tab.name_of(css("#sky")) == "The cottage by night"
  }
}
