import test_tabs { BoundingBox, BrowserTab, css, wait }
import ../playing {
  color_in, detail, is_pink, open_page, open_verdict, set_throw, shown_date, text_of,
  throw_and_skip,
}
import ../rules/throws { mercury }

with test_tabs

fn has_sun_at(tab: BrowserTab, across: F64, down: F64) -> Bool {
  color = color_in(tab, "#sky", across, down)
  color.r > 245 and color.g > 225 and color.b > 190
}

// At the distance of the throw, the sun's arch is 0.39 of the width across and 0.52 of the height.
test "the sun is drawn where the sundial says" {
  tab = open_page()
  for (cottage, time, expected) in [
    (120, "08:00", [true, false, false]),
    (180, "12:00", [false, true, false]),
    (240, "16:00", [false, false, true]),
    (0, "00:00", [false, false, false]),
  ] {
    set_throw(tab, cottage: cottage)
    wait(500ms)
    expect text_of(tab, "#sundial") == "Sundial {time}"
    expect [has_sun_at(tab, 0.15, 0.37), has_sun_at(tab, 0.5, 0.1), has_sun_at(tab, 0.85, 0.37)]
      == expected
  }
}

test "the sky follows the planet from night into day" {
  tab = open_page()
  set_throw(tab)
  tab.click("Throw")
  wait(500ms)
  expect tab.name_of(css("#sky")) == "The cottage by night"
  expect color_in(tab, "#sky", 0.02, 0.02).b < 60
  wait(4s)
  expect tab.name_of(css("#sky")) == "The cottage by day"
  expect color_in(tab, "#sky", 0.02, 0.02).b > 180
}

// By Kepler's equation, this sun swings 24.4 degrees either side of where it is at half a year.
test "the forecast marks where the sun will double back, and says so" {
  tab = open_page()
  set_throw(tab, speed: 230, spin: 150, cottage: 90)
  wait(500ms)
  expect detail(tab).ends_with("Its first turns are at 13:38 and 10:22 on the sundial.")
  expect is_pink(color_in(tab, "#sky", 0.5, 0.23))
  tab.type("Cottage", "270")
  wait(500ms)
  expect not is_pink(color_in(tab, "#sky", 0.5, 0.23))
}

test "the view burns out when the planet hits the star, and is back for the next throw" {
  tab = open_page()
  set_throw(tab, speed: 0)
  tab.click("Throw")
  wait(3s)
  expect color_in(tab, "#sky", 0.2, 0.95).r > 180
  tab.click("Aim again")
  wait(500ms)
  expect color_in(tab, "#sky", 0.2, 0.95).r < 40
}

test "the sun's wake shows where it has been, and not where it's going" {
  tab = open_page()
  set_throw(tab, speed: 230, spin: 150, cottage: 90)
  tab.click("Throw")
  for has_doubled_back in [false, true] {
    for _ in 0..17 { tab.press_in("Time", "right") }
    wait(500ms)
    expect is_pink(color_in(tab, "#sky", 0.5, 0.23)) == has_doubled_back
  }
}

test "going back to a sunrise shows the day, and going back to a sunset shows the night" {
  tab = open_page()
  throw_and_skip(tab)
  for (entry, name) in [
    ("Sunset in the west Year 1, week 16", "The cottage by night"),
    ("Sunrise in the east Year 1, week 32", "The cottage by day"),
  ] {
    tab.click(entry)
    expect tab.name_of(css("#sky")) == name
  }
}

test "a sun that's locked on the horizon doesn't flicker between day and night" {
  tab = open_page()
  set_throw(tab, spin: 100, cottage: 270)
  tab.click("Throw")
  for _ in 0..8 {
    wait(250ms)
    expect tab.name_of(css("#sky")) == "The cottage by night"
  }
}

fn spyglass(tab: BrowserTab) -> Text {
  if tab.count(css("#spyglass")) == 0 { "none" } else { tab.name_of(css("#spyglass")) }
}

// What's down the middle of the spyglass: * is the sun, and o is the sun seen through the sea.
fn down_the_glass(tab: BrowserTab) -> Text {
  wait(500ms)
  colors =
    [0.1, 0.2, 0.3, 0.4, 0.6, 0.7, 0.8, 0.9].map(down => color_in(tab, "#spyglass", 0.5, down))
  colors
    .map(color => if color.g > 225 {
      "*"
    } else if color.g > 75 and color.r < 140 {
      "o"
    } else {
      "."
    })
    .join("")
}

test "the spyglass has the sun wholly above the sea at one turn, and wholly below at the other" {
  tab = open_verdict(mercury)
  for (turn, name, picture) in [
    ("east Year 1, week 24", "eastern horizon, where the sun is up", "***....."),
    ("west Year 1, week 29", "eastern horizon, where the sun is down", ".....ooo"),
    ("east Year 2, week 24", "western horizon, where the sun is down", ".....ooo"),
    ("west Year 2, week 29", "western horizon, where the sun is up", "***....."),
  ] {
    tab.click("The sun stops and turns {turn}")
    expect spyglass(tab) == "A spyglass on the {name}" and down_the_glass(tab) == picture
  }
}

test "there's a spyglass only within a week of a marked double, and never before the verdict" {
  tab = open_verdict(mercury)
  for entry in ["Noon begins Year 1, week 50", "The sun stops and turns east Year 3, week 24"] {
    tab.click(entry)
    expect spyglass(tab) == "none"
  }

  tab.click("Sunrise in the east (evidence) Year 1, week 22")
  for is_there in [true, false] {
    tab.press_in("Time", "left")
    expect (spyglass(tab) != "none") == is_there
  }

  tab.click("Show me")
  wait(1s)
  expect spyglass(tab).contains("eastern")

  tab.click("Watch your winning throw")
  for _ in 0..24 { tab.press_in("Time", "right") }
  expect shown_date(tab).starts_with("Year 1, week 2") and spyglass(tab) == "none"
}

test "the spyglass is round, names its horizon, and is clear of the cottage and the captions" {
  set_time_limit(120s)
  tab = open_verdict(mercury)
  for (width, height) in [
    (320, 600), (735, 600), (736, 600), (1088, 600), (1088, 1000), (1920, 1080),
  ] {
    tab.resize(width, height)
    for year in [1, 2] {
      tab.click("The sun stops and turns east Year {year}, week 24")
      wait(250ms)
      expect text_of(tab, ".spyglass p") == ["← Eastern horizon", "Western horizon →"][year - 1]
      (sky, glass) = (tab.bounding_box(css("#sky")), tab.bounding_box(css("#spyglass")))
      expect (glass.width - glass.height).abs() < 1.0
      expect sky.x < glass.x and glass.x + glass.width < sky.x + sky.width
      expect glass.y + glass.height < sky.y + sky.height - 30.0
      expect not tab.bounding_boxes(css("figcaption")).any(caption => caption.overlaps(glass))

      // The cottage's roof is 10.8 units to each side, and its chimney 12.5 above the horizon.
      (radius, unit) = (glass.width / 2.0, min(sky.height, 0.8 * sky.width) / 100.0)
      across = glass.x + radius - sky.x - sky.width / 2.0
      above = sky.y + 0.64 * sky.height - 12.5 * unit - glass.y - radius
      expect (across > 0.0) == (year == 1)
      expect max(across.abs() - 10.8 * unit, 0.0).hypot(above) > radius + 4.0

      label = tab.bounding_box(css(".spyglass p"))
      cottage = BoundingBox {
        x: sky.x + sky.width / 2.0 - 10.8 * unit,
        y: sky.y + 0.64 * sky.height - 12.5 * unit,
        width: 21.6 * unit,
        height: 18.5 * unit,
      }

      expect not label.overlaps(cottage) and label.y + label.height < sky.y + sky.height - 30.0
    }
  }
}

// The glass, its rim and its label keep to the half of the view that the sun's center isn't in. So
// to cover any of the sun, their inner edge would have to cross it.
fn expect_clear_of_sun(tab: BrowserTab) {
  (sky, glass) = (tab.bounding_box(css("#sky")), tab.bounding_box(css(".spyglass")))
  (left, top) = (glass.x - sky.x - 4.0, glass.y - sky.y - 4.0)
  (right, bottom) = (left + glass.width + 8.0, top + glass.height + 4.0)
  expect glass.width > 80.0 and not tab.overflows_horizontally(css(".spyglass"))
  expect 0.0 < left and right < sky.width and 0.0 < top and bottom < sky.height

  is_morning = text_of(tab, "#sundial") < "Sundial 12:00"
  expect if is_morning { left > sky.width / 2.0 } else { right < sky.width / 2.0 }
  for i in 0..=12 {
    down = top + (bottom - top) * F64(i) / 12.0
    expect not has_sun_at(
      tab,
      (if is_morning { left } else { right }) / sky.width,
      down / sky.height,
    )
  }
}

// The last two suns are huge, and pass overhead within a week of their third crossing.
test "the spyglass covers none of the sky's sun, at a turn or at any frame of a showing" {
  set_time_limit(4m)
  (code, (width, height), entry, sun) = each(
    (
      "encore.300.62.215.51",
      (1366, 768),
      "The sun stops and turns east Year 1, week 40",
      (0.16, 0.55),
    ),
    (mercury, (390, 800), "The sun stops and turns east Year 2, week 24", (0.85, 0.62)),
    ("double_sunrise.350.153.27.192", (320, 600), "Noon begins Year 2, week 3", (0.5, 0.3)),
    ("double_sunrise.350.153.27.192", (1088, 1000), "Noon begins Year 2, week 3", (0.5, 0.3)),
  )
  tab = open_verdict(code, width, height)
  tab.click(entry)
  wait(250ms)
  expect has_sun_at(tab, sun.0, sun.1)
  expect_clear_of_sun(tab)

  // Fast forward would jump straight over a near sun's crossing.
  if code.starts_with("encore") { tab.click("Fast forward") }
  tab.click("Show me")
  while tab.is_visible("Pause") {
    wait(250ms)
    if spyglass(tab) != "none" { expect_clear_of_sun(tab) }
  }

  wait(250ms)
  expect_clear_of_sun(tab)
}
