// What the report says between a throw and its verdict, and when.
import test_tabs { BrowserTab, becomes_true, css, wait }
import ./playing { detail, headline, open_page, text_of }

with test_tabs

fn line(tab: BrowserTab) -> Text { "{headline(tab)}: {detail(tab)}" }

fn open_thrown(code: Str) -> BrowserTab {
  tab = open_page("/?throw={code}")
  tab.click("Throw")
  tab
}

test "a throw with no events keeps its opening line until the verdict" {
  tab = open_thrown("shy_sun.300.90.100.0")
  while tab.is_visible("Skip to the verdict") {
    expect line(tab) == "Off it goes: Thrown at 30.0 km/s, heading 90°."
    wait(250ms)
  }

  expect detail(tab) == "The cottage never saw a sunrise."
}

test "a lost planet is still reported at once, and is given its speed and heading too" {
  (code, report) = each(
    (
      "encore.451.90.150.0",
      "The planet escaped: It earns nothing. Throw it more gently, to keep it within the star's reach. Thrown at 45.1 km/s, heading 90°.",
    ),
    (
      "encore.5.0.150.0",
      "The planet hit the star: It earns nothing. Give it more sideways speed, so that it falls past the star. Thrown at 0.5 km/s, heading 0°.",
    ),
  )
  tab = open_thrown(code)
  expect line(tab) == report
  for width in [320, 400, 736, 1088] {
    tab.resize(width, 1600)
    slider = tab.bounding_box(css("#knob-speed"))
    tab.click("Aim again")
    expect tab.bounding_box(css("#knob-speed")) == slider
    tab.click("Throw")
  }
}

test "a winning throw opens with its own speed and heading, and not with the last that was set" {
  tab = open_thrown("encore.267.90.150.0")
  tab.click("Skip to the verdict")
  tab.type("Speed", "310")
  tab.click("Watch your winning throw")
  expect line(tab) == "Off it goes: Thrown at 26.7 km/s, heading 90°."
}
