// "Show me", which plays a verdict's evidence again.
import test_tabs { BrowserTab, becomes_true, css, wait }
import ./playing {
  detail, headline, is_in_list, marks, open_page, open_verdict, purse, shown_date, text_of,
}
import ./rules/throws { mercury }

with test_tabs

fn wait_for_pause(tab: BrowserTab) { expect becomes_true(5m, () => tab.is_visible("Play")) }

test "a showing runs from a week before the marks to a week after, and never pays again" {
  (frame_rate, is_fast) = each((4, false), (4, true), (1, true))
  tab = open_verdict(mercury)
  tab.set_frame_rate(frame_rate)
  if is_fast { tab.click("Fast forward") }
  tab.click("Show me")
  expect shown_date(tab) == "Year 1, week 21"
  always(
    () => headline(tab) == "Commission fulfilled"
      and detail(tab).ends_with("You earn 50 crowns.")
      and purse(tab) == "50 of 200 crowns",
    () => wait_for_pause(tab),
  )
  expect shown_date(tab) == "Year 2, week 32"
}

test "a showing is kept within the three years" {
  (code, from, to, crowns) = each(
    ("double_sunrise.250.121.127.254", "Year 2, week 52", "Year 3, week 38", 0),
    ("endless_day.300.270.-110.270", "Year 1, week 1", "Year 1, week 2", 30),
    ("double_sunrise.300.62.215.294", "Year 3, week 38", "Year 3, week 52", 20),
    ("western_dawn.300.62.-80.97", "Year 1, week 20", "Year 3, week 37", 10),
  )
  tab = open_verdict(code)
  verdict = detail(tab)
  tab.click("Fast forward")
  tab.click("Show me")
  expect shown_date(tab) == from
  wait_for_pause(tab)
  expect shown_date(tab) == to and detail(tab) == verdict
  expect purse(tab) == "{crowns} of 200 crowns"
}

test "a showing starts over if it's asked for again, and ends if time is paused or moved" {
  set_time_limit(120s)
  tab = open_verdict("western_dawn.300.62.-80.97")
  expect marks(tab).size == 5
  tab.click("Fast forward")
  tab.click("Show me")
  match each("pause", "key", "event", "its end") {
    "pause" => tab.click("Pause")
    "key" => tab.press_in("Time", "right")
    "event" => tab.click(css(".diary li:first-child button"))
    else => wait_for_pause(tab)
  }

  tab.click("Play")
  wait_for_pause(tab)
  expect tab.attribute("Time", "aria-valuenow") == "156"

  for _ in 0..2 {
    tab.click("Show me")
    expect shown_date(tab) == "Year 1, week 20"
    wait(1s)
    expect shown_date(tab) != "Year 1, week 20"
  }

  tab.click("Increase spin")
  expect headline(tab) == "Ready to throw" and marks(tab).is_empty()
  expect not tab.is_visible("Show me")
}

test "there's nothing to show for a reason with no evidence, or for a lost planet" {
  expect text_of(open_verdict("double_sunrise.300.62.30.97"), ".report button") == "Aim again"
  tab = open_page("/?throw=encore.500.90.150.0")
  tab.click("Throw")
  wait(3s)
  expect text_of(tab, ".report button") == "Aim again" and marks(tab).is_empty()
}

test "the list keeps the current event in view, to the very last frame" {
  tab = open_verdict(mercury)
  tab.click("Fast forward")
  tab.scroll_by(css(".diary"), 0.0, 1000.0)
  tab.click("Show me")
  expect is_in_list(tab, ".diary li")
  while tab.is_visible("Pause") {
    wait(250ms)
    if tab.count(css(".diary [aria-current=true]")) == 1 {
      expect is_in_list(tab, ".diary [aria-current=true]")
    }
  }

  expect text_of(tab, ".diary [aria-current=true] small") == "Year 2, week 31"
}

test "on a phone the buttons fit, and the cottage comes into sight and stays there" {
  width = each(320, 390)
  tab = open_verdict(mercury, width, 600)
  (report, buttons) = (tab.bounding_box(css(".report")), tab.bounding_boxes(css(".report button")))
  expect text_of(tab, ".report button") == "Aim again | Show me | Next commission"
  for button in buttons {
    expect report.x < button.x and button.x + button.width < report.x + report.width
    expect buttons.count(other => other.overlaps(button)) == 1
  }

  expect not tab.overflows_horizontally(css(".next"))
    and not tab.overflows_horizontally(css("html"))

  tab.scroll_by(css(".report"), 0.0, report.y - 20.0)
  wait(1s)
  expect tab.bounding_box(css("#sky")).y < 0.0
  tab.click("Fast forward")
  tab.click("Show me")
  wait_for_pause(tab)
  sky = tab.bounding_box(css("#sky"))
  expect sky.y >= -1.0 and sky.y + sky.height <= 600.0
}

test "the sliders stay put when a win's three buttons go" {
  tab = open_verdict(mercury, each(320, 400, 736, 1088), 1600)
  slider = tab.bounding_box(css("#knob-cottage"))
  tab.type("Cottage", "1")
  expect tab.bounding_box(css("#knob-cottage")) == slider
}

test "a double click on the way to the verdict doesn't start a showing" {
  tab = open_page("/?throw=shy_sun.300.62.215.97")
  tab.resize(390, 1600)
  tab.click("Throw")
  tab.double_click("Skip to the verdict")
  expect shown_date(tab) == "Year 3, week 52" and tab.is_visible("Show me")
}
