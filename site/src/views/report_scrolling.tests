// A throw brings the report's words into sight.
import test_tabs { BrowserTab, css, wait }
import ../gestures { landmarks, swipe }
import ../playing { headline, open_phone, open_verdict, scrolled, text_of }
import ../rules/throws { mercury }

with test_tabs

// The top of the headline and the bottom of the last sentence, in the window.
fn words(tab: BrowserTab) -> (F64, F64) {
  sentences = tab.bounding_box(css(".report p span"))
  (tab.bounding_box(css(".report strong")).y, sentences.y + sentences.height)
}

fn expect_report_and_space_in_sight(tab: BrowserTab, report: Str) {
  wait(500ms)
  expect headline(tab) == report
  expect words(tab).1 <= 800.0 and tab.bounding_box(css("#orbit")).y >= 0.0
}

test "on a phone, a fling at the star is reported in sight, once it's let go" {
  tab = open_phone(mercury)
  seen = landmarks(tab, mercury)
  tab.finger_down(css("#orbit"), seen.arrow_head.x, seen.arrow_head.y)
  tab.finger_move(css("#orbit"), seen.star.x, seen.star.y)
  wait(1s)
  expect scrolled(tab) == 0.0
  tab.finger_up()
  expect_report_and_space_in_sight(tab, "The planet hit the star")
}

test "on a phone, an orbit's opening line is brought into sight, but nothing later scrolls" {
  set_time_limit(120s)
  tab = open_phone(mercury)
  if each(false, true) {
    tab.tap("Throw")
    tab.tap("Skip to the verdict")
    tab.scroll_by(css(".report"), 0.0, -2000.0)
    tab.tap("Watch your winning throw")
  } else {
    head = landmarks(tab, mercury).arrow_head
    swipe(tab, "#orbit", head.x, head.y, -10.0)
  }

  expect_report_and_space_in_sight(tab, "Off it goes")
  swipe(tab, "#orbit", 60.0, 60.0, 300.0)
  always(() => scrolled(tab) == 0.0, () => wait(40s))
  expect tab.is_visible("Aim again") and not tab.is_visible("Skip to the verdict")
}

type Way = button | drag | winner | winner_in_flight

fn scroll_to(tab: BrowserTab, down: F64) { tab.scroll_by(css("body"), 0.0, down - scrolled(tab)) }

// Scrolls as near as it can to this place, and throws. Returns how far the throw moved the page.
fn throw_from(tab: BrowserTab, way: Way, down: F64) -> F64 {
  if way == :winner_in_flight { tab.click("Watch your winning throw") }
  if way == :drag {
    tab.point_at(css("#orbit"), 60.0, 60.0)
    tab.pointer_down()
    tab.point_at(css("#orbit"), 100.0, 100.0)
  } else {
    tab.focus(if way == :button { "Throw" } else { "Watch your winning throw" })
    scroll_to(tab, down)
  }

  before = scrolled(tab)
  if way == :drag { tab.pointer_up() } else { tab.press("enter") }
  wait(500ms)
  scrolled(tab) - before
}

test "however the planet is thrown, the page scrolls just enough to show the report's words" {
  set_time_limit(120s)
  (width, height) = each((390, 800), (320, 560), (800, 390), (1366, 768))
  tab = open_verdict(mercury, width, height)
  for way in Way.all {
    for down in [0.0, 500.0, 2000.0] {
      tab.type("Speed", "300")
      tab.type("Speed", if down == 0.0 { "500" } else { "267" })
      moved = throw_from(tab, way, down)
      (top, bottom) = words(tab)
      expect text_of(tab, ".next") != "Throw" and top >= 0.0 and bottom <= F64(height)
      if moved > 0.0 { expect bottom > F64(height) - 1.0 }
      if moved < 0.0 { expect top < 1.0 }
      if width == 1366 { expect moved == 0.0 }
    }
  }
}

test "a throw by keyboard doesn't move the page until a drag is over" {
  tab = open_phone(mercury)
  tab.focus("Throw")
  scroll_to(tab, 0.0)
  planet = landmarks(tab, mercury).planet
  tab.finger_down(css("#orbit"), planet.x, planet.y)
  tab.press("enter")
  wait(500ms)
  expect headline(tab) == "Off it goes" and scrolled(tab) == 0.0
  tab.finger_up()
  expect_report_and_space_in_sight(tab, "Off it goes")
}
