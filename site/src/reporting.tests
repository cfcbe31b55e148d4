// A throw brings the report's words into sight.
import test_tabs { BrowserTab, css, wait }
import ./playing { headline, landmarks, open_phone, scrolled, swipe }

with test_tabs

const mercury = "encore.267.90.150.0"

// The top of the headline and the bottom of the last sentence, in the window.
fn words(tab: BrowserTab) -> (F64, F64) {
  sentences = tab.bounding_box(css(".report p span"))
  (tab.bounding_box(css(".report strong")).y, sentences.y + sentences.height)
}

fn expect_report_and_space_in_sight(tab: BrowserTab, report: Str) {
  wait(500ms)
  expect headline(tab) == report
  expect words(tab).1 <= 800.0 and tab.bounding_box(css("#orbit")).y >= 0.0
}

test "on a phone, a fling at the star is reported in sight, once it's let go" {
  tab = open_phone(mercury)
  seen = landmarks(tab, mercury)
  tab.finger_down(css("#orbit"), seen.arrow_head.x, seen.arrow_head.y)
  tab.finger_move(css("#orbit"), seen.star.x, seen.star.y)
  wait(1s)
  expect scrolled(tab) == 0.0
  tab.finger_up()
  expect_report_and_space_in_sight(tab, "The planet hit the star")
}

test "so is a throw that stays in orbit, but its later lines and its verdict don't scroll" {
  set_time_limit(120s)
  tab = open_phone(mercury)
  if each(false, true) {
    tab.tap("Throw")
    tab.tap("Skip to the verdict")
    tab.scroll_by(css(".report"), 0.0, -2000.0)
    tab.tap("Watch your winning throw")
  } else {
    head = landmarks(tab, mercury).arrow_head
    swipe(tab, "#orbit", head.x, head.y, -10.0)
  }

  expect_report_and_space_in_sight(tab, "Off it goes")
  swipe(tab, "#orbit", 60.0, 60.0, 300.0)
  always(() => scrolled(tab) == 0.0, () => wait(40s))
  expect tab.is_visible("Aim again") and not tab.is_visible("Skip to the verdict")
}
