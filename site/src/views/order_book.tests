import test_tabs { BrowserTab, css, wait }
import ../gestures { click_week }
import ../playing {
  choose, detail, headline, marks, open_page, purse, readings, set_throw, shown_date, starting_at,
  text_of, throw_and_skip,
}

with test_tabs

fn aim_for_two_dawns() -> BrowserTab {
  tab = open_page()
  choose(tab, "Two dawns a year")
  set_throw(tab, spin: 300)
  tab
}

// This is the example in README.md.
test "the first throw misses, and following its advice makes the sun rise twice" {
  tab = open_page()
  throw_and_skip(tab)
  expect detail(tab) == "The sun turned back, but never undid a sunrise. Try moving the cottage."
  expect purse(tab) == "0 of 200 crowns"
  tab.type("Cottage", "55")
  expect readings(tab) == starting_at("03:40")
  throw_and_skip(tab)
  expect headline(tab) == "Commission fulfilled" and marks(tab).size == 3
  expect detail(tab) == "“I got the pink on the second go!” You earn 20 crowns."
  expect purse(tab) == "20 of 200 crowns"
  expect text_of(tab, ".fee") == "Paid | 10 | 20 | 10 | 20 | 30 | 40 | 50"
  tab.click("Next commission")
  expect text_of(tab, ".terms") == "Each of the three years has exactly two sunrises."
}

test "watching to the end pays too, and the winning throw outlasts a reload" {
  tab = aim_for_two_dawns()
  tab.click("Fast forward")
  tab.click("Throw")
  wait(6s)
  expect purse(tab) == "0 of 200 crowns"
  wait(2s)
  expect purse(tab) == "10 of 200 crowns"

  tab.click("Play")
  expect shown_date(tab) == "Year 1, week 1"
  expect detail(tab).ends_with("You earn 10 crowns.")
  wait(8s)
  expect shown_date(tab) == "Year 3, week 52" and purse(tab) == "10 of 200 crowns"
  expect detail(tab).ends_with("You earn 10 crowns.")

  tab.reload()
  choose(tab, "Two dawns a year")
  tab.click("Watch your winning throw")
  expect readings(tab) == "30.0 km/s | 90° | 3.00 turns a year | starts at 00:00"
  tab.click("Skip to the verdict")
  expect detail(tab).ends_with("You've already been paid for this one.")
  expect purse(tab) == "10 of 200 crowns"
}

test "a lost planet earns nothing, and has no verdict to skip to" {
  tab = aim_for_two_dawns()
  tab.type("Speed", "380")
  tab.click("Throw")
  wait(4s)
  expect text_of(tab, ".report button") == "Aim again" and tab.is_disabled("Play")
  expect purse(tab) == "0 of 200 crowns"
}

test "choosing another commission calls the planet back, but choosing the same one doesn't" {
  tab = aim_for_two_dawns()
  tab.double_click("Throw")
  choose(tab, "Two dawns a year")
  expect headline(tab) == "Off it goes"
  choose(tab, "A shy sun")
  expect headline(tab) == "Ready to throw"
  throw_and_skip(tab)
  expect headline(tab) == "Not the day that was ordered" and purse(tab) == "0 of 200 crowns"
}

fn throw_and_stop_in_last_week(tab: BrowserTab) {
  tab.click("Throw")
  click_week(tab, 3, 51.5)
  expect shown_date(tab) == "Year 3, week 52"
}

test "nothing is paid until the very end, which the timeline can reach too" {
  tab = aim_for_two_dawns()
  throw_and_stop_in_last_week(tab)
  wait(2s)
  expect purse(tab) == "0 of 200 crowns" and tab.is_visible("Skip to the verdict")
  tab.press_in("Time", "right")
  expect purse(tab) == "10 of 200 crowns" and detail(tab).ends_with("You earn 10 crowns.")
}

test "a change in the last week starts the watch again, and only what's then set is paid for" {
  tab = aim_for_two_dawns()
  throw_and_stop_in_last_week(tab)
  choose(tab, "Dawn in the west")
  tab.press_in("Time", "right")
  throw_and_stop_in_last_week(tab)
  tab.type("Spin", "0")
  tab.press_in("Time", "right")
  tab.click("Throw")
  expect shown_date(tab) == "Year 1, week 1" and purse(tab) == "0 of 200 crowns"
  tab.click("Skip to the verdict")
  expect text_of(tab, ".fee") == "20 | 10 | 20 | Paid | 20 | 30 | 40 | 50"

  tab.type("Spin", "300")
  tab.click("Watch your winning throw")
  expect tab.value("Spin") == "0"
}

test "two tabs with winning throws in flight are paid once between them" {
  (first, second) = (aim_for_two_dawns(), aim_for_two_dawns())
  for button in ["Throw", "Skip to the verdict"] {
    first.click(button)
    second.click(button)
  }

  expect (purse(first), purse(second)) == ("10 of 200 crowns", "10 of 200 crowns")
  expect detail(second).ends_with("You've already been paid for this one.")
}

// In the order of the book. The judge is proved against rules/terms.stet, which was written from
// these words, so a letter can't change unless that does.
const letters: List<Text> = [
  "The sun rises, sets and rises again on the same horizon, all within 26 weeks.",
  "Each of the three years has exactly two sunrises.",
  "One unbroken noon (11:00 to 13:00) fills at least 40% of a day, from sunrise to sunset.",
  "Every year has a sunrise, and every sunrise is in the west.",
  "Every year has a sunrise, but it's never noon (11:00 to 13:00).",
  "The sun rises in the first year, and then stays up to the end of the third.",
  "Noon (11:00 to 13:00) comes and goes at least three times between a sunrise and the next sunset.",
  "A day opens with a double sunrise and closes with a double sunset, each within 26 weeks.",
]

test "each letter gives its terms and pays its fee, until the purse is full" {
  set_time_limit(120s)
  tab = open_page()
  for i, (speed, heading, spin, cottage, fee, total) in [
    (300, 62, 215, 55, 20, 20),
    (300, 90, 300, 0, 10, 30),
    (267, 90, 150, 90, 20, 50),
    (300, 62, 0, 97, 10, 60),
    (250, 90, 100, 90, 20, 80),
    (300, 90, 110, 75, 30, 110),
    (230, 90, 150, 90, 40, 150),
    (267, 90, 150, 0, 50, 200),
  ] {
    if i > 0 {
      expect headline(tab) == "Commission fulfilled"
      tab.click("Next commission")
    }

    expect text_of(tab, ".terms") == letters[i]
    set_throw(tab, speed: speed, heading: heading, spin: spin, cottage: cottage)
    throw_and_skip(tab)
    expect detail(tab).ends_with("You earn {fee} crowns.") and purse(tab) == "{total} of 200 crowns"
  }

  expect headline(tab) == "That's every commission fulfilled!"
  expect text_of(tab, ".report button") == "Show me | Aim again"
}

fn shows_chosen_tab(tab: BrowserTab) -> Bool {
  wait(500ms)
  row = tab.bounding_box(css("[role=tablist]"))
  chosen = tab.bounding_box(css("[role=tab][aria-selected=true]"))

  // A row scrolls by whole pixels.
  row.x - 1.0 < chosen.x and chosen.x + chosen.width < row.x + row.width + 1.0
}

test "on a phone, moving on to the next commission brings its name into view" {
  tab = aim_for_two_dawns()
  tab.resize(360, 740)
  throw_and_skip(tab)
  tab.click("Next commission")
  expect shows_chosen_tab(tab)
}

test "the chosen commission's name is in view, whichever it is and however wide the window" {
  set_time_limit(120s)
  tab = open_page()
  for commission in Commission.all {
    tab.resize(320, 740)
    tab.visit("/?throw={commission.name}.300.90.200.0")
    tab.set_frame_rate(4)
    for width in [320, 1280, 780, 360] {
      tab.resize(width, 740)
      expect shows_chosen_tab(tab)
    }
  }
}
