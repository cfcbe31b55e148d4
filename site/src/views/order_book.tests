import test_tabs { BrowserTab, css, wait }
import ../playing {
  choose, detail, headline, open_page, readings, set_throw, text_of, throw_and_skip,
}

with test_tabs

fn purse(tab: BrowserTab) -> Text { text_of(tab, ".purse") }

fn aim_for_two_dawns() -> BrowserTab {
  tab = open_page()
  choose(tab, "Two dawns a year")
  set_throw(tab, spin: 300)
  tab
}

test "the first throw misses, and following its advice makes the sun rise twice" {
  tab = open_page()
  throw_and_skip(tab)
  expect detail(tab) == "The sun turned back, but never undid a sunrise. Try moving the cottage."
  expect purse(tab) == "0 of 200 crowns"
  tab.type("Cottage", "55")
  throw_and_skip(tab)
  expect detail(tab) == "“I got the pink on the second go!” You earn 20 crowns."
  expect purse(tab) == "20 of 200 crowns"
  expect text_of(tab, ".fee") == "Paid | 10 | 20 | 10 | 20 | 30 | 40 | 50"
  tab.click("Next commission")
  expect text_of(tab, ".terms") == "Each of the three years has exactly two sunrises."
}

test "watching to the end pays too, and the winning throw outlasts a reload" {
  tab = aim_for_two_dawns()
  tab.click("Fast forward")
  tab.click("Throw")
  wait(6s)
  expect purse(tab) == "0 of 200 crowns"
  wait(2s)
  expect purse(tab) == "10 of 200 crowns"

  tab.click("Play")
  expect text_of(tab, "#date") == "Year 1, week 1"
  tab.click("Skip to the verdict")
  expect detail(tab).ends_with("You earn 10 crowns.")

  tab.reload()
  choose(tab, "Two dawns a year")
  tab.click("Watch your winning throw")
  expect readings(tab) == "30.0 km/s | 90° | 3.00 turns a year | starts at 00:00"
  tab.click("Skip to the verdict")
  expect detail(tab).ends_with("You've already been paid for this one.")
  expect purse(tab) == "10 of 200 crowns"
}

test "a lost planet earns nothing, and has no verdict to skip to" {
  tab = aim_for_two_dawns()
  tab.type("Speed", "380")
  tab.click("Throw")
  wait(4s)
  expect text_of(tab, ".report button") == "Aim again" and tab.is_disabled("Play")
  expect purse(tab) == "0 of 200 crowns"
}

test "choosing another commission calls the planet back, but choosing the same one doesn't" {
  tab = aim_for_two_dawns()
  tab.double_click("Throw")
  choose(tab, "Two dawns a year")
  expect headline(tab) == "It's in orbit"
  choose(tab, "A shy sun")
  expect headline(tab) == "Ready to throw"
  throw_and_skip(tab)
  expect headline(tab) == "Not the day that was ordered" and purse(tab) == "0 of 200 crowns"
}

test "two tabs with winning throws in flight are paid once between them" {
  (first, second) = (aim_for_two_dawns(), aim_for_two_dawns())
  for button in ["Throw", "Skip to the verdict"] {
    first.click(button)
    second.click(button)
  }

  expect (purse(first), purse(second)) == ("10 of 200 crowns", "10 of 200 crowns")
  expect detail(second).ends_with("You've already been paid for this one.")
}
