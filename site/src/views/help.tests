import test_tabs
import ../playing { open_page, text_of }

with test_tabs

test "the explanation opens and closes" {
  tab = open_page()
  tab.click("How it works")
  expect tab.is_visible("How can a sun rise twice?")
  tab.press("escape")
  expect not tab.is_visible("How can a sun rise twice?")
}

test "the explanation puts the pink on the fast part of the orbit, or on the slow part" {
  tab = open_page()
  tab.click("How it works")
  help = text_of(tab, "dialog")
  expect help.contains(
    "From one turn a year upward, the sun runs backward where the planet hurries"
  )
  expect help.contains(
    "Below that, the orbit sets the sun's usual direction, and it runs backward where the planet is slow."
  )
}

test "the explanation mentions the marks and the spyglass" {
  tab = open_page()
  tab.click("How it works")
  expect text_of(tab, "dialog").contains(each("marks the events that it rests on", "a spyglass"))
}
