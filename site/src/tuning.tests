// How the address and the tab's storage share the job. reloading.tests has what a player sees.
import test_tabs { css, open_blank_tab }
import ./playing { open_page }
import ./rules/throws { mercury }

with test_tabs

const linked = "/?throw=encore.267.90.155.0"

test "a link leaves the address once it's out of date, and gives its own throw if opened again" {
  tab = open_page(linked)
  tab.click("Throw")
  expect tab.address() == linked
  tab.click("Decrease spin")
  expect tab.address() == "/"
  tab.visit(linked)
  expect tab.value("Spin") == "155"
}

test "the slider keeps its focus and its place as the link goes" {
  tab = open_page(linked)
  tab.resize(390, 700)
  tab.focus("Spin")
  slider = tab.bounding_box(css("#knob-spin"))
  tab.press("left")
  tab.press("left")
  expect (tab.address(), tab.value("Spin")) == ("/", "153")
  expect tab.is_focused("Spin") and tab.bounding_box(css("#knob-spin")) == slider
}

test "an unreadable link gets its notice until a throw is set in its place" {
  notice = "The throw in that link couldn't be read."
  tab = open_page("/?throw=encore.999.90")
  tab.reload()
  expect tab.is_visible(notice)
  tab.click("Decrease spin")
  tab.reload()
  expect tab.value("Spin") == "214" and not tab.is_visible(notice)
}

test "Back from a link returns to the throw that was being tuned" {
  tab = open_page()
  tab.click("Decrease spin")
  tab.visit(linked)
  tab.back()
  expect tab.value("Spin") == "214"
}

test "with no room in the tab's storage, the address keeps the throw" {
  tab = open_page()
  tab.click("Decrease spin")
  tab.set_storage_full(true)
  tab.click("Decrease spin")
  tab.reload()
  expect (tab.address(), tab.value("Spin")) == ("/?throw=double_sunrise.300.62.213.97", "213")
  tab.set_storage_full(false)
  tab.click("Decrease spin")
  tab.reload()
  expect (tab.address(), tab.value("Spin")) == ("/", "212")
}

test "what the tab kept is read as a link's code, and gives the opening throw if it's damaged" {
  (kept, spin) = each((mercury, "150"), ("encore.267.90.999.0", "215"), ("", "215"))
  tab = open_blank_tab()
  tab.store(:session, "tuning", kept)
  tab.visit("/")
  expect tab.value("Spin") == spin
}
