import test_tabs
import ../playing { choose, detail, open_page, readings, set_throw, throw_and_skip }
import ../rules/throws { mercury }

with test_tabs

test "a copied link opens the same throw for the same commission" {
  tab = open_page()
  choose(tab, "An encore at each end")
  set_throw(tab, speed: 267, spin: 150)
  tab.click("Copy a link to this throw")
  address = "/?throw={mercury}"
  expect tab.copied() is some(link) and link.starts_with("http") and link.ends_with(address)

  friend = open_page(address)
  expect readings(friend) == readings(tab)
  throw_and_skip(friend)
  expect detail(friend).ends_with("You earn 50 crowns.")
}

test "a broken link says so, and opens the usual throw" {
  tab = open_page("/?throw=encore.999.90")
  expect tab.is_visible("The throw in that link couldn't be read.")
  expect tab.value("Speed") == "300"
}
