// What the report says between a throw and its verdict, and when.
import test_tabs { BrowserTab, css, role, wait }
import ../playing { detail, headline, open_page, set_throw, shown_date, text_of }
import ../rules/throws { mercury, opening }

with test_tabs

fn line(tab: BrowserTab) -> Text { "{headline(tab)}: {detail(tab)}" }

fn open_thrown(code: Str, frame_rate: Int = 4) -> BrowserTab {
  tab = open_page("/?throw={code}")
  tab.set_frame_rate(frame_rate)
  tab.click("Throw")
  tab
}

// This planet's year takes 3 + 1.6 + 4 = 8.6 seconds, and its sun rises a quarter of the way in.
test "a thrown planet's time passes, until a change to the throw calls it back" {
  tab = open_page()
  set_throw(tab)
  tab.click("Throw")
  wait(2s)
  expect headline(tab) == "Off it goes"
  wait(1s)
  expect (headline(tab), detail(tab)) == ("Sunrise in the east", "Year 1, week 13")
  tab.click("Increase spin")
  wait(1s)
  expect headline(tab) == "Ready to throw" and shown_date(tab) == ""
}

test "a throw with no events keeps its opening line until the verdict" {
  set_time_limit(120s)
  tab = open_thrown("shy_sun.300.90.100.0")
  while tab.is_visible("Skip to the verdict") {
    expect line(tab) == "Off it goes: Thrown at 30.0 km/s, heading 90°."
    wait(250ms)
  }

  expect detail(tab) == "The cottage never saw a sunrise."
}

test "a winning throw opens with its own speed and heading, and not with the last that was set" {
  tab = open_thrown(mercury)
  tab.click("Skip to the verdict")
  tab.type("Speed", "310")
  tab.click("Watch your winning throw")
  expect line(tab) == "Off it goes: Thrown at 26.7 km/s, heading 90°."
}

const busy_throw = "western_dawn.200.62.-400.97"
const busy_opening = "Off it goes: Thrown at 20.0 km/s, heading 62°."

fn listed(tab: BrowserTab) -> List<Text> { tab.texts(css(".diary li")) }

test "a line gets its second, and those that came meanwhile are dropped" {
  tab = open_thrown(opening, frame_rate: 20)
  always(
    () => line(tab) != "Noon ends: Year 1, week 10",
    () => {
      wait(500ms)
      expect line(tab) == "Off it goes: Thrown at 30.0 km/s, heading 62°."
      wait(1s)
      expect line(tab) == "Noon begins: Year 1, week 7"
      expect listed(tab).last() == "Noon ends Year 1, week 10"
      wait(1s)
      expect line(tab) == "Sunset in the west: Year 1, week 16"
    },
  )
}

test "the opening line gets its second too, on the screen and for a screen reader" {
  tab = open_thrown(busy_throw, frame_rate: 20)
  wait(500ms)
  expect listed(tab)[0] == "Sunset in the east Year 1, week 1"
  for expected in [
    busy_opening,
    "Sunrise in the west: Year 1, week 7",
    "Sunset in the east: Year 1, week 13",
  ] {
    expect line(tab) == expected
    expect tab.texts(role(:status)) == [expected.replace(": ", " ")]
    wait(1s)
  }
}

test "to the very end, a line lasts a second, and is the list's latest when it appears" {
  set_time_limit(4m)
  tab = open_page("/?throw={busy_throw}")
  if each(false, true) { tab.click("Fast forward") }
  tab.click("Throw")
  var shown = line(tab), age = 0ms
  loop {
    wait(250ms)
    age += 250ms
    if not tab.is_visible("Skip to the verdict") { break }
    current = line(tab)
    is_latest = text_of(tab, ".diary li:last-child") == current.replace(": ", " ")
    if current != shown {
      expect age >= 1s and is_latest
      (shown, age) = (current, 0ms)
    }

    expect is_latest or age <= 1s
  }

  expect headline(tab) == "Commission fulfilled" and shown_date(tab) == "Year 3, week 52"
  expect listed(tab).size == 60
}

test "pausing and moving time by hand don't wait" {
  tab = open_thrown(opening, frame_rate: 20)
  wait(1500ms)
  tab.click("Pause")
  expect line(tab) == "Noon ends: Year 1, week 10"
  tab.click("Noon begins Year 1, week 7")
  expect line(tab) == "Noon begins: Year 1, week 7"
  for _ in 0..7 { tab.press_in("Time", "left") }
  expect headline(tab) == "Off it goes" and tab.attribute("Time", "aria-valuenow") == "0"
  wait(2s)
  expect headline(tab) == "Off it goes"
}

// This noon ends less than half a second after it begins.
test "after a pause, a line keeps only what's left of its second" {
  (paused_for, expected) = each((0ms, "Noon begins"), (750ms, "Noon ends"))
  tab = open_thrown(opening, frame_rate: 20)
  wait(3s)
  tab.click("Noon begins Year 1, week 7")
  wait(paused_for)
  tab.click("Play")
  wait(750ms)
  expect headline(tab) == expected
}

test "the verdict doesn't wait, and no line that was waiting replaces it" {
  tab = open_thrown(mercury)
  wait(500ms)
  tab.click("Skip to the verdict")
  always(
    () => headline(tab) == "Commission fulfilled" and detail(tab).ends_with("You earn 50 crowns."),
    () => {
      wait(3s)
      tab.click("Show me")
      while tab.is_visible("Pause") { wait(1s) }
    },
  )
  tab.click("Watch your winning throw")
  expect line(tab) == "Off it goes: Thrown at 26.7 km/s, heading 90°."
}

test "calling the planet back doesn't wait, and no line outlives its throw" {
  tab = open_thrown(busy_throw)
  wait(500ms)
  tab.click("Aim again")
  always(() => headline(tab) == "Ready to throw", () => wait(2s))
  tab.click("Throw")
  wait(500ms)
  tab.click("Aim again")
  tab.click("Throw")
  always(() => line(tab) == busy_opening, () => wait(950ms))
  wait(300ms)
  expect line(tab) != busy_opening
}

test "a winning throw that's watched again in mid-flight gets a full second of its own" {
  tab = open_thrown(busy_throw)
  tab.click("Skip to the verdict")
  for _ in 0..3 {
    tab.click("Watch your winning throw")
    always(() => line(tab) == busy_opening, () => wait(950ms))
  }

  wait(300ms)
  expect line(tab) != busy_opening
}
