import test_tabs { css, wait }
import ./playing { detail, headline, open_page, set_throw, shown_date, text_of }

with test_tabs

test "the sliders set the throw, and say what it is" {
  tab = open_page()
  tab.type("Speed", "267")
  tab.type("Heading", "90")
  tab.type("Spin", "150")
  tab.type("Cottage", "100")
  expect tab.texts(css(".reading")) == ["26.7 km/s", "90°", "1.50 turns a year", "starts at 06:40"]
  tab.type("Heading", "270")
  expect tab.is_visible("1.50 a year, backspin")
}

test "a nudge wraps an angle round, but stops at the end of a speed or a spin" {
  tab = open_page()
  tab.type("Speed", "500")
  tab.type("Heading", "359")
  tab.type("Spin", "-400")
  tab.type("Cottage", "0")
  for button in ["Increase speed", "Increase heading", "Decrease spin", "Decrease cottage"] {
    tab.click(button)
  }

  expect tab.texts(css(".reading"))
    == ["50.0 km/s", "0°", "4.00 a year, backspin", "starts at 23:56"]
}

test "a lost planet is reported before any time has passed" {
  tab = open_page()
  set_throw(tab, speed: 450)
  expect headline(tab) == "This throw would escape"
  tab.click("Throw")
  expect headline(tab) == "The planet escaped"
  set_throw(tab, speed: 50)
  tab.click("Throw")
  expect headline(tab) == "The planet hit the star"
  wait(5s)
  expect detail(tab).starts_with("It earns nothing.")
}

// This planet's year takes 3 + 1.6 + 4 = 8.6 seconds, and its sun rises a quarter of the way in.
test "a thrown planet's time passes, until a change to the throw calls it back" {
  tab = open_page()
  set_throw(tab)
  tab.click("Throw")
  wait(2s)
  expect headline(tab) == "Off it goes"
  wait(1s)
  expect (headline(tab), detail(tab)) == ("Sunrise in the east", "Year 1, week 13")
  tab.click("Increase spin")
  wait(1s)
  expect headline(tab) == "Ready to throw" and shown_date(tab) == ""
}

test "the explanation opens and closes" {
  tab = open_page()
  tab.click("How it works")
  expect tab.is_visible("How can a sun rise twice?")
  tab.press("escape")
  expect not tab.is_visible("How can a sun rise twice?")
}

test "the explanation puts the pink on the fast part of the orbit, or on the slow part" {
  tab = open_page()
  tab.click("How it works")
  help = text_of(tab, "dialog")
  expect help.contains(
    "From one turn a year upward, the sun runs backward where the planet hurries"
  )
  expect help.contains(
    "Below that, the orbit sets the sun's usual direction, and it runs backward where the planet is slow."
  )
}

test "the explanation mentions the marks and the spyglass" {
  tab = open_page()
  tab.click("How it works")
  expect text_of(tab, "dialog").contains(each("marks the events that it rests on", "a spyglass"))
}

test "the page fits, and its sliders stay put while the report changes" {
  tab = open_page()
  for width in [360, 780, 1100] {
    tab.resize(width, 1600)
    set_throw(tab, speed: 500)
    slider = tab.bounding_box(css("#knob-speed"))
    for speed in ["300", "230"] {
      tab.type("Speed", speed)
      expect tab.bounding_box(css("#knob-speed")) == slider
    }

    expect not tab.overflows_horizontally(css("html"))
  }
}

test "nothing that a restless player does breaks the page" {
  set_time_limit(120s)
  open_page().run_random_steps(60)
}
