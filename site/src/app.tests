import test_tabs { css, open_tab }

with test_tabs

test "the sliders set the throw, and say what it is" {
  tab = open_tab("/")
  tab.type("Speed", "267")
  tab.type("Heading", "90")
  tab.type("Spin", "150")
  tab.type("Cottage", "100")
  expect tab.texts(css(".reading")) == ["26.7 km/s", "90°", "1.50 turns a year", "starts at 06:40"]
  tab.type("Heading", "270")
  expect tab.is_visible("1.50 turns a year, backspin")
}

test "a nudge wraps an angle round, but stops at the end of a speed or a spin" {
  tab = open_tab("/")
  tab.type("Speed", "500")
  tab.type("Heading", "359")
  tab.type("Spin", "-400")
  tab.type("Cottage", "0")
  for button in ["Increase speed", "Increase heading", "Decrease spin", "Decrease cottage"] {
    tab.click(button)
  }

  expect tab.texts(css(".reading"))
    == ["50.0 km/s", "0°", "4.00 turns a year, backspin", "starts at 23:56"]
}
