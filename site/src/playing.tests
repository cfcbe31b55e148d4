// Helpers for opening the page, playing it and reading it back. gestures.tests has the drags.
import test_tabs { BrowserTab, TestColor, css, open_blank_tab, open_tab }
import ./rules/throw { Throw }

pub fn open_page(address: Str = "/") -> BrowserTab {
  tab = open_tab(address)
  tab.set_frame_rate(4)
  tab
}

pub fn open_phone(code: Str) -> BrowserTab {
  tab = open_blank_tab()
  tab.add_touch_screen()
  tab.resize(390, 800)
  tab.visit("/?throw={code}")
  tab.set_frame_rate(4)
  tab
}

// How many pixels down the page is scrolled.
pub fn scrolled(tab: BrowserTab) -> F64 { -tab.bounding_box(css("html")).y }

pub const mercury_readings = "26.7 km/s | 90° | 1.50 turns a year | starts at 00:00"

// The opening throw's readings, with the cottage moved to this time.
pub fn starting_at(time: Str) -> Text { "30.0 km/s | 62° | 2.15 turns a year | starts at {time}" }

pub fn set_throw(
  tab: BrowserTab,
  speed: Int = 300,
  heading: Int = 90,
  spin: Int = 200,
  cottage: Int = 0,
) {
  tab.type("Speed", "{speed}")
  tab.type("Heading", "{heading}")
  tab.type("Spin", "{spin}")
  tab.type("Cottage", "{cottage}")
}

pub fn text_of(tab: BrowserTab, selector: Str) -> Text { tab.texts(css(selector)).join(" | ") }

pub fn headline(tab: BrowserTab) -> Text { text_of(tab, ".report strong") }
pub fn detail(tab: BrowserTab) -> Text { text_of(tab, ".report p span") }
pub fn readings(tab: BrowserTab) -> Text { text_of(tab, ".reading") }
pub fn purse(tab: BrowserTab) -> Text { text_of(tab, ".purse") }
pub fn shown_date(tab: BrowserTab) -> Text { text_of(tab, "#date") }

// `across` and `down` are fractions of the canvas's size.
pub fn color_in(tab: BrowserTab, canvas: Str, across: F64, down: F64) -> TestColor {
  box = tab.bounding_box(css(canvas))
  tab.color_at(css(canvas), across * box.width, down * box.height)
}

// Pink marks a sun that's running backward.
pub fn is_pink(color: TestColor) -> Bool { color.r > 200 and color.g < 130 and 130 < color.b < 200 }

pub fn choose(tab: BrowserTab, title: Str) { tab.click(css("[role=tab]", showing: title)) }

pub fn throw_and_skip(tab: BrowserTab) {
  tab.click("Throw")
  tab.click("Skip to the verdict")
}

// This sun starts at 00:40 and goes round once a year, so it rises after 80 / 360 of 52 weeks.
pub fn throw_plain_planet() -> BrowserTab {
  tab = open_page()
  set_throw(tab, cottage: 10)
  tab.click("Throw")
  tab
}

pub fn open_verdict(code: Str, width: Int = 1280, height: Int = 800) -> BrowserTab {
  tab = open_page("/?throw={code}")
  tab.resize(width, height)
  throw_and_skip(tab)
  tab
}

// The last two come after the verdict, by going back to an event in the list.
pub type Stage = in_hand | in_flight | at_verdict | lost | paused | replaying

// The throw to set for this stage, given one that stays in orbit.
pub fn Stage.throw(self, usual: Throw) -> Throw {
  if self == :lost { Throw { ..usual, speed: 500 } } else { usual }
}

// This starts with the stage's throw in hand. `row` is the event to go back to, counting from 0.
pub fn play_to(tab: BrowserTab, stage: Stage, row: Int = 0) {
  if stage != :in_hand { tab.tap("Throw") }
  if stage is :at_verdict | :paused | :replaying { tab.tap("Skip to the verdict") }
  if stage is :paused | :replaying { tab.tap(css(".diary li:nth-child({row + 1}) button")) }
  if stage == :replaying { tab.tap("Play") }
}

pub fn marks(tab: BrowserTab) -> List<Text> { tab.texts(css(".diary .evidence small")) }

// Whether this row is wholly inside the list, and clear of its faded edge.
pub fn is_in_list(tab: BrowserTab, row: Str) -> Bool {
  (list, box) = (tab.bounding_box(css(".diary")), tab.bounding_boxes(css(row))[0])
  box.y >= list.y + 7.0 and box.y + box.height <= list.y + list.height + 1.0
}
