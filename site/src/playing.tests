// Steps that the page's tests share.
import test_tabs { BrowserTab, TestColor, css, open_blank_tab, open_tab, wait }
import ./draw/camera { Camera, arrow_tip }
import ./rules/path { path_of }
import ./rules/throw { Throw, start }
import ./rules/throws { link_of }
import ./rules/vector { Vector }

pub fn open_page(address: Str = "/") -> BrowserTab {
  tab = open_tab(address)
  tab.set_frame_rate(4)
  tab
}

pub fn open_phone(code: Str) -> BrowserTab {
  tab = open_blank_tab()
  tab.add_touch_screen()
  tab.resize(390, 800)
  tab.visit("/?throw={code}")
  tab.set_frame_rate(4)
  tab
}

// How many pixels down the page is scrolled.
pub fn scrolled(tab: BrowserTab) -> F64 { -tab.bounding_box(css("html")).y }

// A negative `down` swipes up.
pub fn swipe(tab: BrowserTab, target: Str, x: F64, y: F64, down: F64) {
  tab.finger_down(css(target), x, y)
  tab.finger_move(css(target), x, y + down)
  tab.finger_up()
}

// Pixels in the view from space.
pub data Landmarks { star: Vector, planet: Vector, arrow_head: Vector }

// This waits for the camera to settle on the link's throw.
pub fn landmarks(tab: BrowserTab, code: Str) -> Landmarks {
  wait(2s)
  link = link_of(code)
  box = tab.bounding_box(css("#orbit"))
  lens = Camera.framing(link.throw, path_of(link.throw)).lens(Vector(box.width, box.height))
  Landmarks {
    star: lens.origin,
    planet: lens.to_screen(start),
    arrow_head: lens.to_screen(arrow_tip(link.throw)),
  }
}

pub fn set_throw(
  tab: BrowserTab,
  speed: Int = 300,
  heading: Int = 90,
  spin: Int = 200,
  cottage: Int = 0,
) {
  tab.type("Speed", "{speed}")
  tab.type("Heading", "{heading}")
  tab.type("Spin", "{spin}")
  tab.type("Cottage", "{cottage}")
}

pub fn text_of(tab: BrowserTab, selector: Str) -> Text { tab.texts(css(selector)).join(" | ") }

pub fn headline(tab: BrowserTab) -> Text { text_of(tab, ".report strong") }
pub fn detail(tab: BrowserTab) -> Text { text_of(tab, ".report p span") }
pub fn readings(tab: BrowserTab) -> Text { text_of(tab, ".reading") }
pub fn purse(tab: BrowserTab) -> Text { text_of(tab, ".purse") }
pub fn shown_date(tab: BrowserTab) -> Text { text_of(tab, "#date") }

// The pixel of the strips that stands for this time.
pub fn place_of(tab: BrowserTab, year: Int, week: F64) -> (F64, F64) {
  width = tab.bounding_box(css("#chart")).width
  (48.0 + (width - 54.0) * week / 52.0, 40.0 * F64(year) - 20.0)
}

pub fn point_to_week(tab: BrowserTab, year: Int, week: F64) {
  (x, y) = place_of(tab, year, week)
  tab.point_at(css("#chart"), x, y)
}

pub fn click_week(tab: BrowserTab, year: Int, week: F64) {
  point_to_week(tab, year, week)
  tab.pointer_down()
  tab.pointer_up()
}

// `across` and `down` are fractions of the canvas's size.
pub fn color_in(tab: BrowserTab, canvas: Str, across: F64, down: F64) -> TestColor {
  box = tab.bounding_box(css(canvas))
  tab.color_at(css(canvas), across * box.width, down * box.height)
}

// Pink marks a sun that's running backward.
pub fn is_pink(color: TestColor) -> Bool { color.r > 200 and color.g < 130 and 130 < color.b < 200 }

pub fn choose(tab: BrowserTab, title: Str) { tab.click(css("[role=tab]", showing: title)) }

pub fn throw_and_skip(tab: BrowserTab) {
  tab.click("Throw")
  tab.click("Skip to the verdict")
}

pub fn open_verdict(code: Str, width: Int = 1280, height: Int = 800) -> BrowserTab {
  tab = open_page("/?throw={code}")
  tab.resize(width, height)
  throw_and_skip(tab)
  tab
}

// The last two come after the verdict, by going back to an event in the list.
pub type Stage = in_hand | in_flight | at_verdict | lost | paused | replaying

// The throw to set for this stage, given one that stays in orbit.
pub fn Stage.throw(self, usual: Throw) -> Throw {
  if self == :lost { Throw { ..usual, speed: 500 } } else { usual }
}

// This starts with the stage's throw in hand. `row` is the event to go back to, counting from 0.
pub fn play_to(tab: BrowserTab, stage: Stage, row: Int = 0) {
  if stage != :in_hand { tab.tap("Throw") }
  if stage is :at_verdict | :paused | :replaying { tab.tap("Skip to the verdict") }
  if stage is :paused | :replaying { tab.tap(css(".diary li:nth-child({row + 1}) button")) }
  if stage == :replaying { tab.tap("Play") }
}

pub fn marks(tab: BrowserTab) -> List<Text> { tab.texts(css(".diary .evidence small")) }

// Whether this row is wholly inside the list, and clear of its faded edge.
pub fn is_in_list(tab: BrowserTab, row: Str) -> Bool {
  (list, box) = (tab.bounding_box(css(".diary")), tab.bounding_boxes(css(row))[0])
  box.y >= list.y + 7.0 and box.y + box.height <= list.y + list.height + 1.0
}
