// Helpers for finding a place in a picture or on a slider, and for pressing and dragging there.
import test_tabs { BrowserTab, css, wait }
import ./draw/camera { Camera, arrow_tip }
import ./playing { open_page, readings, set_throw, shown_date }
import ./rules/path { path_of }
import ./rules/throw { start }
import ./rules/throws { link_of }
import ./rules/vector { Vector }

// The pictures that can be dragged in.
pub const draggable = ["#orbit", "#close-up", "#chart"]

pub fn open_paused() -> BrowserTab {
  tab = open_page()
  tab.click("Throw")
  tab.click("Pause")
  tab
}

// All that a drag can change.
pub fn drag_state(tab: BrowserTab) -> Text { "{readings(tab)} | {shown_date(tab)}" }

// A negative `down` swipes up.
pub fn swipe(tab: BrowserTab, target: Str, x: F64, y: F64, down: F64) {
  tab.finger_down(css(target), x, y)
  tab.finger_move(css(target), x, y + down)
  tab.finger_up()
}

// Pixels in the view from space.
pub data Landmarks { star: Vector, planet: Vector, arrow_head: Vector }

// This waits for the camera to settle on the link's throw.
pub fn landmarks(tab: BrowserTab, code: Str) -> Landmarks {
  wait(2s)
  link = link_of(code)
  box = tab.bounding_box(css("#orbit"))
  lens = Camera.framing(link.throw, path_of(link.throw)).lens(Vector(box.width, box.height))
  Landmarks {
    star: lens.origin,
    planet: lens.to_screen(start),
    arrow_head: lens.to_screen(arrow_tip(link.throw)),
  }
}

// This orbit is small enough for the closest view, which is 1.4 high and centered on x = 0.25.
pub fn open_small_orbit() -> BrowserTab {
  tab = open_page()
  set_throw(tab, speed: 230, spin: 150)
  wait(2s)
  tab
}

// What the sliders read after `open_small_orbit`.
pub const small_orbit = "23.0 km/s | 90° | 1.50 turns a year | starts at 00:00"

// These three take a point in space, and are for the small orbit.
pub fn pixel_in_space(tab: BrowserTab, x: F64, y: F64) -> Vector {
  box = tab.bounding_box(css("#orbit"))
  Vector(box.width, box.height) / 2.0 + Vector(x - 0.25, -y) * ((box.height - 68.0) / 1.4)
}

pub fn point_in_space(tab: BrowserTab, x: F64, y: F64) {
  at = pixel_in_space(tab, x, y)
  tab.point_at(css("#orbit"), at.x, at.y)
}

pub fn pull_arrow_to(tab: BrowserTab, x: F64, y: F64) {
  point_in_space(tab, 1.0, 0.0)
  tab.pointer_down()
  point_in_space(tab, x, y)
}

// `place` is from the middle, in fractions of the width, with y pointing up.
pub fn pixel_in_close_up(place: Vector, width: F64) -> Vector {
  (Vector(0.5, 0.5) + place.flipped()) * width
}

// Goes round the close-up. `reach` is the distance from its middle, as a fraction of the width.
pub fn hold_round(tab: BrowserTab, reach: F64, degrees: [Int]) {
  width = tab.bounding_box(css("#close-up")).width
  for i, angle in degrees {
    at = pixel_in_close_up(Vector.polar(reach, F64(angle).to_radians()), width)
    tab.point_at(css("#close-up"), at.x, at.y)
    if i == 0 { tab.pointer_down() }
  }
}

pub fn drag_round(tab: BrowserTab, reach: F64, degrees: [Int]) {
  hold_round(tab, reach, degrees)
  tab.pointer_up()
}

pub const spin_slider = "#knob-spin"

// The point that's this fraction of the way along the Spin slider.
pub fn along_spin(tab: BrowserTab, fraction: F64) -> (F64, F64) {
  box = tab.bounding_box(css(spin_slider))
  (fraction * box.width, box.height / 2.0)
}

// The pixel of the strips that stands for this time.
pub fn place_of(tab: BrowserTab, year: Int, week: F64) -> (F64, F64) {
  width = tab.bounding_box(css("#chart")).width
  (48.0 + (width - 54.0) * week / 52.0, 40.0 * F64(year) - 20.0)
}

pub fn point_to_week(tab: BrowserTab, year: Int, week: F64) {
  (x, y) = place_of(tab, year, week)
  tab.point_at(css("#chart"), x, y)
}

pub fn click_week(tab: BrowserTab, year: Int, week: F64) {
  point_to_week(tab, year, week)
  tab.pointer_down()
  tab.pointer_up()
}
