// Scrolling the page changes nothing in the game, wherever the finger lands and whenever.
import random
import test_tabs { BrowserTab, css }
import ./gestures { along_spin, landmarks, spin_slider, swipe }
import ./playing {
  Stage, headline, marks, mercury_readings, open_phone, play_to, purse, readings, scrolled,
  shown_date, text_of,
}
import ./rules/link { Link }
import ./rules/throws { mercury, mercury_throw }
import ./rules/vector { Vector }

with test_tabs

fn code_for(stage: Stage) -> Text {
  Link { commission: :encore, throw: stage.throw(mercury_throw) }.code()
}

fn open_at(stage: Stage) -> BrowserTab {
  tab = open_phone(code_for(stage))
  play_to(tab, stage)

  // Going back to an event has scrolled down to the list, and left the pictures out of sight.
  if stage is :paused | :replaying { tab.scroll_by(css(".report"), 0.0, -scrolled(tab)) }
  tab
}

fn state(tab: BrowserTab) -> Text {
  time = if tab.is_visible("Pause") { "playing" } else { shown_date(tab) }
  "{readings(tab)} | {tab.address()} | {text_of(tab, ".next")} | {time} | {marks(tab).size} marks"
}

// The finger wobbles as it lands, goes up at a slant, and veers sideways. Then it does so downward.
fn expect_only_scrolling(tab: BrowserTab, target: Str, x: F64, y: F64, edit chance: random.Rng) {
  before = state(tab)
  for down in [-60.0, 60.0] {
    scrolled_before = scrolled(tab)
    tab.finger_down(css(target), x, y)
    tab.finger_move(css(target), x + 16.0 * chance.float() - 8.0, y + 4.0 * chance.float() - 2.0)
    expect state(tab) == before
    tab.finger_move(css(target), x + 40.0 * chance.float() - 20.0, y + down)
    expect (scrolled(tab) - scrolled_before) * down < 0.0
    tab.finger_move(css(target), x - 30.0, y)
    tab.finger_up()
    expect state(tab) == before
  }
}

test "a swipe from any control only scrolls" {
  set_time_limit(120s)
  stage = each(Stage.all)
  tab = open_at(stage)
  tab.scroll_by(css(".report"), 0.0, 600.0 - scrolled(tab))
  var chance = random.new(u64(Int(stage)))
  sliders = ["#knob-speed", "#knob-heading", "#knob-spin", "#knob-cottage"]
  for target in sliders[..] + ["#chart", ".next", "[aria-label='Increase spin']"] {
    box = tab.bounding_box(css(target))
    x = (0.15 + 0.8 * chance.float()) * box.width
    expect_only_scrolling(tab, target, x, box.height / 2.0, edit chance)
  }

  // These are the sliders' thumbs, which are 16 pixels wide.
  for i, fraction in [if stage == :lost { 1.0 } else { 0.534 }, 0.25, 0.6875, 0.0] {
    box = tab.bounding_box(css(sliders[i]))
    x = 8.0 + fraction * (box.width - 16.0)
    expect_only_scrolling(tab, sliders[i], x, box.height / 2.0, edit chance)
  }
}

test "a swipe from anywhere in space only scrolls, unless it's from the arrow in hand" {
  set_time_limit(120s)
  stage = each(Stage.all)
  tab = open_at(stage)
  (seen, box) = (landmarks(tab, code_for(stage)), tab.bounding_box(css("#orbit")))
  var chance = random.new(u64(Int(stage)))

  // These arrows point straight up, and a fingertip is 40 pixels wide.
  middle = (seen.planet + seen.arrow_head) / 2.0
  var places: List<Vector> = [middle - Vector(42.0, 0.0), seen.planet + Vector(0.0, 42.0)]
  if stage != :in_hand { places += [seen.planet, seen.arrow_head] }
  while places.size < 8 {
    place = Vector(40.0 + (box.width - 60.0) * chance.float(), box.height * chance.float())
    if (place.x - middle.x).abs() > 42.0 { places.push(place) }
  }

  for place in places {
    expect_only_scrolling(tab, "#orbit", place.x, place.y, edit chance)
  }
}

test "a finger within a fingertip of the arrow or the planet aims any way, and nothing scrolls" {
  set_time_limit(120s)
  code = each(mercury, "encore.300.200.150.0", "encore.0.0.150.0")
  (tab, canvas) = (open_phone(code), css("#orbit"))
  tab.scroll_by(canvas, 0.0, 100.0)
  (before, scrolled_before) = (state(tab), scrolled(tab))
  var chance = random.new(0)
  for pull in [Vector(0.0, -50.0), Vector(0.0, 50.0), Vector(-50.0, 0.0)] {
    for along in [0.0, 0.5, 1.0] {
      seen = landmarks(tab, code)
      at = seen.planet
        + (seen.arrow_head - seen.planet) * along
        + Vector.polar(30.0, 6.3 * chance.float())
      tab.finger_down(canvas, at.x, at.y)
      tab.finger_move(canvas, at.x + pull.x, at.y + pull.y)
      expect state(tab) != before and scrolled(tab) == scrolled_before
      tab.cancel_touch()
      expect state(tab) == before
    }
  }
}

test "a swipe up from empty space only scrolls, in hand, in flight and at the verdict" {
  tab = open_phone(mercury)
  for (step, report) in [
    ("", "Ready to throw"),
    ("Throw", "Off it goes"),
    ("Skip to the verdict", "Commission fulfilled"),
  ] {
    if step != "" { tab.tap(step) }
    before = scrolled(tab)
    swipe(tab, "#orbit", 60.0, tab.bounding_box(css("#orbit")).height - 60.0, -60.0)
    expect readings(tab).starts_with("26.7 km/s | 90°") and headline(tab) == report
    expect scrolled(tab) > before
  }
}

test "a swipe up from a slider scrolls, and the flight goes on to be paid" {
  tab = open_phone("encore.267.90.151.0")
  tab.tap("Decrease spin")
  tab.tap("Throw")
  swipe(tab, ".report", 20.0, 20.0, 120.0)
  (before, (x, y)) = (scrolled(tab), along_spin(tab, 0.3))
  always(
    () => readings(tab) == mercury_readings and tab.value("Spin") == "150",
    () => swipe(tab, spin_slider, x, y, -200.0),
  )
  expect scrolled(tab) > before and tab.is_visible("Pause")
  tab.tap("Skip to the verdict")
  expect purse(tab) == "50 of 200 crowns" and marks(tab).size == 6
  tab.reload()
  expect readings(tab) == mercury_readings
}

test "a finger that lands on a slider while the page is moving isn't a tap" {
  tab = open_phone(mercury)
  swipe(tab, "#sky", 100.0, 100.0, -500.0)
  tab.finger_down(css("#sky"), 100.0, 100.0)
  tab.finger_move(css("#sky"), 100.0, 50.0)
  (x, y) = along_spin(tab, 0.3)
  tab.finger_down(css(spin_slider), x, y, finger: 2)
  tab.finger_up(finger: 2)
  tab.finger_up()
  expect readings(tab) == mercury_readings
}
