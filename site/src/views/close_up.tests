import random
import test_tabs { BrowserTab, css, wait }
import ../gestures { drag_round, pixel_in_close_up, swipe }
import ../playing {
  Stage, color_in, headline, open_page, open_phone, open_verdict, play_to, readings, scrolled,
  set_throw, starting_at,
}
import ../rules/throw { first_throw }
import ../rules/throws { mercury, opening, watch }

with test_tabs

test "a twist adds as many turns as the hand made, up to the limit" {
  tab = open_page()
  set_throw(tab)
  drag_round(tab, 0.4, [90, 170, 190, 270])
  expect readings(tab) == "30.0 km/s | 90° | 2.50 turns a year | starts at 00:00"
  drag_round(tab, 0.4, [0, 120, 240, 0, 120, 240, 0, 270])
  expect tab.value("Spin") == "375" and headline(tab) == "Ready to throw"
}

test "pulling straight out from the middle twists nothing" {
  tab = open_page()
  set_throw(tab)
  middle = tab.bounding_box(css("#close-up")).width / 2.0
  tab.point_at(css("#close-up"), middle + 1.0, middle)
  tab.pointer_down()
  tab.point_at(css("#close-up"), middle - 50.0, middle)
  tab.pointer_up()
  expect tab.value("Spin") == "200"
}

// Each stop is a distance along one line through the middle, as a fraction of the width.
test "only going round the planet twists it, and no move toward or away from its middle" {
  set_time_limit(120s)
  tab = open_page()
  set_throw(tab)
  width = tab.bounding_box(css("#close-up")).width
  strokes: List<List<F64>> = [[0.0, 0.4], [-0.02, 0.4], [0.45, 0.0, 0.4], [-0.45, 0.0, 0.4]]
  for degrees in 0..360 by 45 {
    for stops in strokes {
      for i, reach in stops {
        at = (Vector(0.5, 0.5) + Vector.polar(reach, F64(degrees).to_radians())) * width
        tab.point_at(css("#close-up"), at.x, at.y)
        if i == 0 { tab.pointer_down() }
      }

      tab.pointer_up()
      expect tab.value("Spin") == "200"
    }
  }
}

test "dragging the cottage moves it, and leaves the spin alone" {
  tab = open_page()
  set_throw(tab)
  drag_round(tab, 0.23, [0, 45, 90])
  expect readings(tab) == "30.0 km/s | 90° | 2.00 turns a year | starts at 06:00"
}

test "the cottage is drawn where it's set, and the arrow winds from there the way it will turn" {
  tab = open_page()
  set_throw(tab, spin: 25, cottage: 90)
  wait(500ms)
  roof = color_in(tab, "#close-up", 0.5, 0.245)
  expect (roof.r, roof.g, roof.b) == (226, 96, 74)
  expect color_in(tab, "#close-up", 0.255, 0.255).a > 150
  expect color_in(tab, "#close-up", 0.745, 0.255).a < 50
}

// The cottage starts at 97°, and turns 774° a year. So it's at 259° in the end, and at 178° half
// way through year 2.
test "after a flight, a nudge to the cottage moves its start by just that much" {
  set_time_limit(120s)
  (weeks_back, shown) = each((0, 259), (78, 178))
  tab = open_verdict(opening, 1366, 768)
  for _ in 0..weeks_back { tab.press_in("Time", "left") }
  drag_round(tab, 0.23, [shown, shown - 8])
  expect readings(tab) == starting_at("05:56")
}

test "a cottage that's held by its edge doesn't jump to the pointer" {
  tab = open_page()
  tab.resize(1366, 768)
  drag_round(tab, 0.23, [117, 109])
  expect readings(tab) == starting_at("05:56")
}

// Sets up the opening throw afresh, and returns the angle at which the close-up shows its cottage.
fn show_cottage(tab: BrowserTab, stage: Stage, edit chance: random.Rng) -> F64 {
  set_throw(tab, speed: stage.throw(first_throw).speed, heading: 62, spin: 215, cottage: 97)
  (planet, events) = watch(first_throw)
  row = chance.below(events.size)
  play_to(tab, stage, row: row)
  match stage {
    :in_hand | :in_flight => 97.0
    :at_verdict => 259.0
    :lost => {
      wait(3s)
      97.0 + 2.15.to_degrees()
    }
    :paused | :replaying => planet.facing(events[row].at).to_degrees()
  }
}

// The cottage's middle is 0.228 of the width from the close-up's, and it reaches 0.12 from there.
test "the start moves by the angle dragged, whenever and wherever the cottage is held" {
  set_time_limit(120s)
  (stage, tab, dial) = (each(Stage.all), open_page(), css("#close-up"))
  tab.resize(390, 1700)
  width = tab.bounding_box(dial).width
  var chance = random.new(u64(Int(stage)))
  for degrees in [-2, 5, chance.below(360) - 180] {
    shown = show_cottage(tab, stage, edit chance).to_radians()
    held = Vector.polar(0.228, shown) + Vector.polar(0.12 * chance.float(), tau * chance.float())
    let_go = Vector.polar(held.length(), held.angle() + F64(degrees).to_radians())
    (from, to) = (pixel_in_close_up(held, width), pixel_in_close_up(let_go, width))
    tab.finger_down(dial, from.x, from.y)
    wait(500ms)
    tab.finger_move(dial, to.x, to.y)
    tab.finger_up()
    expect (tab.value("Cottage"), tab.value("Spin")) == ("{(97 + degrees).floor_mod(360)}", "215")
  }
}

test "a click on the cottage leaves the verdict alone" {
  tab = open_verdict(opening)
  drag_round(tab, 0.23, [259, 259])
  expect (readings(tab), headline(tab)) == (starting_at("06:28"), "Not the day that was ordered")
}

test "a swipe up the close-up twists the planet, and doesn't scroll" {
  tab = open_phone(mercury)
  tab.scroll_by(css("body"), 0.0, tab.bounding_box(css("#close-up")).y - 300.0)
  (before, width) = (scrolled(tab), tab.bounding_box(css("#close-up")).width)
  swipe(tab, "#close-up", 0.8 * width, 0.8 * width, -0.6 * width)
  expect scrolled(tab) == before
  expect readings(tab) == "26.7 km/s | 90° | 1.75 turns a year | starts at 00:00"
}
