// A drag that's cut short, by Escape, a lost touch, leaving the window or a reload.
import test_tabs { css }
import ./gestures {
  along_spin, click_week, drag_round, drag_state, draggable, hold_round, open_paused,
  open_small_orbit, place_of, point_in_space, point_to_week, pull_arrow_to, small_orbit,
  spin_slider,
}
import ./playing {
  headline, marks, mercury_readings, open_page, open_verdict, readings, shown_date, starting_at,
  throw_and_skip, throw_plain_planet,
}
import ./rules/throws { mercury, opening }

with test_tabs

type Interruption = escape | lost_touch | window_left | reload

test "a drag that isn't finished leaves no trace, however it ends" {
  set_time_limit(120s)
  linked = "/?throw=encore.267.90.155.0"
  (tab, target) = (open_page(linked), css(each("#orbit", "#close-up", "#knob-spin")))
  before = readings(tab)
  tab.finger_down(target, 60.0, 20.0)
  tab.finger_move(target, 140.0, 60.0)
  expect readings(tab) != before
  match each(Interruption.all) {
    :escape => tab.press("escape")
    :lost_touch => tab.cancel_touch()
    :window_left => {
      tab.hide()
      tab.show()
    }
    :reload => {}
  }

  tab.reload()
  expect (readings(tab), tab.address()) == (before, linked)
  expect tab.stored_keys(:session).is_empty()
}

test "a drag is over once the window has been left" {
  set_time_limit(120s)
  (tab, target) = (open_paused(), css(each(draggable[..] + ["#knob-speed"])))
  untouched = drag_state(tab)
  tab.point_at(target, 60.0, 20.0)
  tab.pointer_down()
  tab.point_at(target, 90.0, 20.0)
  expect drag_state(tab) != untouched
  tab.hide()
  tab.show()
  left = drag_state(tab)
  tab.point_at(target, 140.0, 100.0)
  tab.pointer_up()
  expect drag_state(tab) == left
}

test "a click in space throws nothing, and nor does a drag that Escape ends" {
  tab = open_small_orbit()
  pull_arrow_to(tab, 1.0, 0.01)
  tab.pointer_up()
  expect (headline(tab), readings(tab)) == ("Ready to throw", small_orbit)
  pull_arrow_to(tab, 0.5, 0.5)
  tab.press("escape")
  point_in_space(tab, 0.4, 0.4)
  tab.pointer_up()
  expect (headline(tab), readings(tab)) == ("Ready to throw", small_orbit)
}

test "a second finger in space is ignored, and an interrupted touch is undone" {
  (tab, canvas) = (open_small_orbit(), css("#orbit"))
  tab.finger_down(canvas, 380.0, 170.0)
  tab.finger_move(canvas, 380.0, 60.0)
  aimed = readings(tab)
  tab.finger_down(canvas, 100.0, 100.0, finger: 2)
  tab.finger_move(canvas, 100.0, 200.0, finger: 2)
  tab.finger_up(finger: 2)
  expect aimed != small_orbit and (headline(tab), readings(tab)) == ("Ready to throw", aimed)
  tab.cancel_touch()
  expect readings(tab) == small_orbit
}

test "the verdict's advice can be followed in the close-up, and Escape takes that back" {
  tab = open_verdict(opening, 1366, 768)
  hold_round(tab, 0.23, [259, 240, 213])
  tab.press("escape")
  tab.pointer_up()
  expect (readings(tab), headline(tab)) == (starting_at("06:28"), "Ready to throw")

  throw_and_skip(tab)
  drag_round(tab, 0.23, [259, 240, 213])
  expect readings(tab) == starting_at("03:24")
  throw_and_skip(tab)
  expect headline(tab) == "Commission fulfilled"
  expect marks(tab) == ["Year 1, week 37", "Year 1, week 43", "Year 1, week 51"]
}

test "Escape or a reload in mid-drag puts a slider back, and its keys still work" {
  tab = open_page("/?throw={mercury}")
  (x, y) = along_spin(tab, 0.68)
  tab.point_at(css(spin_slider), x, y)
  tab.pointer_down()
  tab.point_at(css(spin_slider), x - 60.0, y)
  expect readings(tab) != mercury_readings
  if each(false, true) { tab.reload() } else { tab.press("escape") }
  tab.point_at(css(spin_slider), x - 90.0, y)
  tab.pointer_up()
  expect (readings(tab), tab.value("Spin")) == (mercury_readings, "150")
  tab.press_in("Spin", "right")
  expect tab.value("Spin") == "151"
}

test "leaving the window lets go of time, since the button may come up elsewhere" {
  tab = throw_plain_planet()
  point_to_week(tab, 1, 5.5)
  tab.pointer_down()
  tab.hide()
  tab.show()
  point_to_week(tab, 3, 20.5)
  expect shown_date(tab) == "Year 1, week 6"
}

test "Escape doesn't end a drag along the strips, or put time back" {
  tab = open_page("/?throw={mercury}")
  tab.click("Throw")
  point_to_week(tab, 1, 5.5)
  tab.pointer_down()
  point_to_week(tab, 2, 20.5)
  tab.press("escape")
  expect shown_date(tab) == "Year 2, week 21"
  point_to_week(tab, 3, 10.5)
  tab.pointer_up()
  expect shown_date(tab) == "Year 3, week 11"
}

test "a lost touch leaves time where it was dragged to, and frees the strips for another drag" {
  tab = throw_plain_planet()
  tab.finger_down(css("#chart"), place_of(tab, 1, 5.5).0, 20.0)
  tab.finger_move(css("#chart"), place_of(tab, 1, 15.5).0, 20.0)
  tab.cancel_touch()
  expect shown_date(tab) == "Year 1, week 16"
  click_week(tab, 2, 20.5)
  expect shown_date(tab) == "Year 2, week 21"
}

test "Escape takes back a change that's made by less than a click's slip" {
  tab = open_page()
  if each(false, true) {
    hold_round(tab, 0.23, [97, 99])
  } else {
    (x, y) = along_spin(tab, 0.3)
    tab.point_at(css(spin_slider), x, y)
    tab.pointer_down()
  }

  expect readings(tab) != starting_at("06:28")
  tab.press("escape")
  tab.pointer_up()
  expect readings(tab) == starting_at("06:28")
}
