// Which pointer a drag follows, whichever picture or slider it's in.
import test_tabs { css }
import ./gestures { drag_state, draggable, open_paused, place_of }
import ./playing { open_page, readings, shown_date, starting_at, throw_plain_planet }

with test_tabs

test "the sky is the only picture that's left out" {
  expect open_page().count(css("canvas")) == draggable.size + 1
}

test "a drag follows the finger that began it, and no other" {
  set_time_limit(120s)
  (tab, canvas) = (open_paused(), css(each(draggable)))
  tab.finger_down(canvas, 60.0, 20.0)
  tab.finger_move(canvas, 90.0, 20.0)
  held = drag_state(tab)
  tab.finger_down(canvas, 100.0, 100.0, finger: 2)
  tab.finger_move(canvas, 140.0, 100.0, finger: 2)
  tab.finger_up(finger: 2)
  expect drag_state(tab) == held
  tab.finger_move(canvas, 140.0, 20.0)
  expect drag_state(tab) != held
}

test "a finger that lands on a slider during another's drag doesn't move it" {
  tab = open_paused()
  tab.finger_down(css("#close-up"), 60.0, 20.0)
  tab.finger_move(css("#close-up"), 90.0, 20.0)
  held = drag_state(tab)
  tab.finger_down(css("#knob-speed"), 20.0, 10.0, finger: 2)
  tab.finger_move(css("#knob-speed"), 60.0, 10.0, finger: 2)
  tab.finger_up(finger: 2)
  expect drag_state(tab) == held
}

test "a second finger on the timeline doesn't move time, or end the first one's drag" {
  (tab, chart) = (throw_plain_planet(), css("#chart"))
  tab.finger_down(chart, place_of(tab, 1, 5.5).0, 20.0)
  tab.finger_move(chart, place_of(tab, 1, 15.5).0, 20.0)
  tab.finger_down(chart, place_of(tab, 3, 40.5).0, 100.0, finger: 2)
  tab.finger_up(finger: 2)
  expect shown_date(tab) == "Year 1, week 16"
  tab.finger_move(chart, place_of(tab, 1, 25.5).0, 20.0)
  expect shown_date(tab) == "Year 1, week 26"
}

test "one finger can drag time while another holds the planet" {
  tab = open_paused()
  tab.finger_down(css("#close-up"), 60.0, 20.0)
  tab.finger_down(css("#chart"), place_of(tab, 1, 5.5).0, 20.0, finger: 2)
  tab.finger_move(css("#chart"), place_of(tab, 1, 15.5).0, 20.0, finger: 2)
  expect drag_state(tab) == "{starting_at("06:28")} | Year 1, week 16"
  tab.finger_up(finger: 2)
  tab.finger_move(css("#close-up"), 140.0, 20.0)
  expect readings(tab) != starting_at("06:28")
}
