// What goes for every drag, whichever picture or slider it's in.
import test_tabs { BrowserTab, css }
import ./playing { open_page, readings, shown_date, text_of }

with test_tabs

const draggable = ["#orbit", "#dial", "#chart"]

test "the sky is the only picture that's left out" {
  expect open_page().count(css("canvas")) == draggable.size + 1
}

fn open_paused() -> BrowserTab {
  tab = open_page()
  tab.click("Throw")
  tab.click("Pause")
  tab
}

// All that a drag can change.
fn state(tab: BrowserTab) -> Text { "{readings(tab)} | {shown_date(tab)}" }

test "a drag follows the finger that began it, and no other" {
  set_time_limit(120s)
  (tab, canvas) = (open_paused(), css(each(draggable)))
  tab.finger_down(canvas, 60.0, 20.0)
  tab.finger_move(canvas, 90.0, 20.0)
  held = state(tab)
  tab.finger_down(canvas, 100.0, 100.0, finger: 2)
  tab.finger_move(canvas, 140.0, 100.0, finger: 2)
  tab.finger_up(finger: 2)
  expect state(tab) == held
  tab.finger_move(canvas, 140.0, 20.0)
  expect state(tab) != held
}

test "a finger that lands on a slider during another's drag doesn't move it" {
  tab = open_paused()
  tab.finger_down(css("#dial"), 60.0, 20.0)
  tab.finger_move(css("#dial"), 90.0, 20.0)
  held = state(tab)
  tab.finger_down(css("#knob-speed"), 20.0, 10.0, finger: 2)
  tab.finger_move(css("#knob-speed"), 60.0, 10.0, finger: 2)
  tab.finger_up(finger: 2)
  expect state(tab) == held
}

test "a drag is over once the window has been left" {
  set_time_limit(120s)
  (tab, target) = (open_paused(), css(each(draggable[..] + ["#knob-speed"])))
  untouched = state(tab)
  tab.point_at(target, 60.0, 20.0)
  tab.pointer_down()
  tab.point_at(target, 90.0, 20.0)
  expect state(tab) != untouched
  tab.hide()
  tab.show()
  left = state(tab)
  tab.point_at(target, 140.0, 100.0)
  tab.pointer_up()
  expect state(tab) == left
}
