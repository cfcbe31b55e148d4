// The page as a whole. Each view and each subject has its own file of tests.
import test_tabs { css }
import ./playing { open_page, set_throw }

with test_tabs

test "the page fits, and its sliders stay put while the report changes" {
  tab = open_page()
  for width in [360, 780, 1100] {
    tab.resize(width, 1600)
    set_throw(tab, speed: 500)
    slider = tab.bounding_box(css("#knob-speed"))
    for speed in ["300", "230"] {
      tab.type("Speed", speed)
      expect tab.bounding_box(css("#knob-speed")) == slider
    }

    expect not tab.overflows_horizontally(css("html"))
  }
}

test "nothing that a restless player does breaks the page" {
  set_time_limit(120s)
  open_page().run_random_steps(60)
}
