// What the report says at a verdict, above all its reason for a miss.
import test_tabs { css }
import ../playing { detail, headline, marks, open_page, open_verdict, purse, throw_and_skip }
import ../rules/throws { opening }

with test_tabs

fn reason_for_miss(code: Str) -> Text {
  tab = open_page("/?throw={code}")
  throw_and_skip(tab)
  expect headline(tab) == "Not the day that was ordered"
  expect purse(tab) == "0 of 200 crowns"
  detail(tab)
}

test "a sunrise that was undone as the watch ran out is given its date" {
  expect reason_for_miss(each("double_sunrise.300.62.164.97", "encore.300.62.164.97"))
    == "The sun rose in Year 3, week 33 and sank back, but the three years ended before it rose again. Try moving the cottage."
}

test "the middle of a double sunset is an undone sunrise too" {
  expect reason_for_miss("double_sunrise.300.62.215.240")
    == "The sun rose in Year 1, week 44 and sank back, but next rose on the other horizon. Try moving the cottage."
}

test "a sun that rose twice too slowly gets no advice" {
  expect reason_for_miss("double_sunrise.300.62.90.97")
    == "The sun rose twice, but 62.9 weeks apart. The limit is 26.0 weeks."
}

test "where no place for the cottage would do, the advice is to change the throw" {
  advice = "Moving the cottage won't be enough. Change the spin or the orbit."
  expect reason_for_miss(each("double_sunrise.300.62.110.97", "encore.300.62.110.97"))
    == "The sun turned back, but never undid a sunrise. {advice}"
}

test "of the undone sunrises in a dead end, the first is given" {
  (code, week) = each(("double_sunrise.249.62.92.358", 26), ("double_sunrise.300.62.128.97", 40))
  expect reason_for_miss(code)
    == "The sun rose in Year 1, week {week} and sank back, but next rose on the other horizon. Moving the cottage won't be enough. Change the spin or the orbit."
}

test "the opening throw only needs its cottage moved" {
  expect reason_for_miss(opening)
    == "The sun turned back, but never undid a sunrise. Try moving the cottage."
}

// This sun rises in Year 2, week 11, has three noons and begins a fourth, and is still up at the
// end.
test "noons in a day that the watch cut short aren't denied" {
  expect reason_for_miss("three_noons.352.82.110.72")
    == "The best whole day had 0 noons. One that had more was cut short by the start or the end of the three years."
}

test "a sun that only touches the edge of noon as it turns can count as crossing it" {
  expect headline(open_verdict("three_noons.300.150.50.195")) == "Commission fulfilled"
}

// In Year 3 this sun sets in week 2, rises in week 17 and sets in week 29, all in the west.
test "an encore that set twice too slowly is told how slowly" {
  expect reason_for_miss("encore.214.121.165.145")
    == "There was a double sunrise, but that day's two sunsets were 26.9 weeks apart. The limit is 26.0 weeks."
}

test "an encore whose sun is still up in the end isn't told how that day ended" {
  (code, year, weeks) =
    each(("encore.270.90.125.315", 2, [14, 27, 39]), ("encore.300.62.215.294", 3, [39, 41, 52]))
  tab = open_verdict(code)
  expect detail(tab) == "There was a double sunrise, but the three years ended before that day did."
  expect marks(tab) == weeks.map(week => "Year {year}, week {week}")
}

// The last of these has a later double sunrise, which no sunset follows.
test "an encore whose marked day ended in one sunset is told so" {
  code = each("encore.300.62.215.51", "encore.350.96.195.129", "encore.233.52.201.119")
  expect reason_for_miss(code)
    == "There was a double sunrise, but that day didn't end in a double sunset."
}

test "the cottage's slider stays put when it clears the longest reason" {
  tab = open_page("/?throw=double_sunrise.300.62.135.0")
  for width in [320, 360, 400, 736, 780, 1088, 1100] {
    tab.resize(width, 1600)
    tab.type("Cottage", "0")
    throw_and_skip(tab)
    expect detail(tab).ends_with(
      "before it rose again. Moving the cottage won't be enough. Change the spin or the orbit."
    )
    slider = tab.bounding_box(css("#knob-cottage"))
    tab.type("Cottage", "1")
    expect tab.bounding_box(css("#knob-cottage")) == slider
  }
}

test "a reason gives the figures of its marks" {
  (code, reason, count) = each(
    (
      "double_sunrise.250.121.127.254",
      "The sun rose twice, but 36.5 weeks apart. The limit is 26.0 weeks.",
      3,
    ),
    ("three_noons.300.62.215.97", "The best day had 2 noons.", 6),
    (
      "lingering_noon.300.62.215.97",
      "The best noon filled 28% of its day. The order was for 40%.",
      4,
    ),
    ("three_noons.300.90.110.75", "No day ran from a sunrise to a sunset.", 0),
    ("lingering_noon.250.90.100.90", "There was no noon between a sunrise and a sunset.", 0),
    ("endless_day.300.90.110.30", "The last sunrise came too late, in Year 2, week 35.", 1),
  )
  tab = open_verdict(code)
  expect detail(tab) == reason and marks(tab).size == count
}
