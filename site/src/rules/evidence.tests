// Holds the marks against a model that's written from README.md's table of them, with none of the
// findings.
import ./calendar { date, ticks_per_week }
import ./diary { Move, encore, noon, rise, set, wandering }
import ./observe { outcome_of }
import ./record { Zone }
import ./throw { Degrees, Throw }
import ./throws { events_of, link_of, mercury, mirrored_if, opening }

// Every run of this many crossings in a row.
fn runs(events: [Event], length: Int) -> List<List<Event>> {
  seen = events.filter(event => event.is_crossing())
  List.filled_by(max(seen.size - length + 1, 0), at => seen[at..at + length])
}

fn is_on_one_horizon(run: [Event]) -> Bool {
  in_the_east = run.count(event => event.sight is :sunrise(:east) | :sunset(:east))
  in_the_east == 0 or in_the_east == run.size
}

fn gap(run: [Event]) -> Int { run[run.size - 1].at - run[0].at }
fn is_in_time(run: [Event]) -> Bool { gap(run) <= 26 * ticks_per_week }
fn shown_gap(run: [Event]) -> Int { (gap(run) + 999) / 1000 }

fn earliest_best(candidates: [List<Event>], score: fn([Event]) -> Int) -> List<Event>? {
  candidates.first_where(one => candidates.all(other => score(other) <= score(one)))
}

fn risings(events: [Event], length: Int) -> List<List<Event>> {
  runs(events, length).filter(run => run[0].is_sunrise() and is_on_one_horizon(run))
}

fn model_double_sunrise(events: [Event]) -> List<Event> {
  doubles = risings(events, 3)
  doubles.first_where(run => is_in_time(run))
    else earliest_best(doubles, run => -shown_gap(run))
    else risings(events, 2).first()
    else events.filter(event => event.sight is :turn(_))
}

fn model_encore(events: [Event]) -> List<Event> {
  mornings = risings(events, 3).filter(run => is_in_time(run))
  days = runs(events, 6).filter(
    run => mornings.any(morning => run.starts_with(morning)) and is_on_one_horizon(run[3..])
  )
  days.first_where(day => is_in_time(day[3..]))
    else earliest_best(days, day => -shown_gap(day[3..]))
    else mornings.first()
    else model_double_sunrise(events)
}

// Each whole day's sunrise and sunset, with the beginnings and ends of its noons between them.
fn whole_days(events: [Event]) -> List<List<Event>> {
  var days = List<List<Event>>(), day = List<Event>()
  for event in events {
    if event.is_sunrise() { day.clear() }
    if event.sight is not :turn(_) { day.push(event) }
    if event.is_sunset() and day[0].is_sunrise() { days.push(day) }
  }

  days
}

fn share(noon: [Event]) -> Int { 100 * gap(noon[1..3]) / gap(noon) }

fn model_lingering_noon(events: [Event]) -> List<Event> {
  var noons = List<List<Event>>()
  for day in whole_days(events) {
    for i in 1..day.size - 1 by 2 { noons.push([day[0], day[i], day[i + 1], day[day.size - 1]]) }
  }

  noons.first_where(noon => share(noon) >= 40)
    else earliest_best(noons, noon => share(noon))
    else []
}

fn model(commission: Commission, events: [Event]) -> List<Event> {
  dawns = events.filter(event => event.is_sunrise())
  if dawns.is_empty() { return [] }

  (eastern, overhead) = (
    dawns.filter(dawn => dawn.sight == :sunrise(:east)),
    events.filter(event => event.sight is :noon_begins | :noon_ends),
  )
  days = whole_days(events)
  match commission {
    :double_sunrise => model_double_sunrise(events)
    :encore => model_encore(events)
    :lingering_noon => model_lingering_noon(events)
    :three_noons =>
      days.first_where(day => day.size >= 8) else earliest_best(days, day => day.size) else []
    :endless_day => runs(events, 1).last() else []
    :two_dawns => dawns
    :western_dawn => if eastern.is_empty() { dawns } else { [eastern[0]] }
    :shy_sun => if overhead.is_empty() { dawns } else { [overhead[0]] }
  }
}

fn expect_sound_evidence(events: [Event]) {
  for commission in Commission.all {
    marks = evidence(commission, events)
    expect marks == model(commission, events)
    expect marks == events.filter(event => marks.has(event))
    expect commission.is_met(marks) == commission.is_met(events)
  }
}

test "the marks are the model's, however the sun moves" (start: Zone, moves: List<Move>) {
  expect_sound_evidence(wandering(start, moves))
}

// Most of these have a sun that turns back.
data Stretched {
  speed: Int where 160 <= it <= 340,
  heading: Int where 45 <= it <= 135,
  spin: Int where 30 <= it <= 300,
  cottage: Degrees,
}

test "the marks are the model's, wherever a throw's cottage stands" (
  drawn: Stretched,
  is_mirrored: Bool,
) {
  Stretched { speed, heading, spin, cottage } = drawn
  for offset in 0..360 by 20 {
    throw = Throw { speed, heading, spin, cottage: (cottage + offset) % 360 }
    :seen(_, record) = outcome_of(mirrored_if(is_mirrored, throw)) else return
    expect_sound_evidence(record.events)
  }
}

fn day(dawn: F64, noons: [F64]) -> List<Event> {
  var events: List<Event> = [rise(dawn)]
  for i, length in noons {
    begins = dawn + 1.0 + 5.0 * F64(i)
    events += noon(begins, begins + length)
  }

  events + [set(dawn + 20.0)]
}

test "a win marks the earliest that meets the terms, and not the best" {
  expect evidence(:encore, encore(1.0, 27.0) + encore(40.0, 25.0) + encore(80.0, 3.0))
    == encore(40.0, 25.0)
  expect evidence(:lingering_noon, day(1.0, [7.0]) + day(30.0, [8.0]) + day(60.0, [15.0]))
    == day(30.0, [8.0])
  three = day(30.0, [1.0; 3])
  expect evidence(:three_noons, day(1.0, [1.0; 2]) + three + day(60.0, [1.0; 4])) == three
}

test "of figures that tie as they're shown, the earliest is marked, though a later one is better" {
  expect evidence(:encore, encore(1.0, 27.11) + encore(40.0, 27.09) + encore(80.0, 27.01))
    == encore(40.0, 27.09)
  expect evidence(:lingering_noon, day(1.0, [5.99]) + day(30.0, [6.01]) + day(60.0, [6.19]))
    == day(30.0, [6.01])
  slow: List<Event> = [rise(1.0), set(9.0, :east), rise(31.09), set(40.0, :east), rise(61.1)]
  expect evidence(:double_sunrise, slow) == slow[..3]
}

const cases = [
  (mercury, "1/22 1/27 1/31 2/22 2/27 2/31"),
  ("double_sunrise.250.121.127.254", "3/1 3/13 3/37"),
  ("double_sunrise.170.130.175.60", "2/13 2/16 2/39"),
  ("encore.214.121.165.145", "2/9 2/15 2/35 3/2 3/17 3/29"),
  ("encore.300.62.215.51", "1/37 1/43 1/51"),
  (opening, "1/40 1/47 2/40 2/47 3/40 3/47"),
  ("three_noons.300.62.215.97", "2/27 2/34 2/38 2/42 2/51 3/7"),
  ("lingering_noon.300.62.215.97", "2/27 2/42 2/51 3/7"),
  ("two_dawns.300.62.215.97", "1/32 2/27 3/22"),
  ("western_dawn.300.62.215.97", "1/32"),
  ("shy_sun.300.62.215.97", "1/7"),
  ("double_sunrise.300.62.164.97", "3/33 3/43"),
  ("double_sunrise.300.62.30.97", ""),
  ("double_sunrise.300.62.215.294", "3/39 3/41 3/52"),
]

test "these throws mark these years and weeks" {
  for (code, expected) in cases {
    link = link_of(code)
    dates = evidence(link.commission, events_of(link.throw)).map(mark => date(mark.at))
    expect dates.join(" ").replace("Year ", "").replace(", week ", "/") == expected
  }
}
