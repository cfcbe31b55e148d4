// The events that a verdict rests on, which the page marks, and the reason for a miss. These never
// decide a verdict.
import ./calendar { Tick, tenths_of_weeks }
import ./commissions { Commission }
import ./findings { Noon, Span, crossings, is_double_sunrise, noons_in, spans }
import ./record { Event, Sight }
import ./terms

// A reason holds the dates and figures of its marks. words/remarks.stet puts it into words.
pub type Reason =
  | no_sunrise
  | slow_sunrises(ticks: Int)
  | never_turned
  | sank_and_rose_elsewhere(dawn: Tick)
  | sank_for_good(dawn: Tick)
  | never_undid
  | slow_sunsets(ticks: Int)
  | day_never_ended
  | no_double_sunset
  | yearly_counts(dawns: List<Int>)
  | eastern_dawn(Tick)
  | stood_overhead(Tick)
  | short_noon(percent: Int)
  | no_noon
  | sun_set(Tick)
  | late_sunrise(Tick)
  | few_noons(noons: Int)
  | better_day_cut_short(noons: Int)
  | no_day

// Why a commission wasn't met, and the events that the reason speaks of.
pub data Miss { reason: Reason, marks: List<Event> = [] }

pub fn evidence(commission: Commission, events: [Event]) -> List<Event> {
  // The marks are events of the record, and judged by themselves they get the same verdict.
  claim every mark in result { events.has(mark) }
  claim commission.is_met(result) == commission.is_met(events)

  if commission.is_met(events) {
    win_of(commission, events)
  } else {
    miss_of(commission, events).marks
  }
}

// The earliest events that meet the terms.
fn win_of(commission: Commission, events: [Event]) -> List<Event> {
  proved require commission.is_met(events)
  claim every mark in result { events.has(mark) }
  claim commission.is_met(result)

  match commission {
    :double_sunrise => {
      seen = crossings(events)
      dawn = findings.first_double_sunrise(seen) else panic("the terms were met")
      seen[dawn..dawn + 3]
    }
    :encore => {
      seen = crossings(events)
      dawn = findings.first_encore(seen) else panic("the terms were met")
      seen[dawn..dawn + 6]
    }
    :lingering_noon => {
      noon = findings.first_lingering_noon(events) else panic("the terms were met")
      noon.marks(events)
    }
    :three_noons => {
      day = findings.first_day_of_three_noons(events) else panic("the terms were met")
      day_marks(events, day, spans(events, :noon))
    }
    :endless_day => [last_crossing(events)]
    :two_dawns | :western_dawn | :shy_sun => sunrises(events)
  }
}

// This is only for a commission that the events don't meet.
pub fn miss_of(commission: Commission, events: [Event]) -> Miss {
  claim every mark in result.marks { events.has(mark) }
  claim if not commission.is_met(events) { not commission.is_met(result.marks) }

  if not events.any(event => event.is_sunrise()) { return Miss { reason: :no_sunrise } }

  match commission {
    :double_sunrise => missed_double_sunrise(events)
    :two_dawns => wrong_counts(events)
    :lingering_noon => best_noon(events)
    :western_dawn => {
      dawn = findings.first_eastern_dawn(events) else return wrong_counts(events)
      Miss { reason: :eastern_dawn(dawn.at), marks: [dawn] }
    }
    :shy_sun => {
      noon = findings.first_noon(events) else return wrong_counts(events)
      Miss { reason: :stood_overhead(noon.at), marks: [noon] }
    }
    :endless_day => {
      last = last_crossing(events)
      reason: Reason = if last.is_sunset() { :sun_set(last.at) } else { :late_sunrise(last.at) }
      Miss { reason, marks: [last] }
    }
    :three_noons => best_day(events)
    :encore => missed_encore(events)
  }
}

fn sunrises(events: [Event]) -> List<Event> { events.filter(event => event.is_sunrise()) }

fn last_crossing(events: [Event]) -> Event {
  crossings(events).last() else panic("there was a sunrise")
}

fn wrong_counts(events: [Event]) -> Miss {
  dawns = sunrises(events)
  Miss { reason: :yearly_counts(findings.dawns_by_year(dawns)), marks: dawns }
}

// The ticks from the first crossing of a double to its third.
fn time_taken(seen: [Event], double: Size) -> Int { seen[double + 2].at - seen[double].at }

// Of the doubles that begin at these places, the earliest of those that read as the quickest.
fn quickest(seen: [Event], begins_double: fn(Size) -> Bool) -> Size? {
  var doubles = List<Size>()
  for at in 0..seen.size - 2 {
    if begins_double(at) { doubles.push(at) }
  }

  doubles.min_by(at => tenths_of_weeks(time_taken(seen, at)))
}

fn missed_double_sunrise(events: [Event]) -> Miss {
  claim every mark in result.marks { events.has(mark) }
  claim if not terms.double_sunrise(events) { not terms.double_sunrise(result.marks) }
  claim not terms.encore(result.marks)

  seen = crossings(events)
  if quickest(seen, at => findings.rises_twice(seen[at], seen[at + 1], seen[at + 2]))
      is some(dawn) {
    return Miss { reason: :slow_sunrises(time_taken(seen, dawn)), marks: seen[dawn..dawn + 3] }
  }

  turns = events.filter(event => event.sight is :turn(_))
  if turns.is_empty() { return Miss { reason: :never_turned } }
  for i in 1..seen.size {
    (rise, set) = (seen[i - 1], seen[i])
    if not findings.is_undone_sunrise(rise, set) { continue }

    // The sun never rose twice running on one horizon, so a next sunrise is on the other.
    is_last = seen.last_where(event => event.is_sunrise()) == rise
    return Miss {
      reason: if is_last { :sank_for_good(rise.at) } else { :sank_and_rose_elsewhere(rise.at) },
      marks: [rise, set],
    }
  }

  Miss { reason: :never_undid, marks: turns }
}

fn missed_encore(events: [Event]) -> Miss {
  claim every mark in result.marks { events.has(mark) }
  claim if not terms.encore(events) { not terms.encore(result.marks) }

  seen = crossings(events)
  dawn = findings.first_double_sunrise(seen) else return missed_double_sunrise(events)
  slow = quickest(
    seen,
    at => at >= 3
      and is_double_sunrise(seen, at - 3)
      and findings.sets_twice(seen[at], seen[at + 1], seen[at + 2]),
  )
  dusk = slow else {
    reason: Reason = if seen.last() == seen[dawn + 2] {
      :day_never_ended
    } else {
      :no_double_sunset
    }

    return Miss { reason, marks: seen[dawn..dawn + 3] }
  }

  Miss { reason: :slow_sunsets(time_taken(seen, dusk)), marks: seen[dusk - 3..dusk + 3] }
}

fn noons_in_days(events: [Event]) -> List<Noon> {
  claim every noon in result {
    terms.is_day(events, noon.day.first, noon.day.last)
      and terms.is_noon(events, noon.span.first, noon.span.last)
      and noon.day.holds(noon.span)
  }

  var found = List<Noon>()
  noons = spans(events, :noon)
  for day in spans(events, :day) {
    for span in noons {
      if day.holds(span) { found.push(Noon { span, day }) }
    }
  }

  found
}

fn best_noon(events: [Event]) -> Miss {
  claim if not terms.lingering_noon(events) { not terms.lingering_noon(result.marks) }

  best = noons_in_days(events).max_by(noon => noon_percent(noon, events))
    else return Miss { reason: :no_noon }
  Miss { reason: :short_noon(noon_percent(best, events)), marks: best.marks(events) }
}

// How much of its day a noon fills. This rounds down, so a miss never reads as enough.
fn noon_percent(noon: Noon, events: [Event]) -> Int {
  100 * noon.span.length(events) / noon.day.length(events)
}

fn day_marks(events: [Event], day: Span, noons: [Span]) -> List<Event> {
  proved require terms.is_day(events, day.first, day.last)
  proved require every noon in noons { terms.is_noon(events, noon.first, noon.last) }
  claim every mark in result { events.has(mark) }
  claim terms.three_noons(result) == (noons_in(day, noons) >= 3)

  var marks: List<Event> = [events[day.first]]
  for at, noon in noons {
    invariant marks.size == 1 + 2 * noons_in(day, noons[..at])

    if day.holds(noon) { marks += [events[noon.first], events[noon.last]] }
  }

  marks.push(events[day.last])
  proof eight_marks_are_three_noons(marks)
  marks
}

// Between a sunrise and a sunset, the marks take turns to begin a noon and to end it.
proof fn eight_marks_are_three_noons(marks: [Event]) {
  require marks.size >= 2 and marks.size % 2 == 0
  require marks[0].is_sunrise() and marks[marks.size - 1].is_sunset()
  require every i in 1..marks.size - 1 {
    marks[i].sight == if i % 2 == 1 { Sight.noon_begins } else { Sight.noon_ends }
  }

  claim terms.three_noons(marks) == (marks.size >= 8)

  if marks.size >= 8 {
    prove terms.is_noon(marks, 1, 2) and terms.is_noon(marks, 3, 4) and terms.is_noon(marks, 5, 6)
  }
}

fn best_day(events: [Event]) -> Miss {
  claim if not terms.three_noons(events) { not terms.three_noons(result.marks) }

  noons = spans(events, :noon)
  best = spans(events, :day).max_by(day => noons_in(day, noons))
    else return Miss { reason: :no_day }
  most = noons_in(best, noons)
  prove if most >= 3 { findings.first_day_of_three_noons(events) is not none }
  is_best_of_all = most == most_noons_in_any_daylight(events)
  Miss {
    reason: if is_best_of_all { :few_noons(most) } else { :better_day_cut_short(most) },
    marks: day_marks(events, best, noons),
  }
}

// Unlike the judge, this also counts the days and the noons that the watch cut short.
fn most_noons_in_any_daylight(events: [Event]) -> Int {
  var most = 0, noons = 0
  for event in events {
    match event.sight {
      :sunrise(_) | :sunset(_) => noons = 0
      :noon_begins => noons += 1
      :noon_ends => noons = max(noons, 1)
      :turn(_) => {}
    }

    most = max(most, noons)
  }

  most
}
