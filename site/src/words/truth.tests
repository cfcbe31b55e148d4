// Holds the reason for every miss against the record. What's true of a record is worked out here
// from the meaning of the words, with none of the findings that the remarks use.
import ../rules/calendar { date, ticks_per_week, weeks, year_of }
import ../rules/commissions { Commission }
import ../rules/diary { Move, wandering }
import ../rules/evidence { evidence }
import ../rules/observe { outcome_of }
import ../rules/record { Event, Zone }
import ../rules/throw { Throw, first_throw }
import ./remarks { shortfall }

fn is_on_same_horizon(a: Event, b: Event) -> Bool {
  (a.sight is :sunrise(:east) | :sunset(:east)) == (b.sight is :sunrise(:east) | :sunset(:east))
}

fn truths_about_doubles(events: [Event]) -> List<Text> {
  var truths = List<Text>(), has_undone = false
  seen = events.filter(event => event.is_crossing())
  for i, dawn in seen {
    dusk = seen.get(i + 1) else break
    if not dawn.is_sunrise() or not is_on_same_horizon(dawn, dusk) { continue }
    sank = "The sun rose in {date(dawn.at)} and sank back, but"
    match seen.get(i + 2) {
      some(next) if is_on_same_horizon(dawn, next) => if next.at - dawn.at > 26 * ticks_per_week {
        truths.push(
          "The sun rose twice, but {weeks(next.at - dawn.at)} apart. The limit is 26.0 weeks."
        )
      }
      _ if has_undone => {}
      some(_) => truths.push("{sank} next rose on the other horizon.")
      none => truths.push("{sank} the three years ended before it rose again.")
    }

    has_undone = true
  }

  if not events.any(event => event.sight is :turn(_)) {
    truths.push("The sun never turned back.")
  } else if not has_undone {
    truths.push("The sun turned back, but never undid a sunrise.")
  }

  truths
}

// The ticks from the first of these crossings to the third, if all three are on one horizon.
fn time_to_repeat(seen: [Event]) -> Int? {
  [first, second, third, ..] = seen else return none
  if is_on_same_horizon(first, second) and is_on_same_horizon(first, third) {
    third.at - first.at
  } else {
    none
  }
}

fn truths_about_encores(events: [Event]) -> List<Text> {
  // The crossings that come after each double sunrise.
  var evenings = List<List<Event>>()
  seen = events.filter(event => event.is_crossing())
  for i, dawn in seen {
    if dawn.is_sunrise()
        and time_to_repeat(seen[i..]) is some(morning)
        and morning <= 26 * ticks_per_week {
      evenings.push(seen[i + 3..])
    }
  }

  gaps = evenings.filter_map(evening => time_to_repeat(evening))
  if gaps.is_empty() and evenings.first() is some(marked) {
    // Nothing can be said of how a day ended until it has had a sunset.
    if not marked.any(event => event.is_sunset()) {
      return ["There was a double sunrise, but the three years ended before that day did."]
    }

    return ["There was a double sunrise, but that day didn't end in a double sunset."]
  }

  gaps.map(
    gap => "There was a double sunrise, but that day's two sunsets were {weeks(gap)} apart. The limit is 26.0 weeks."
  )
}

// A reader of the timeline also counts the days, and the noons, that the watch cut short.
fn most_noons_shown(events: [Event]) -> Int {
  var days: List<List<Event>> = [[]]
  for event in events {
    if event.is_crossing() { days.push([]) }
    if event.sight is :noon_begins | :noon_ends { days[days.size - 1].push(event) }
  }

  noons = days.map(edges => if edges.first()?.sight == :noon_ends {
    edges.size / 2 + 1
  } else {
    edges.size.ceil_div(2)
  })

  noons.max() else 0
}

fn truths_about_noons(events: [Event]) -> List<Text> {
  var noon_counts = List<Int>(), shares = List<Int>()
  for i, dawn in events {
    if not dawn.is_sunrise() { continue }
    day = events[i..i + (events[i..].find_where(event => event.is_sunset()) else break) + 1]
    edges = day.filter(event => event.sight is :noon_begins | :noon_ends)
    noon_counts.push(edges.size / 2)
    for noon in edges.chunks(2) {
      shares.push(100 * (noon[1].at - noon[0].at) / (day[day.size - 1].at - dawn.at))
    }
  }

  [
    match noon_counts.max() {
      some(most) if most < most_noons_shown(events) => "The best whole day had {most.with_noun("noon", "noons")}. One that had more was cut short by the start or the end of the three years."
      some(most) => "The best day had {most.with_noun("noon", "noons")}."
      none => "No day ran from a sunrise to a sunset."
    },
    match shares.max() {
      some(best) => "The best noon filled {best}% of its day. The order was for 40%."
      none => "There was no noon between a sunrise and a sunset."
    },
  ]
}

fn truths_about(events: [Event]) -> List<Text> {
  dawns = events.filter(event => event.is_sunrise())
  counts = [1, 2, 3].map(year => dawns.count(dawn => year_of(dawn.at) == year))
  var truths =
    truths_about_doubles(events) + truths_about_encores(events) + truths_about_noons(events)
  truths.push("The three years had {counts[0]}, {counts[1]} and {counts[2]} sunrises.")
  match dawns.last() {
    some(last) => if year_of(last.at) > 1 {
      truths.push("The last sunrise came too late, in {date(last.at)}.")
    }
    none => truths.push("The cottage never saw a sunrise.")
  }

  for event in events {
    match event.sight {
      :sunrise(side) => truths.push("The sun rose in the {side.name} in {date(event.at)}.")
      :sunset(_) => truths.push("The sun set in {date(event.at)}.")
      :noon_begins | :noon_ends => truths.push("The sun stood overhead in {date(event.at)}.")
      :turn(_) => {}
    }
  }

  truths
}

// A reason without what it says of the rest of the record.
fn figures_in(reason: Str) -> Text {
  reason.cut_text(" and sank back").0.cut_text(" One that had more").0.replace("whole day", "day")
}

fn expect_true_reasons(events: [Event], throw: Throw) {
  truths = truths_about(events)
  for commission in Commission.all {
    if commission.is_met(events) { continue }
    reason = shortfall(commission, events, throw)
      .replace(" Try moving the cottage.", "")
      .replace(" Moving the cottage won't be enough. Change the spin or the orbit.", "")
    expect truths.has(reason)

    // Its dates and figures are true of the marks alone. What came after them isn't marked.
    marks = evidence(commission, events)
    if reason.bytes.any(byte => byte.is_digit()) {
      expect truths_about(marks).any(truth => figures_in(truth) == figures_in(reason))
    }
  }
}

test "no reason is untrue, however the sun moves" (start: Zone, moves: List<Move>) {
  expect_true_reasons(wandering(start, moves), first_throw)
}

test "no reason is untrue, wherever a throw's cottage stands" (throw: Throw) {
  for cottage in 0..360 by 30 {
    moved = Throw { ..throw, cottage }
    :seen(_, record) = outcome_of(moved) else return
    expect_true_reasons(record.events, moved)
  }
}
