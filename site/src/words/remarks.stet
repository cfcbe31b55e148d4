// Why a commission wasn't met, in words that help with the next throw. These never decide a
// verdict.
import ../rules/calendar { date, weeks }
import ../rules/commissions { Commission, lingering_percent }
import ../rules/cottage_search { place_for_double_sunrise }
import ../rules/findings { crossings, dawns_by_year, double_within, rises_twice, spans }
import ../rules/record { Event }
import ../rules/throw { Throw }

// The reason comes from the events alone. The throw that made them is only needed for advice.
pub fn shortfall(commission: Commission, events: [Event], throw: Throw) -> Text {
  if not events.any(event => event.is_sunrise()) { return "The cottage never saw a sunrise." }

  match commission {
    :double_sunrise => about_double_sunrise(events, throw)
    :two_dawns => about_dawns(events)
    :lingering_noon => about_longest_noon(events)
    :western_dawn => about_lapse(events, findings.first_eastern_dawn(events), "rose in the east")
    :shy_sun => about_lapse(events, findings.first_noon(events), "stood overhead")
    :endless_day => about_endless_day(events)
    :three_noons => about_noon_count(events)
    :encore => about_encore(events, throw)
  }
}

fn about_double_sunrise(events: [Event], throw: Throw) -> Text {
  seen = crossings(events)
  for i in 2..seen.size {
    if rises_twice(seen[i - 2], seen[i - 1], seen[i]) {
      gap = weeks(seen[i].at - seen[i - 2].at)
      return "The sun rose twice, but {gap} apart. The limit is {weeks(double_within)}."
    }
  }

  if not events.any(event => event.sight is :turn(_)) { return "The sun never turned back." }
  "{about_turning_back(seen)} {advice_for(throw)}"
}

// This is for a sun that turned back, but never rose twice running on one horizon.
fn about_turning_back(seen: [Event]) -> Text {
  for i in 1..seen.size {
    if findings.is_undone_sunrise(seen[i - 1], seen[i]) {
      sequel = if seen[i..].any(event => event.is_sunrise()) {
        "next rose on the other horizon"
      } else {
        "the three years ended before it rose again"
      }

      return "The sun rose in {date(seen[i - 1].at)} and sank back, but {sequel}."
    }
  }

  "The sun turned back, but never undid a sunrise."
}

fn advice_for(throw: Throw) -> Str {
  if place_for_double_sunrise(throw) is not none { return "Try moving the cottage." }
  "Moving the cottage won't be enough. Change the spin or the orbit."
}

fn about_dawns(events: [Event]) -> Text {
  counts = dawns_by_year(events)
  "The three years had {counts[0]}, {counts[1]} and {counts[2]} sunrises."
}

fn about_lapse(events: [Event], lapse: Event?, deed: Str) -> Text {
  if lapse is some(event) { "The sun {deed} in {date(event.at)}." } else { about_dawns(events) }
}

fn about_longest_noon(events: [Event]) -> Text {
  var shares = List<Int>()
  for day in spans(events, :day) {
    for noon in spans(events, :noon) {
      if day.holds(noon) { shares.push(100 * noon.length(events) / day.length(events)) }
    }
  }

  best = shares.max() else return "There was no noon between a sunrise and a sunset."
  "The best noon filled {best}% of its day. The order was for {lingering_percent}%."
}

fn about_endless_day(events: [Event]) -> Text {
  last = events.last_where(event => event.is_crossing()) else panic("there was a sunrise")
  if last.is_sunset() { return "The sun set in {date(last.at)}." }
  "The last sunrise came too late, in {date(last.at)}."
}

fn about_noon_count(events: [Event]) -> Text {
  most = findings.most_noons_in_a_day(events) else return "No day ran from a sunrise to a sunset."
  noons = most.with_noun("noon", "noons")
  if most == most_noons_in_any_daylight(events) { return "The best day had {noons}." }
  "The best whole day had {noons}. One that had more was cut short by the start or the end of the three years."
}

// Unlike the judge, this also counts the days and the noons that the watch cut short.
fn most_noons_in_any_daylight(events: [Event]) -> Int {
  var most = 0, noons = 0
  for event in events {
    match event.sight {
      :sunrise(_) | :sunset(_) => noons = 0
      :noon_begins => noons += 1
      :noon_ends => noons = max(noons, 1)
      :turn(_) => {}
    }

    most = max(most, noons)
  }

  most
}

fn about_encore(events: [Event], throw: Throw) -> Text {
  if not Commission.double_sunrise.is_met(events) { return about_double_sunrise(events, throw) }

  seen = crossings(events)
  for dusk in 3..seen.size - 2 {
    if findings.is_double_sunrise(seen, dusk - 3)
        and findings.sets_twice(seen[dusk], seen[dusk + 1], seen[dusk + 2]) {
      gap = weeks(seen[dusk + 2].at - seen[dusk].at)
      return "There was a double sunrise, but that day's two sunsets were {gap} apart. The limit is {weeks(double_within)}."
    }
  }

  "There was a double sunrise, but that day didn't end in a double sunset."
}
