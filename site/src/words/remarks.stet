// Why a commission wasn't met, in words that help with the next throw. These never decide a
// verdict.
import ../rules/calendar { date, weeks }
import ../rules/commissions { Commission }
import ../rules/cottage_search { place_for_double_sunrise }
import ../rules/evidence { Miss, miss_of, noon_percent }
import ../rules/findings { crossings, dawns_by_year, double_within, lingering_percent }
import ../rules/record { Event }
import ../rules/throw { Throw }

// Every date and figure comes from the marks. The throw that made them is only needed for advice.
pub fn shortfall(commission: Commission, events: [Event], throw: Throw) -> Text {
  Miss { reason, marks } = miss_of(commission, events)
  match reason {
    :no_sunrise => "The cottage never saw a sunrise."
    :slow_sunrises => "The sun rose twice, but {about_gap(marks)}"
    :never_turned => "The sun never turned back."
    :sank_back => "{about_sinking_back(marks[0], events)} {advice_for(throw)}"
    :never_undid => "The sun turned back, but never undid a sunrise. {advice_for(throw)}"
    :slow_sunsets =>
      "There was a double sunrise, but that day's two sunsets were {about_gap(marks[3..])}"
    :no_double_sunset => "There was a double sunrise, but {about_day_ending(marks[2], events)}."
    :yearly_counts => about_dawns(marks)
    :eastern_dawn => "The sun rose in the east in {date(marks[0].at)}."
    :stood_overhead => "The sun stood overhead in {date(marks[0].at)}."
    :short_noon => "The best noon filled {noon_percent(marks)}% of its day. The order was for {lingering_percent}%."
    :no_noon => "There was no noon between a sunrise and a sunset."
    :sun_set => "The sun set in {date(marks[0].at)}."
    :late_sunrise => "The last sunrise came too late, in {date(marks[0].at)}."
    :few_noons => about_noon_count(marks, events)
    :no_day => "No day ran from a sunrise to a sunset."
  }
}

fn about_gap(double: [Event]) -> Text {
  "{weeks(double[2].at - double[0].at)} apart. The limit is {weeks(double_within)}."
}

// This is for a sun that turned back, but never rose twice running on one horizon.
fn about_sinking_back(dawn: Event, events: [Event]) -> Text {
  sequel = if events.last_where(event => event.is_sunrise()) != dawn {
    "next rose on the other horizon"
  } else {
    "the three years ended before it rose again"
  }

  "The sun rose in {date(dawn.at)} and sank back, but {sequel}."
}

fn about_day_ending(dawn: Event, events: [Event]) -> Str {
  if crossings(events).last() == dawn { return "the three years ended before that day did" }
  "that day didn't end in a double sunset"
}

fn advice_for(throw: Throw) -> Str {
  if place_for_double_sunrise(throw) is not none { return "Try moving the cottage." }
  "Moving the cottage won't be enough. Change the spin or the orbit."
}

fn about_dawns(events: [Event]) -> Text {
  counts = dawns_by_year(events)
  "The three years had {counts[0]}, {counts[1]} and {counts[2]} sunrises."
}

fn about_noon_count(best_day: [Event], events: [Event]) -> Text {
  most = best_day.count(event => event.sight == :noon_begins)
  noons = most.with_noun("noon", "noons")
  if most == most_noons_in_any_daylight(events) { return "The best day had {noons}." }
  "The best whole day had {noons}. One that had more was cut short by the start or the end of the three years."
}

// Unlike the judge, this also counts the days and the noons that the watch cut short.
fn most_noons_in_any_daylight(events: [Event]) -> Int {
  var most = 0, noons = 0
  for event in events {
    match event.sight {
      :sunrise(_) | :sunset(_) => noons = 0
      :noon_begins => noons += 1
      :noon_ends => noons = max(noons, 1)
      :turn(_) => {}
    }

    most = max(most, noons)
  }

  most
}
