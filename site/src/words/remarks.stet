// The words for each reason that rules/evidence.stet can give for a miss, and the advice that goes
// with some of them. These never decide a verdict.
import ../rules/calendar { date, weeks }
import ../rules/commissions { Commission }
import ../rules/cottage_search { place_for_double_sunrise }
import ../rules/evidence { miss_of }
import ../rules/findings { double_within, lingering_percent }
import ../rules/record { Event }
import ../rules/throw { Throw }

// The throw that made the events is only needed for advice.
pub fn shortfall(commission: Commission, events: [Event], throw: Throw) -> Text {
  match miss_of(commission, events).reason {
    :no_sunrise => "The cottage never saw a sunrise."
    :slow_sunrises(ticks) => "The sun rose twice, but {about_gap(ticks)}"
    :never_turned => "The sun never turned back."
    :sank_and_rose_elsewhere(dawn) => "The sun rose in {date(dawn)} and sank back, but next rose on the other horizon. {advice_for(throw)}"
    :sank_for_good(dawn) => "The sun rose in {date(dawn)} and sank back, but the three years ended before it rose again. {advice_for(throw)}"
    :never_undid => "The sun turned back, but never undid a sunrise. {advice_for(throw)}"
    :slow_sunsets(ticks) =>
      "There was a double sunrise, but that day's two sunsets were {about_gap(ticks)}"
    :day_never_ended => "There was a double sunrise, but the three years ended before that day did."
    :no_double_sunset => "There was a double sunrise, but that day didn't end in a double sunset."
    :yearly_counts(dawns) => "The three years had {dawns[0]}, {dawns[1]} and {dawns[2]} sunrises."
    :eastern_dawn(at) => "The sun rose in the east in {date(at)}."
    :stood_overhead(at) => "The sun stood overhead in {date(at)}."
    :short_noon(percent) =>
      "The best noon filled {percent}% of its day. The order was for {lingering_percent}%."
    :no_noon => "There was no noon between a sunrise and a sunset."
    :sun_set(at) => "The sun set in {date(at)}."
    :late_sunrise(at) => "The last sunrise came too late, in {date(at)}."
    :few_noons(noons) => "The best day had {noons.with_noun("noon", "noons")}."
    :better_day_cut_short(noons) => "The best whole day had {noons.with_noun("noon", "noons")}. One that had more was cut short by the start or the end of the three years."
    :no_day => "No day ran from a sunrise to a sunset."
  }
}

fn about_gap(ticks: Int) -> Text { "{weeks(ticks)} apart. The limit is {weeks(double_within)}." }

fn advice_for(throw: Throw) -> Str {
  if place_for_double_sunrise(throw) is not none { return "Try moving the cottage." }
  "Moving the cottage won't be enough. Change the spin or the orbit."
}
