// The cottage's calendar. A year is one orbit, however long that takes, and has 52 weeks. It has no
// fixed days, since a day is whatever the player makes of it.

pub const ticks_per_week = 10_000
pub const ticks_per_year = 52 * ticks_per_week
pub const years_watched = 3
pub const last_tick = years_watched * ticks_per_year

// The time since the throw. It's a whole number, so that judging never depends on rounding.
pub type Tick = Int where 0 <= it <= last_tick

// Years count from 1. The tick that completes a year belongs to it, so the last is in year 3.
pub fn year_of(tick: Tick) -> Int {
  claim 1 <= result <= years_watched
  claim tick == 0 or (result - 1) * ticks_per_year < tick <= result * ticks_per_year
  claim if tick == 0 { result == 1 }

  max(tick - 1, 0) / ticks_per_year + 1
}

pub fn in_years(tick: Tick) -> F64 { F64(tick) / F64(ticks_per_year) }

// A time outside the watch gives its nearer end.
pub fn nearest_tick(years: F64) -> Tick {
  (years * F64(ticks_per_year)).round().to_int_clamped(0, last_tick)
}

// These are kept within the watch.
pub fn week_before(tick: Tick) -> Tick { max(tick - ticks_per_week, 0) }
pub fn week_after(tick: Tick) -> Tick { min(tick + ticks_per_week, last_tick) }

pub fn date(tick: Tick) -> Text {
  week = max(tick - 1, 0) % ticks_per_year / ticks_per_week + 1
  "Year {year_of(tick)}, week {week}"
}

// This rounds up, so that a time that's just over a limit never reads as being within it.
pub fn tenths_of_weeks(ticks: Int) -> Int { ticks.ceil_div(ticks_per_week / 10) }

pub fn weeks(ticks: Int) -> Text {
  tenths = tenths_of_weeks(ticks)
  "{tenths / 10}.{tenths % 10} weeks"
}

expect date(0) == "Year 1, week 1"
expect date(ticks_per_year) == "Year 1, week 52"
expect date(ticks_per_year + 1) == "Year 2, week 1"
expect date(last_tick) == "Year 3, week 52"
expect weeks(130_000) == "13.0 weeks"
expect weeks(130_001) == "13.1 weeks"
