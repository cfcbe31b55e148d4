// How far through its three years a planet has been watched. The record is complete from the moment
// of the throw, so neither the frame rate nor any skipping about can change it.
import ./calendar {
  Tick, in_years, last_tick, nearest_tick, ticks_per_week, week_after, week_before,
}
import ./line { Line, reads_alike }
import ./planet { Planet }
import ./record { Event }

pub type Playback {
  pub readonly now: Tick,
  pub readonly seen: Tick,
  pub readonly is_playing: Bool,
  // Where a showing of the evidence pauses. It's kept until the player next moves time.
  pub readonly showing_until: Tick? = none,
  // It's kept here so that it goes when its throw does.
  pub readonly line: Line,
}
  claim @now <= @seen
  claim if @is_playing { @now < last_tick }
  // A showing is only of what's been seen. It never runs past its end, and it pauses only there.
  claim if @showing_until is some(end) {
    @seen == last_tick and @now <= end and @is_playing == (@now < end)
  }
  // What's been seen ends at the furthest moment that has been played or skipped to.
  claim every method { @seen == max(old @seen, @now) }
  // While time plays, nothing takes a line away before it has had its second.
  claim every method {
    if @is_playing and not reads_alike(old @line.event, @line.event) {
      @line.since - old @line.since >= 1s
    }
  }

pub fn Playback.new(clock: MonotonicTime) -> Playback {
  Playback { now: 0, seen: 0, is_playing: true, line: Line { event: none, since: clock } }
}

pub fn Playback.is_complete(self) -> Bool { @seen == last_tick }

pub fn Playback.advance(edit self, planet: Planet, seconds: F64) {
  claim if not old @is_playing { identical(self, old self) }
  claim @showing_until == old @showing_until

  if @is_playing {
    @move_to(nearest_tick(in_years(@now) + seconds / seconds_a_year(planet, @now)))
  }
}

// Plays from a week before the first of these moments to a week after the last.
pub fn Playback.show(edit self, first: Tick, last: Tick) {
  require @is_complete() and first <= last
  claim @now == max(first - ticks_per_week, 0) and @is_playing
  claim @showing_until == min(last + ticks_per_week, last_tick)

  @now = week_before(first)
  @showing_until = week_after(last)
  @is_playing = true
}

pub fn Playback.pause_at(edit self, tick: Tick) {
  claim @now == tick and not @is_playing and @showing_until is none

  @showing_until = none
  @is_playing = false
  @move_to(tick)
}

// Playing from the very end starts over.
pub fn Playback.toggle(edit self) {
  claim @showing_until is none

  @showing_until = none
  if @now == last_tick { @now = 0 }
  @is_playing = not @is_playing
}

// Moving time by hand pauses it, so a line is only ever kept waiting by time that runs by itself.
pub fn Playback.update_line(edit self, events: [Event], clock: MonotonicTime) {
  spec must_wait = old @is_playing and clock - old @line.since < 1s
  claim if must_wait {
    @line == old @line
  } else {
    @line.event == events.last_where(event => event.at <= @now)
  }

  claim @line.since
    == if reads_alike(old @line.event, @line.event) { old @line.since } else { clock }

  // A line is never old news when it appears, and time never waits for one.
  claim if is_in_order(events) and @line != old @line {
    every event in events {
      if event.at <= @now { @line.event is some(given) and event.at <= given.at <= @now }
    }
  }

  claim identical(self, Playback { ..old self, line: @line })

  if @is_playing and not @line.has_been_read(clock) { return }
  @line = @line.replaced_by(events.last_where(event => event.at <= @now), clock)
}

spec fn is_in_order(events: [Event]) -> Bool {
  every later in 0..events.size {
    every earlier in 0..later { events[earlier].at <= events[later].at }
  }
}

fn Playback.move_to(edit self, tick: Tick) {
  proved require @is_playing or @showing_until is none

  end = @showing_until else last_tick
  @now = min(tick, end)
  @seen = max(@seen, @now)
  if @now == end { @is_playing = false }
}

// Time slows down near the star, where the strange things would otherwise be over in a blink.
fn seconds_a_year(planet: Planet, now: Tick) -> F64 {
  haste = planet.orbit.rate_at(in_years(now)).pow(1.5)
  3.0 + F64(planet.throw.spin.abs()) / 125.0 + min(4.0 * haste, 60.0)
}
