// Holds the record against someone who stands at the cottage and looks. They find the sun from
// where the planet is and which way it faces, and use none of the zones that make the record.
import math { tau }
import random
import ./calendar { Tick, last_tick, ticks_per_week, ticks_per_year }
import ./orbit { Orbit, fate_of }
import ./record { Event, Side }
import ./throw { Throw }
import ./throws { events_of }
import ./vector { Vector }

// The record rounds the sun's place to a thousandth of a degree.
const blur = 0.001

// The direction of the sun, where x is toward the east and y is straight up.
fn look(orbit: Orbit, throw: Throw, tick: Tick) -> Vector {
  years = F64(tick) / F64(ticks_per_year)
  up = tau * (F64(throw.cottage) / 360.0 + years * F64(throw.spin) / 100.0)
  to_sun = (orbit.position_at(years) * -1.0).angle()
  Vector((to_sun - up).sin(), (to_sun - up).cos())
}

// Both are in degrees, and positive if it's day, or noon.
fn depth_of_day(sun: Vector) -> F64 { sun.y.atan2(sun.x.abs()).to_degrees() }
fn depth_of_noon(sun: Vector) -> F64 { depth_of_day(sun) - 75.0 }

fn horizon_of(sun: Vector) -> Side {
  if sun.x > 0.0 { :east } else { :west }
}

fn enters(before: F64, after: F64) -> Bool { before < blur and after > -blur and before < after }

fn expect_events_happened(orbit: Orbit, throw: Throw, events: [Event]) {
  for event in events {
    (before, after) = (look(orbit, throw, event.at - 1), look(orbit, throw, event.at))
    expect match event.sight {
      :sunrise(side) =>
        enters(depth_of_day(before), depth_of_day(after)) and side == horizon_of(after)
      :sunset(side) =>
        enters(depth_of_day(after), depth_of_day(before)) and side == horizon_of(after)
      :noon_begins => enters(depth_of_noon(before), depth_of_noon(after))
      :noon_ends => enters(depth_of_noon(after), depth_of_noon(before))
      :turn(_) => true
    }
  }
}

// What a reader of the record takes to be so. Each is none until the first look has settled it.
data Belief { is_day: Bool? = none, is_noon: Bool? = none, is_westward: Bool? = none }

fn Belief.read(edit self, event: Event) {
  match event.sight {
    :sunrise(_) => change(edit @is_day, true)
    :sunset(_) => change(edit @is_day, false)
    :noon_begins => change(edit @is_noon, true)
    :noon_ends => change(edit @is_noon, false)
    :turn(toward) => change(edit @is_westward, toward == :west)
  }
}

fn change(edit belief: Bool?, to: Bool) {
  expect belief != to
  belief = to
}

// A sight that's too close to call changes nothing.
fn confirm(edit belief: Bool?, sight: F64, margin: F64) {
  if sight.abs() < margin { return }
  expect belief != (sight < 0.0)
  belief = sight > 0.0
}

fn expect_nothing_missed(orbit: Orbit, throw: Throw, events: [Event]) {
  // The briefest days and noons are round the sun's turns, so each event gets a close look too.
  var ticks: List<Tick> =
    events.flat_map(event => [max(event.at - 3, 0), event.at, min(event.at + 2, last_tick)])
  for tick in 0..=last_tick by ticks_per_week / 4 { ticks.push(tick) }

  var belief = Belief {}, unread = 0
  for tick in ticks.sorted() {
    while events.get(unread) is some(event) and event.at <= tick {
      belief.read(event)
      unread += 1
    }

    sun = look(orbit, throw, tick)
    confirm(edit belief.is_day, depth_of_day(sun), blur)
    confirm(edit belief.is_noon, depth_of_noon(sun), blur)
    if tick < last_tick {
      next = look(orbit, throw, tick + 1)
      confirm(edit belief.is_westward, sun.x * next.y - sun.y * next.x, 1e-11)
    }
  }
}

fn expect_true_record(throw: Throw) {
  :orbits(orbit) = fate_of(throw) else return
  events = events_of(throw)
  expect_events_happened(orbit, throw, events)
  expect_nothing_missed(orbit, throw, events)
}

test "the record has what a lookout sees, and nothing else" (throw: Throw) {
  expect_true_record(throw)
}

// Generated throws favor small numbers, and most of those hit the star.
test "the record is true of throws from all over the range" (seed: u32) {
  var rng = random.new(seed)
  for _ in 0..10 {
    expect_true_record(Throw {
      speed: 128 + rng.below(252),
      heading: rng.below(360),
      spin: rng.below(801) - 400,
      cottage: rng.below(360),
    })
  }
}

test "the record is true of a sun that starts on a line, or barely moves, or races" {
  (speed, heading) = each((300, 90), (300, 270), (299, 90), (128, 90), (379, 270), (267, 90))
  for spin in [-400, -100, 0, 99, 100, 101, 150, 400] {
    for cottage in [0, 90, 165, 180, 195, 270] {
      expect_true_record(Throw { speed, heading, spin, cottage })
    }
  }
}
