// The record of what the cottage saw.
//
// Nobody writes a sunrise into it. They say that the sun moved on to the next part of the sky, and
// the record names what that looked like. The only way out of the night is a sunrise and the only
// way in is a sunset, so the two alternate whatever the physics says.
import ./calendar { Tick }

pub type Side = east | west

pub type Sight = sunrise(Side) | sunset(Side) | noon_begins | noon_ends | turn(toward: Side)

pub data Event { at: Tick, sight: Sight }

pub fn Event.is_sunrise(self) -> Bool { @sight is :sunrise(_) }
pub fn Event.is_sunset(self) -> Bool { @sight is :sunset(_) }
pub fn Event.is_crossing(self) -> Bool { @is_sunrise() or @is_sunset() }

// The code and its claims both use those three, so a slip in one would otherwise go unnoticed.
pub proof fn names_each_crossing(at: Tick, side: Side) {
  spec rise = Event { at, sight: :sunrise(side) }
  spec set = Event { at, sight: :sunset(side) }
  claim rise.is_crossing() and rise.is_sunrise() and not rise.is_sunset()
  claim set.is_crossing() and set.is_sunset() and not set.is_sunrise()
  claim every event: Event {
    if event.sight is :noon_begins | :noon_ends | :turn(_) {
      not event.is_crossing() and not event.is_sunrise() and not event.is_sunset()
    }
  }
}

// The four parts of the sun's circle round the cottage.
pub type Zone = below | eastern | overhead | western

pub table sun_step(from: Zone, toward: Side) -> (Zone, Sight) {
  :below    | :west => (:eastern, :sunrise(:east))
  :eastern  | :west => (:overhead, :noon_begins)
  :overhead | :west => (:western, :noon_ends)
  :western  | :west => (:below, :sunset(:west))
  :below    | :east => (:western, :sunrise(:west))
  :western  | :east => (:overhead, :noon_begins)
  :overhead | :east => (:eastern, :noon_ends)
  :eastern  | :east => (:below, :sunset(:east))
}

// Between any two sunrises there's a sunset, and between any two sunsets there's a sunrise.
pub spec fn alternates(events: [Event]) -> Bool {
  every later in 0..events.size {
    every earlier in 0..later {
      if events[earlier].is_crossing()
          and events[later].is_crossing()
          and is_quiet(events, earlier + 1, later) {
        events[earlier].is_sunrise() != events[later].is_sunrise()
      }
    }
  }
}

spec fn is_quiet(events: [Event], from: Int, to: Int) -> Bool {
  every i in 0..events.size {
    if from <= i < to { not events[i].is_crossing() }
  }
}

pub type Record {
  pub readonly events: List<Event>,
  pub readonly zone: Zone,
  pub readonly now: Tick,
}
  claim alternates(@events)
  claim every later in 0..@events.size {
    every earlier in 0..later { @events[earlier].at <= @events[later].at }
  }
  claim every event in @events { event.at <= @now }
  // The sun is down if the latest crossing was a sunset, and up if it was a sunrise.
  claim every i in 0..@events.size {
    if @events[i].is_crossing() and is_quiet(@events, i + 1, @events.size) {
      @events[i].is_sunset() == (@zone == :below)
    }
  }

pub fn Record.new(zone: Zone) -> Record { Record { events: [], zone, now: 0 } }

// Notes that the sun has moved on to the next zone.
pub fn Record.move_sun(edit self, at: Tick, toward: Side) {
  proved require at >= @now
  claim @events.size == old @events.size + 1 and @events[..old @events.size] == old @events
  claim @events[old @events.size].at == at and @now == at
  claim (@zone, @events[old @events.size].sight) == sun_step(old @zone, toward)
  claim @events[old @events.size].is_sunrise() == (old @zone == :below)
  claim @events[old @events.size].is_sunset() == (@zone == :below)

  (zone, sight) = sun_step(@zone, toward)
  @events.push(Event { at, sight })
  @zone = zone
  @now = at
}

// Notes that the sun has stopped, and set off the other way.
pub fn Record.turn_sun(edit self, at: Tick, toward: Side) {
  proved require at >= @now

  @events.push(Event { at, sight: :turn(toward) })
  @now = at
}
