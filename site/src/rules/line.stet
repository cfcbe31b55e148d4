// The line that the report gives between a throw and its verdict. Nothing is queued behind it, so
// there's no backlog: when it's replaced, it's by whatever is the latest then.
import ./calendar { date, ticks_per_week }
import ./record { Event }

const reading_time = 1s

// The opening line has no event. `since` is when it appeared, by the player's clock.
pub data Line { event: Event?, since: MonotonicTime }

pub fn Line.has_been_read(self, clock: MonotonicTime) -> Bool { clock - @since >= reading_time }

// Near the star, the same thing can happen twice in a week. That doesn't earn a second reading.
pub fn Line.replaced_by(self, event: Event?, clock: MonotonicTime) -> Line {
  Line { event, since: if reads_alike(@event, event) { @since } else { clock } }
}

pub fn reads_alike(one: Event?, other: Event?) -> Bool {
  claim if one == other { result }
  claim if result { one?.sight == other?.sight }
  claim if result and (one, other) is (some(a), some(b)) { (a.at - b.at).abs() <= ticks_per_week }

  match (one, other) {
    (some(a), some(b)) => a.sight == b.sight and date(a.at) == date(b.at)
    else => one == other
  }
}
