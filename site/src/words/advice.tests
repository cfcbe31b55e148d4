// Holds the advice after a miss against what a player would find by trying every place.
import ../rules/commissions { Commission }
import ../rules/observe { outcome_of }
import ../rules/record { Event }
import ../rules/throw { Degrees, Throw }
import ../rules/throws { events_of, mirrored_if }
import ./remarks { shortfall }

fn expect_sound_advice(throw: Throw) {
  var records = List<List<Event>>()
  for cottage in 0..360 {
    :seen(_, record) = outcome_of(Throw { ..throw, cottage }) else return
    records.push(record.events)
  }

  due = if records.any(events => Commission.double_sunrise.is_met(events)) {
    " Try moving the cottage."
  } else {
    " Moving the cottage won't be enough. Change the spin or the orbit."
  }

  events = records[throw.cottage]
  for commission in Commission.all {
    if commission.is_met(events) { continue }
    remark = shortfall(commission, events, throw)
    if remark.starts_with("The sun turned back") or remark.contains("sank back") {
      expect remark.ends_with(due)
    } else {
      expect not remark.lower_ascii().contains("moving the cottage")
    }
  }
}

test "the advice after any throw is what trying every place would show" (throw: Throw) {
  expect_sound_advice(throw)
}

// Most throws are lost, or have a sun that never turns back. Most of these are neither.
data NearMiss {
  speed: Int where 200 <= it <= 340,
  heading: Int where 45 <= it <= 135,
  spin: Int where 30 <= it <= 250,
  cottage: Degrees,
  is_mirrored: Bool,
}

test "the advice after a near miss is what trying every place would show" (miss: NearMiss) {
  NearMiss { speed, heading, spin, cottage, is_mirrored } = miss
  expect_sound_advice(mirrored_if(is_mirrored, Throw { speed, heading, spin, cottage }))
}

test "one place in 360 is enough, even if it's the last" {
  throw = Throw { speed: 340, heading: 265, spin: -58, cottage: 358 }
  expect_sound_advice(throw)
  expect shortfall(:double_sunrise, events_of(throw), throw).ends_with(" Try moving the cottage.")
}

test "a sun that's undone at most places, but always takes too long to come back, is a dead end" {
  throw = Throw { speed: 306, heading: 334, spin: -168, cottage: 359 }
  expect_sound_advice(throw)
  expect shortfall(:double_sunrise, events_of(throw), throw)
    .ends_with(" Change the spin or the orbit.")
}
