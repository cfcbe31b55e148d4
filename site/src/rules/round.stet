// The commission that's chosen, the throw that's set, and how far that throw has got. They're one
// value so that its claims hold whatever the page does with it.
import ./calendar { last_tick }
import ./commissions { Commission, first_commission }
import ./line { Line }
import ./orbit { fate_of }
import ./playback { Playback }
import ./throw { Throw, first_throw }

pub type Phase = aiming | watching(Playback) | losing(seconds: F64)

pub type Round {
  pub readonly commission: Commission,
  pub readonly throw: Throw,
  pub readonly phase: Phase,
}
  // A lost planet is never watched, so it has no verdict, and no other is ever shown being lost.
  claim if @phase is :watching(_) { fate_of(@throw) is :orbits(_) }
  claim if @phase is :losing(_) { fate_of(@throw) is :lost(_) }
  // Any change calls the planet back, and a watch starts with nothing seen. So time that was spent
  // on one commission or throw never counts toward another.
  claim every method {
    if @commission != old @commission or @throw != old @throw { @phase is :aiming }
  }
  claim every method {
    if old @phase is not :watching(_) and @phase is :watching(playback) { playback.seen == 0 }
  }

pub fn Round.new() -> Round {
  claim result.phase is :aiming

  Round { commission: first_commission, throw: first_throw, phase: :aiming }
}

pub fn Round.aim(edit self, throw: Throw) {
  claim @throw == throw and @commission == old @commission and @phase is :aiming

  @throw = throw
  @phase = :aiming
}

pub fn Round.choose(edit self, commission: Commission) {
  claim @commission == commission and @throw == old @throw
  claim if commission == old @commission { identical(self, old self) }

  if commission != @commission { @phase = :aiming }
  @commission = commission
}

pub fn Round.launch(edit self, clock: MonotonicTime) {
  // A planet that will escape or hit the star is lost from the moment that it's thrown.
  claim (@phase is :losing(_)) == (fate_of(@throw) is :lost(_))
  claim if fate_of(@throw) is :orbits(_) { @phase is :watching(playback) and playback.seen == 0 }

  // No line outlives its throw, and the opening line's second starts afresh.
  claim if @phase is :watching(playback) { playback.line == Line { event: none, since: clock } }

  @phase = if fate_of(@throw) is :lost(_) { :losing(0.0) } else { :watching(Playback(clock)) }
}

pub fn Round.prolong_loss(edit self, seconds: F64) {
  if @phase is :losing(so_far) { @phase = :losing(so_far + seconds) }
}

// Returns whether this change is the one that completes the three years.
pub fn Round.change_playback(edit self, change: fn(edit Playback)) -> Bool {
  claim result == (not (old self).is_complete() and @is_complete())

  :watching(playback) = @phase else return false
  var changed = playback
  was_complete = changed.is_complete()
  change(edit changed)
  @phase = :watching(changed)
  changed.is_complete() and not was_complete
}

spec fn Round.is_complete(self) -> Bool {
  @phase is :watching(playback) and playback.seen == last_tick
}
