// The state of the game, and all that a player can do to it.
import storage
import ./rules/calendar { Tick, last_tick }
import ./rules/commissions { Commission }
import ./rules/ledger { Ledger }
import ./rules/observe { outcome_of }
import ./rules/path { path_of }
import ./rules/planet { Planet }
import ./rules/playback { Playback }
import ./rules/pose { Pose }
import ./rules/record { Event }
import ./rules/throw { Throw, first_throw }
import ./rules/track { Sample, track_of }
import ./draw/frames { each_frame }

pub type Phase = aiming | watching(Playback) | losing(seconds: F64)

pub var commission = Commission.double_sunrise
pub var throw = first_throw
pub var phase = Phase.aiming
pub var is_fast = false

// Whether the throw that's being watched is the one that earned the fee.
pub var has_earned = false

live saved = storage.slot("ledger", Ledger())
pub live ledger = @saved.value

pub live outcome = outcome_of(@throw)
pub live path = path_of(@throw)
pub live planet: Planet? = if @outcome is :seen(planet, _) { planet } else { none }
pub live track: List<Sample> = if @planet is some(planet) { track_of(planet) } else { [] }
pub live events: List<Event> = if @outcome is :seen(_, record) { record.events } else { [] }

pub live is_aiming = @phase is :aiming
pub live playback: Playback? = if @phase is :watching(playback) { playback } else { none }
pub live now: Tick = @playback?.now else 0
pub live seen: Tick = @playback?.seen else 0
pub live is_playing = @playback?.is_playing else false
pub live events_seen = @events.filter(event => event.at <= @seen)

pub live pose = match (@phase, @planet) {
  (:watching(playback), some(planet)) => Pose.in_orbit(planet, playback.now)
  (:losing(seconds), _) => Pose.doomed(@throw, @path, seconds)
  else => Pose.in_hand(@throw)
}

// Any change calls the planet back, so what's shown always belongs to the throw that's set.
pub fn aim(changed: Throw) {
  @throw = changed
  @phase = :aiming
}

pub fn choose(chosen: Commission) {
  if chosen != @commission { @phase = :aiming }
  @commission = chosen
}

pub fn launch() {
  @has_earned = false
  @phase = if @outcome is :lost(_) { :losing(0.0) } else { :watching(Playback()) }
}

pub fn replay(earlier: Throw) {
  aim(earlier)
  launch()
}

pub fn pause_at(tick: Tick) { change_playback((edit it) => it.pause_at(tick)) }
pub fn toggle_playing() { change_playback((edit it) => it.toggle()) }
pub fn toggle_fast() { @is_fast = not @is_fast }

task pass_time {
  run while @phase is :losing(_) or @is_playing

  await each_frame(seconds => advance(seconds))
}

fn advance(seconds: F64) {
  if @phase is :losing(so_far) { @phase = :losing(so_far + seconds) }
  haste = if @is_fast { 4.0 } else { 1.0 }
  if @planet is some(planet) {
    change_playback((edit it) => it.advance(planet, haste * seconds))
  }
}

fn change_playback(change: fn(edit Playback)) {
  var changed = @playback else return
  was_complete = changed.is_complete()
  change(edit changed)
  @phase = :watching(changed)
  if changed.is_complete() and not was_complete { settle(@commission, @throw) }
}

fn settle(ordered: Commission, thrown: Throw) {
  @has_earned = @saved.change(it => {
    claim before Ledger.settle(_, commission, throw) { commission == ordered and throw == thrown }

    it.settle(ordered, thrown)
  })
}
