// The state of the game, and all that a player can do to it.
import storage
import widgets/toasts
import ./rules/calendar { Tick }
import ./rules/commissions { Commission }
import ./rules/evidence { evidence }
import ./rules/ledger { Ledger, is_damaged }
import ./rules/observe { outcome_of }
import ./rules/path { path_of }
import ./rules/planet { Planet }
import ./rules/playback { Playback }
import ./rules/pose { Pose }
import ./rules/record { Event }
import ./rules/round { Round }
import ./rules/throw { Throw }
import ./rules/track { Sample, track_of }
import ./draw/frames { each_frame }

var round = Round()
pub live commission = @round.commission
pub live throw = @round.throw
pub live phase = @round.phase

pub var is_fast = false

// Whether the throw that's being watched is the one that earned the fee.
pub var has_earned = false

// A throw can follow another with no aiming in between, so this is how to notice each one.
pub var throws_made = 0

const ledger_key = "ledger"

live saved =
  storage.slot(ledger_key, Ledger(), from_text: Ledger.read, on.outside_change: report_damage())

pub live ledger = @saved.value

pub live outcome = outcome_of(@throw)
pub live path = path_of(@throw)
pub live planet: Planet? = if @outcome is :seen(planet, _) { planet } else { none }
pub live track: List<Sample> = if @planet is some(planet) { track_of(planet) } else { [] }
pub live events: List<Event> = if @outcome is :seen(_, record) { record.events } else { [] }

pub live is_aiming = @phase is :aiming
pub live playback: Playback? = if @phase is :watching(playback) { playback } else { none }
pub live now: Tick = @playback?.now else 0
pub live seen: Tick = @playback?.seen else 0
pub live is_playing = @playback?.is_playing else false
pub live is_showing = @playback?.showing_until is not none
pub live events_seen = @events.filter(event => event.at <= @seen)

// What's been seen is never unseen, so the verdict stays wherever time is moved.
pub live has_verdict = @playback?.is_complete() else false
pub live marks: List<Event> = if @has_verdict { evidence(@commission, @events) } else { [] }

pub live pose = match (@phase, @planet) {
  (:watching(playback), some(planet)) => Pose.in_orbit(planet, playback.now)
  (:losing(seconds), _) => Pose.doomed(@throw, @path, seconds)
  else => Pose.in_hand(@throw)
}

pub fn aim(changed: Throw) { @round.aim(changed) }
pub fn choose(chosen: Commission) { @round.choose(chosen) }

pub fn launch() {
  @has_earned = false
  @throws_made += 1
  @round.launch(Clock.monotonic())
}

pub fn replay(earlier: Throw) {
  aim(earlier)
  launch()
}

pub fn pause_at(tick: Tick) { change_playback((edit it) => it.pause_at(tick)) }
pub fn toggle_playing() { change_playback((edit it) => it.toggle()) }
pub fn toggle_fast() { @is_fast = not @is_fast }

pub fn show_evidence() {
  (some(first), some(last)) = (@marks.first()?.at, @marks.last()?.at) else return
  change_playback((edit it) => it.show(first, last))
}

task pass_time {
  run while @phase is :losing(_) or @is_playing

  await each_frame(seconds => advance(seconds))
}

fn advance(seconds: F64) {
  @round.prolong_loss(seconds)
  haste = if @is_fast { 4.0 } else { 1.0 }
  if @planet is some(planet) {
    change_playback((edit it) => it.advance(planet, haste * seconds))
  }
}

fn change_playback(change: fn(edit Playback)) {
  (record, clock) = (@events, Clock.monotonic())
  completes_watch = @round.change_playback((edit it) => {
    change(edit it)
    it.update_line(record, clock)
  })

  if completes_watch { settle(@commission, @throw) }
}

fn settle(ordered: Commission, thrown: Throw) {
  @has_earned = @saved.change(it => {
    claim before Ledger.settle(_, commission, throw) { commission == ordered and throw == thrown }

    it.settle(ordered, thrown)
  })
}

task check_winnings { report_damage() }

fn report_damage() {
  if Storage.get(:local, ledger_key) is some(text) and is_damaged(text) {
    toasts.show("Some of your saved winnings couldn't be read.", kind: :warning)
  }
}
