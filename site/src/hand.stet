// Every drag on the page. A view passes its pointer's events to `grab`, `follow` and `release`, and
// changes the throw in a drag only through `aim`. The ways in which drags differ are all here.
import browser
import ./game
import ./rules/throw { Throw }
import ./rules/vector { Vector }
import ./swipe { Swipe, can_scroll }

// Each of these is held by one pointer at a time, and neither waits for the other. An interrupted
// drag puts the throw back, but leaves time where it is.
pub type Subject = throw | time

// What a pointer can take hold of. A finger can scroll the page from a handle that `lets_scroll`.
// One that `ignores_slip` takes a press that barely moves for a click, which changes nothing. The
// cottage can't, since a degree there is less than a pixel.
pub table Handle | subject: Subject | lets_scroll: Bool | ignores_slip: Bool {
  arrow          | :throw           | false             | true
  empty_space    | :throw           | true              | true
  spin           | :throw           | false             | true
  cottage        | :throw           | false             | false
  speed_slider   | :throw           | true              | false
  heading_slider | :throw           | true              | false
  spin_slider    | :throw           | true              | false
  cottage_slider | :throw           | true              | false
  strips         | :time            | true              | false
}

// A press that moves fewer pixels than this has only slipped.
const least_drag = 4.0

// How far a pointer has gone, which only `follow` decides. Putting the throw back can't undo
// calling the planet back, so a finger that may be scrolling changes nothing until it has gone
// sideways.
pub type Stage = may_scroll | pressed | dragging

data Grip {
  handle: Handle,
  pointer: Int,
  pressed_at: Vector,
  stage: Stage,
  before: Throw,
  has_aimed: Bool = false,
}

// Whether there's anything to take back.
fn Grip.is_under_way(self) -> Bool { @stage == :dragging or @has_aimed }

var grips = Map<Subject, Grip>()

// What the throw is being held by, and whether that's a finger that may yet tap or scroll.
pub live held: Handle? = @grips.get(:throw)?.handle
pub live may_scroll = @grips.get(:throw)?.stage == :may_scroll

// The throw without any drag that could still be canceled.
pub live settled_throw = if @grips.get(:throw) is some(grip) and grip.is_under_way() {
  grip.before
} else {
  game.throw
}

// Returns whether this press has taken hold.
pub fn grab(event: PointerEvent, handle: Handle) -> Bool {
  is_taken = @grips.get(handle.subject) is some(grip) and grip.pointer != event.id
  if event.button != 0 or is_taken { return false }
  @grips[handle.subject] = Grip {
    handle,
    pointer: event.id,
    pressed_at: Vector(event.x, event.y),
    stage: if handle.lets_scroll and can_scroll(event) { :may_scroll } else { :pressed },
    before: game.throw,
  }

  true
}

// Returns whether the subject should move with this pointer.
pub fn follow(event: PointerEvent, subject: Subject) -> Bool {
  grip = grip_of(event, subject) else return false
  travel = Vector(event.x, event.y) - grip.pressed_at
  stage: Stage = match (grip.stage, Swipe.of(travel)) {
    // A finger on the strips keeps its hold until the browser takes it away to scroll.
    (:may_scroll, :up_or_down) if subject == :throw => {
      let_go(subject)
      return false
    }
    (:may_scroll, :sideways) => :dragging
    (:pressed, _) if travel.length() >= least_drag => :dragging
    else => grip.stage
  }

  @grips[subject] = Grip { ..grip, stage }
  stage == :dragging or (stage == :pressed and not grip.handle.ignores_slip)
}

// Changes the throw in a way that can be taken back, unless the finger may only be scrolling.
pub fn aim(changed: Throw) {
  grip = @grips.get(:throw) else return
  if grip.stage == :may_scroll { return }
  @grips[:throw] = Grip { ..grip, has_aimed: true }
  game.aim(changed)
}

// Returns how far this pointer had gone, or none if it had no hold.
pub fn release(event: PointerEvent, subject: Subject) -> Stage? {
  grip = try grip_of(event, subject)
  let_go(subject)
  grip.stage
}

// This comes just after a finger's `grab` in space or on a slider. The page may be moving already,
// under another finger or by gliding on after a swipe. A touch that stops a glide is one that can't
// be canceled. The strips don't call this, so there such a touch still moves time.
pub fn land(touch: TouchEvent) {
  grip = @grips.get(:throw) else return
  if grip.is_under_way() { return }

  if not touch.cancelable or (grip.stage == :may_scroll and touch.touches.size > 1) {
    let_go(:throw)
  } else if grip.stage == :pressed {
    // This finger has hold of something, so it mustn't scroll, whichever way it goes.
    touch.prevent_default()
  }
}

// Escape calls this, and so doesn't end a drag of time.
pub fn put_throw_back() {
  if @settled_throw != game.throw { game.aim(@settled_throw) }
  let_go(:throw)
}

// The browser has taken this pointer away.
pub fn lose(event: PointerEvent) {
  if grip_of(event, :throw) is not none { put_throw_back() }
  if grip_of(event, :time) is not none { let_go(:time) }
}

// A button that's let go in another window is never reported.
task let_go_on_leaving {
  loop {
    await Window.wait_for(["blur"])
    put_throw_back()
    let_go(:time)
  }
}

fn grip_of(event: PointerEvent, subject: Subject) -> Grip? {
  if @grips.get(subject) is some(grip) and grip.pointer == event.id { grip } else { none }
}

fn let_go(subject: Subject) { _ = @grips.swap_remove(subject) }
