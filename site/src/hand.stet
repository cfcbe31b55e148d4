// The drag that's changing the throw, if there is one. Only one pointer can hold the planet at a
// time, and a drag that's interrupted puts the throw back as it was.
import browser
import ./game
import ./rules/throw { Throw }
import ./rules/vector { Vector }
import ./swipe { Swipe }

// A press that moves fewer pixels than this is only a click.
const least_drag = 4.0

pub type Handle = arrow | close_up | slider(name: Text)

// Putting the throw back can't undo calling the planet back. So a finger that may be scrolling the
// page changes nothing until it has gone sideways.
type Stage = may_scroll | pressed | dragging

data Grip { handle: Handle, pointer: Int, pressed_at: Vector, before: Throw, stage: Stage }

var grip: Grip? = none

pub live held: Handle? = @grip?.handle

// The throw without any drag that could still be canceled.
pub live settled_throw = if @grip is some(grip) and grip.stage == :dragging {
  grip.before
} else {
  game.throw
}

// Returns whether this press has taken hold.
pub fn grab(event: PointerEvent, handle: Handle, may_scroll: Bool = false) -> Bool {
  if event.button != 0 or (@grip is some(grip) and grip.pointer != event.id) { return false }
  @grip = Grip {
    handle,
    pointer: event.id,
    pressed_at: Vector(event.x, event.y),
    before: game.throw,
    stage: if may_scroll { :may_scroll } else { :pressed },
  }

  true
}

pub fn is_held_by(event: PointerEvent) -> Bool { grip_of(event) is not none }

// Returns whether this move is part of a drag.
pub fn drag(event: PointerEvent) -> Bool {
  current = grip_of(event) else return false
  travel = Vector(event.x, event.y) - current.pressed_at
  stage: Stage = match (current.stage, Swipe.of(travel)) {
    (:may_scroll, :up_or_down) => {
      @grip = none
      return false
    }
    (:may_scroll, :sideways) => :dragging
    (:pressed, _) if travel.length() >= least_drag => :dragging
    else => current.stage
  }

  @grip = Grip { ..current, stage }
  stage == :dragging
}

// Changes the throw as part of a drag, however short. Returns false if there can't be one yet.
pub fn aim(changed: Throw) -> Bool {
  current = @grip else return false
  if current.stage == :may_scroll { return false }
  @grip = Grip { ..current, stage: :dragging }
  game.aim(changed)
  true
}

// Returns whether this completes a drag.
pub fn release(event: PointerEvent) -> Bool {
  current = grip_of(event) else return false
  @grip = none
  current.stage == :dragging
}

// This comes just after a finger's `grab`. The page may be moving already, under another finger or
// by gliding on after a swipe. A touch that stops a glide is one that can't be canceled.
pub fn land(touch: TouchEvent) {
  stage = @grip?.stage else return
  match stage {
    :may_scroll => if touch.touches.size > 1 or not touch.cancelable { @grip = none }
    // This finger has hold of something, so it mustn't scroll, whichever way it goes.
    :pressed => if touch.cancelable { touch.prevent_default() } else { @grip = none }
    :dragging => {}
  }
}

// The browser has taken this pointer away.
pub fn slip(event: PointerEvent) {
  if is_held_by(event) { cancel() }
}

pub fn cancel() {
  if @settled_throw != game.throw { game.aim(@settled_throw) }
  @grip = none
}

fn grip_of(event: PointerEvent) -> Grip? {
  if @grip is some(grip) and grip.pointer == event.id { grip } else { none }
}

// A button that's let go in another window is never reported.
task let_go_on_leaving {
  loop {
    await Window.wait_for(["blur"])
    cancel()
  }
}
