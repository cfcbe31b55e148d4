// The drag that's changing the throw, if there is one. Only one pointer can hold the planet at a
// time, and a drag that's interrupted puts the throw back as it was.
import ./game
import ./rules/throw { Throw }
import ./rules/vector { Vector }

// A press that moves fewer pixels than this is only a click.
const least_drag = 4.0

data Grip { pointer: Int, pressed_at: Vector, before: Throw, has_moved: Bool = false }

var grip: Grip? = none

pub live is_holding = @grip is not none

// The throw without any drag that could still be canceled.
pub live settled_throw = if @grip is some(grip) and grip.has_moved {
  grip.before
} else {
  game.throw
}

// Returns whether this press has taken hold.
pub fn grab(event: PointerEvent) -> Bool {
  if event.button != 0 or (@grip is some(grip) and grip.pointer != event.id) { return false }
  @grip = Grip { pointer: event.id, pressed_at: Vector(event.x, event.y), before: game.throw }
  true
}

// Returns whether this move is part of a drag.
pub fn drag(event: PointerEvent) -> Bool {
  held = grip_of(event) else return false
  is_drag = held.has_moved or (Vector(event.x, event.y) - held.pressed_at).length() >= least_drag
  @grip = Grip { ..held, has_moved: is_drag }
  is_drag
}

// Returns whether this completes a drag.
pub fn release(event: PointerEvent) -> Bool {
  held = grip_of(event) else return false
  @grip = none
  held.has_moved
}

// The browser has taken this pointer away.
pub fn slip(event: PointerEvent) {
  if grip_of(event) is not none { cancel() }
}

pub fn cancel() {
  if @grip is some(grip) and grip.has_moved { game.aim(grip.before) }
  @grip = none
}

fn grip_of(event: PointerEvent) -> Grip? {
  if @grip is some(grip) and grip.pointer == event.id { grip } else { none }
}

// A button that's let go in another window is never reported.
task let_go_on_leaving {
  loop {
    await Window.wait_for(["blur"])
    cancel()
  }
}
