// The close-up of the planet, which is twisted like a knob. Its cottage can be dragged too.
import browser
import math { pi, tau }
import ../draw/dial { draw_dial, is_on_cottage }
import ../draw/frames { animate }
import ../game
import ../hand
import ../rules/throw { Throw, degrees_of, top_spin }
import ../rules/vector { Vector }

// `lead` is the angle from the pointer to the cottage's start, which stays the same through a drag.
// `wound` is the spin before it's rounded, so that many small moves add up.
type Hold = cottage(lead: F64) | spin(wound: F64, last: Vector?)

var hold = Hold.cottage(0.0)

// This is none at the very middle, where the smallest move would swing the angle wildly.
fn from_middle(event: PointerEvent) -> Vector? {
  offset = Vector(event.x - event.width / 2.0, event.height / 2.0 - event.y)
  if offset.length() < 6.0 { none } else { offset }
}

fn grab(event: PointerEvent) {
  if not hand.grab(event, :close_up) { return }

  if is_on_cottage(Vector(event.x, event.y), Vector(event.width, event.height), game.pose)
      and from_middle(event) is some(offset) {
    @hold = :cottage(F64(game.throw.cottage).to_radians() - offset.angle())
  } else {
    @hold = :spin(F64(game.throw.spin), from_middle(event))
  }
}

fn twist(event: PointerEvent) {
  if not hand.is_held_by(event) { return }

  is_drag = hand.drag(event)
  match (@hold, from_middle(event)) {
    (:cottage(lead), some(offset)) => {
      moved = Throw { ..game.throw, cottage: degrees_of(Vector.polar(1.0, offset.angle() + lead)) }

      // A degree is less than a pixel here, so even the shortest move counts.
      if moved != game.throw { _ = hand.aim(moved) }
    }
    (:cottage(_), none) => {}
    _ if not is_drag => {}
    (:spin(wound, some(last)), some(offset)) => {
      turned = (offset.angle() - last.angle() + pi).floor_mod(tau) - pi
      spin = (wound + 100.0 * turned / tau).clamp(-F64(top_spin), F64(top_spin))
      @hold = :spin(spin, offset)
      game.aim(Throw { ..game.throw, spin: spin.round().to_int_clamped(-top_spin, top_spin) })
    }
    (:spin(wound, _), offset) => @hold = :spin(wound, offset)
  }
}

pub view Twist() {
  <div class="twist">
    <canvas
      id="dial"
      role="img"
      aria-label="The planet close up, with its spin"
      on.pointerdown={grab(event)}
      on.pointermove={twist(event)}
      on.pointerup={_ = hand.release(event)}
      on.pointercancel={hand.slip(event)}
      on.mount={await animate(element, (surface, _) => draw_dial(surface, game.throw, game.pose))}
    ></canvas>
    <p class="tip">"Drag round it to twist, or move the cottage"</p>
  </div>
}
