// The close-up of the planet, which is twisted like a knob. Its cottage can be dragged too.
import browser
import math { pi, tau }
import ../draw/close_up { draw_close_up, is_on_cottage }
import ../draw/frames { animate }
import ../game
import ../hand
import ../rules/throw { Throw, degrees_of, top_spin }
import ../rules/vector { Vector }

// `lead` is the angle from the pointer to the cottage's start, which stays the same through a drag.
// `wound` is the spin before it's rounded, so that many small moves add up.
type Hold = cottage(lead: F64) | spin(wound: F64, last: Vector?)

var hold = Hold.cottage(0.0)

// This is none at the very middle, where the smallest move would swing the angle wildly.
fn from_middle(event: PointerEvent) -> Vector? {
  offset = Vector(event.x - event.width / 2.0, event.height / 2.0 - event.y)
  if offset.length() < 6.0 { none } else { offset }
}

fn grab(event: PointerEvent) {
  if is_on_cottage(Vector(event.x, event.y), Vector(event.width, event.height), game.pose)
      and from_middle(event) is some(offset) {
    lead = F64(game.throw.cottage).to_radians() - offset.angle()
    if hand.grab(event, :cottage) { @hold = :cottage(lead) }
  } else if hand.grab(event, :spin) {
    @hold = :spin(F64(game.throw.spin), from_middle(event))
  }
}

fn drag(event: PointerEvent) {
  if not hand.follow(event, :throw) { return }

  match (@hold, from_middle(event)) {
    (:cottage(lead), some(offset)) => {
      moved = Throw { ..game.throw, cottage: degrees_of(Vector.polar(1.0, offset.angle() + lead)) }

      // Aiming calls the planet back, so a move within the same degree is left out.
      if moved != game.throw { hand.aim(moved) }
    }
    (:cottage(_), none) => {}
    (:spin(wound, some(last)), some(offset)) => {
      turned = (offset.angle() - last.angle() + pi).floor_mod(tau) - pi
      spin = (wound + 100.0 * turned / tau).clamp(-F64(top_spin), F64(top_spin))
      @hold = :spin(spin, offset)
      hand.aim(Throw { ..game.throw, spin: spin.round().to_int_clamped(-top_spin, top_spin) })
    }
    (:spin(wound, _), offset) => @hold = :spin(wound, offset)
  }
}

pub view CloseUp() {
  <div class="close-up">
    <canvas
      id="close-up"
      role="img"
      aria-label="The planet close up, with its spin"
      on.pointerdown={grab(event)}
      on.pointermove={drag(event)}
      on.pointerup={_ = hand.release(event, :throw)}
      on.mount={
        await animate(element, (surface, _) => draw_close_up(surface, game.throw, game.pose))
      }
    ></canvas>
    <p class="tip">"Drag round it to twist, or move the cottage"</p>
  </div>
}
