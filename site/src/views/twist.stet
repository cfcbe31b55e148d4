// The close-up of the planet, which is twisted like a knob. Its cottage can be dragged too.
import browser
import math { pi, tau }
import ../draw/dial { draw_dial, is_on_cottage }
import ../draw/frames { animate }
import ../game
import ../hand
import ../rules/throw { Throw, degrees_of, top_spin }
import ../rules/vector { Vector }

// `wound` is the spin before it's rounded, so that many small moves add up.
type Hold = cottage | spin(wound: F64, angle: F64)

var hold = Hold.cottage

fn from_middle(event: PointerEvent) -> Vector {
  Vector(event.x - event.width / 2.0, event.height / 2.0 - event.y)
}

fn grab(event: PointerEvent) {
  if not hand.grab(event) { return }

  if is_on_cottage(Vector(event.x, event.y), Vector(event.width, event.height), game.pose) {
    @hold = :cottage
  } else {
    @hold = :spin(F64(game.throw.spin), from_middle(event).angle())
  }
}

fn twist(event: PointerEvent) {
  // At the very middle, the smallest move would swing the angle wildly.
  offset = from_middle(event)
  if not hand.drag(event) or offset.length() < 6.0 { return }

  match @hold {
    :cottage => game.aim(Throw { ..game.throw, cottage: degrees_of(offset) })
    :spin(wound, angle) => {
      turned = (offset.angle() - angle + pi).floor_mod(tau) - pi
      spin = (wound + 100.0 * turned / tau).clamp(-F64(top_spin), F64(top_spin))
      @hold = :spin(spin, offset.angle())
      game.aim(Throw { ..game.throw, spin: spin.round().to_int_clamped(-top_spin, top_spin) })
    }
  }
}

pub view Twist() {
  <div class="twist">
    <canvas
      id="dial"
      role="img"
      aria-label="The planet close up, with its spin"
      on.pointerdown={grab(event)}
      on.pointermove={twist(event)}
      on.pointerup={_ = hand.release(event)}
      on.pointercancel={hand.slip(event)}
      on.mount={await animate(element, (surface, _) => draw_dial(surface, game.throw, game.pose))}
    ></canvas>
    <p class="tip">"Drag round it to twist, or move the cottage"</p>
  </div>
}
