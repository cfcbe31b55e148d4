import browser
import ../draw/camera { Camera, arrow_scale }
import ../draw/space { Space }
import ../draw/surface { Surface }
import ../game
import ../hand
import ../rules/calendar { date }
import ../rules/pose { seconds_to_lose }
import ../rules/throw { start }
import ../rules/vector { Vector }
import ../draw/frames { animate }

// A fingertip's width, in pixels.
const fingertip = 40.0

live framing = Camera.framing(game.throw, game.path)
var camera = @framing

fn draw(surface: Surface, seconds: F64) {
  // The camera holds still during a drag, or the arrow would slide out from under the pointer.
  if hand.held is not some(:arrow | :empty_space) { @camera.glide(@framing, seconds) }
  space = Space { surface, lens: @camera.lens(surface.size()) }
  space.draw_star()
  match game.outcome {
    :seen(planet, _) => space.draw_orbit(planet, game.path)
    :lost(_) => space.draw_doomed_path(game.path)
  }

  match (game.phase, game.outcome) {
    (:watching(_), _) => space.draw_flight(game.pose)
    (:losing(so_far), :lost(loss)) =>
      space.draw_loss(loss, game.pose, so_far - seconds_to_lose(game.path))
    else => space.draw_aim(game.throw)
  }
}

fn grab(event: PointerEvent) {
  lens = @camera.lens(Vector(event.width, event.height))
  is_on_arrow =
    game.is_aiming and lens.distance_to_arrow(game.throw, Vector(event.x, event.y)) <= fingertip
  _ = hand.grab(event, if is_on_arrow { :arrow } else { :empty_space })
}

fn pull_arrow(event: PointerEvent) {
  if not hand.follow(event, :throw) { return }

  tip = @camera.lens(Vector(event.width, event.height)).to_space(Vector(event.x, event.y))
  hand.aim(game.throw.with_velocity((tip - start) / arrow_scale))
}

pub view OrbitView() {
  <figure class="picture">
    <canvas
      id="orbit"
      role="img"
      aria-label="The planet's path past its star"
      on.pointerdown={grab(event)}
      on.pointermove={pull_arrow(event)}
      on.pointerup={if hand.release(event, :throw) == :dragging { game.launch() }}
      on.mount={
        element.on_touchstart(touch => hand.land(touch), passive: false)
        await animate(element, (surface, seconds) => draw(surface, seconds))
      }
    ></canvas>
    if game.is_aiming { <p class="tip">"Drag the arrow, and let go to throw"</p> }
    <figcaption>
      <span>"From space"</span>
      if game.playback is some(playback) { <span id="date">{date(playback.now)}</span> }
    </figcaption>
  </figure>
}
