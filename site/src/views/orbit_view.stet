import browser
import ../draw/camera { Camera }
import ../draw/space { Space }
import ../draw/surface { Surface }
import ../game
import ../rules/calendar { date }
import ../rules/pose { seconds_to_lose }
import ../draw/frames { animate }

live framing = Camera.framing(game.throw, game.path)
var camera = @framing

fn draw(surface: Surface, seconds: F64) {
  @camera.glide(@framing, seconds)
  space = Space { surface, lens: @camera.lens(surface.size()) }
  space.draw_star()
  match game.outcome {
    :seen(planet, _) => space.draw_orbit(planet, game.path)
    :lost(_) => space.draw_doomed_path(game.path)
  }

  match (game.phase, game.outcome) {
    (:watching(_), _) => space.draw_flight(game.pose)
    (:losing(so_far), :lost(loss)) =>
      space.draw_loss(loss, game.pose, so_far - seconds_to_lose(game.path))
    else => space.draw_aim(game.throw)
  }
}

pub view OrbitView() {
  <figure class="picture">
    <canvas
      id="orbit"
      role="img"
      aria-label="The planet's path past its star"
      on.mount={await animate(element, (surface, seconds) => draw(surface, seconds))}
    ></canvas>
    <figcaption>
      <span>"From space"</span>
      if game.playback is some(playback) { <span id="date">{date(playback.now)}</span> }
    </figcaption>
  </figure>
}
