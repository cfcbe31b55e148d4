import browser
import ../draw/camera { Camera }
import ../draw/space { Space }
import ../draw/surface { Surface }
import ../game
import ./frames { animate }

live framing = Camera.framing(game.throw, game.path)
var camera = @framing

fn draw(surface: Surface, seconds: F64) {
  @camera.glide(@framing, seconds)
  space = Space { surface, lens: @camera.lens(surface.size()) }
  space.draw_star()
  match game.outcome {
    :seen(planet, _) => space.draw_orbit(planet, game.path)
    :lost(_) => space.draw_doomed_path(game.path)
  }

  space.draw_aim(game.throw)
}

pub view OrbitView() {
  <figure class="picture">
    <canvas
      id="orbit"
      role="img"
      aria-label="The planet's path past its star"
      on.mount={await animate(element, (surface, seconds) => draw(surface, seconds))}
    ></canvas>
    <figcaption>"From space"</figcaption>
  </figure>
}
