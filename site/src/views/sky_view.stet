import browser
import ../draw/frames { animate }
import ../draw/island { draw_island }
import ../draw/sky { Sky }
import ../draw/surface { Surface }
import ../draw/trail { draw_forecast, draw_wake }
import ../game
import ../rules/planet { sundial }
import ../rules/pose { seconds_to_lose }

var scenery_seconds = 0.0

live is_day = game.pose.is_day()

fn draw(surface: Surface, seconds: F64) {
  if not Window.matches_media("(prefers-reduced-motion: reduce)") { @scenery_seconds += seconds }
  sky = Sky(surface, game.pose, @scenery_seconds)
  sky.draw()
  draw_island(sky)
  if game.is_aiming { draw_forecast(sky, game.track) } else { draw_wake(sky, game.track, game.now) }
  if (game.phase, game.outcome) is (:losing(so_far), :lost(loss)) {
    sky.draw_ending(loss, so_far - seconds_to_lose(game.path))
  }
}

pub view SkyView() {
  <figure class="picture">
    <canvas
      id="sky"
      role="img"
      aria-label={if @is_day { "The cottage by day" } else { "The cottage by night" }}
      on.mount={await animate(element, (surface, seconds) => draw(surface, seconds))}
    ></canvas>
    <figcaption>
      <span>"From the cottage"</span>
      if game.phase is not :losing(_) {
        <span id="sundial">"Sundial {sundial(game.pose.sun_angle())}"</span>
      }
    </figcaption>
  </figure>
}
