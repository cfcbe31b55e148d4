import browser
import ../draw/frames { animate }
import ../draw/island { draw_island }
import ../draw/sky { Sky }
import ../draw/spyglass { Perch, draw_spyglass, inset }
import ../draw/surface { Surface }
import ../draw/trail { draw_forecast, draw_wake }
import ../game
import ../rules/doubles { Double, double_near, slight_doubles }
import ../rules/planet { sundial }
import ../rules/pose { seconds_to_lose }

var scenery_seconds = 0.0

// This is set as the sky is drawn, so that it goes by the sun that's on the screen.
var perch = Perch {}

live is_day = game.pose.is_day()

live doubles: List<Double> = if game.planet is some(planet) {
  slight_doubles(planet, game.events, game.marks)
} else {
  []
}

live spied = double_near(@doubles, game.now)

fn draw(surface: Surface, seconds: F64) {
  if not Window.matches_media("(prefers-reduced-motion: reduce)") { @scenery_seconds += seconds }
  sky = Sky(surface, game.pose, @scenery_seconds)
  sky.draw()
  @perch = Perch.clear_of(sky.sun_place(sky.pose), sky.sun_radius(), surface.size())
  draw_island(sky)
  if game.is_aiming { draw_forecast(sky, game.track) } else { draw_wake(sky, game.track, game.now) }
  if (game.phase, game.outcome) is (:losing(so_far), :lost(loss)) {
    sky.draw_ending(loss, so_far - seconds_to_lose(game.path))
  }
}

fn draw_spied(surface: Surface) {
  if @spied is some(double) { draw_spyglass(surface, double, game.now) }
}

pub view SkyView() {
  <figure class="picture">
    <canvas
      id="sky"
      role="img"
      aria-label={if @is_day { "The cottage by day" } else { "The cottage by night" }}
      on.mount={await animate(element, (surface, seconds) => draw(surface, seconds))}
    ></canvas>
    if @spied?.horizon is some(side) {
      <div
        class="spyglass"
        class.in-west={@perch.side == :west}
        style.width="{@perch.width}px"
        style.margin-inline="{inset}px"
      >
        <canvas
          id="spyglass"
          role="img"
          aria-label="A spyglass on the {side.name}ern horizon, where the sun is {if @is_day { "up" } else { "down" }}"
          on.mount={await animate(element, (surface, _) => draw_spied(surface))}
        ></canvas>
        <p aria-hidden="true">
          if side == :east { "← Eastern horizon" } else { "Western horizon →" }
        </p>
      </div>
    }
    <figcaption>
      <span>"From the cottage"</span>
      if game.phase is not :losing(_) {
        <span id="sundial">"Sundial {sundial(game.pose.sun_angle())}"</span>
      }
    </figcaption>
  </figure>
}
