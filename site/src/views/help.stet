import icons { Icon }
import widgets/dialog

pub view Help() {
  var is_open = false

  <button
    class="ghost icon"
    aria-label="How it works"
    data-tip="How it works"
    on.click={@is_open = true}
  >
    <Icon name={icons.info}/>
  </button>
  if @is_open {
    <dialog.Dialog aria-label="About the game" on.close={@is_open = false}>
      <div class="stack">
        <h2 tabindex="-1" autofocus>"How can a sun rise twice?"</h2>
        <p>
          "A planet's spin carries the sun across its sky, and its trip round the star drags the "
          "sun back. On a stretched orbit, the planet hurries when it's close. If it swings round "
          "faster than it spins for only part of the year, the sun stops and "
          <b class="backward">"runs backward"</b>
          " for a while, which is pink in every picture."
        </p>
        <p>
          "From one turn a year upward, the sun runs backward where the planet hurries, as really "
          "happens on Mercury. Below that, the orbit sets the sun's usual direction, and it runs "
          "backward where the planet is slow."
        </p>
        <ol>
          <li><b>"Twist"</b> " the close-up of the planet to set its spin."</li>
          <li><b>"Move the cottage"</b> " to choose where in its sky the sun will turn."</li>
          <li><b>"Drag the arrow"</b> " and let go to throw. Escape cancels a drag."</li>
          <li><b>"Watch"</b> " for three years, or skip to the verdict."</li>
        </ol>
        <p>
          "A verdict marks the events that it rests on with a diamond, on the strips and in the "
          "list, and “Show me” plays them again. If the sun turns back by less than two hours in a "
          "marked double sunrise or sunset, a spyglass that's trained on that horizon enlarges "
          "its movement."
        </p>
        <p class="muted">
          "A year is one orbit, with a bead for each of its 52 weeks. The sundial reads 06:00 on "
          "the eastern horizon, 12:00 overhead and 18:00 on the western one. A planet that hits "
          "the star earns nothing, and nor does one that escapes, by getting four times as far "
          "away as it started."
        </p>
        <button class="primary" on.click={@is_open = false}>"Back to the planet"</button>
      </div>
    </dialog.Dialog>
  }
}
