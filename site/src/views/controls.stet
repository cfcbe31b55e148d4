// The throw's four numbers, for fine adjustment and for playing by keyboard.
import icons { Icon }
import ../game
import ../hand { Handle }
import ../rules/planet { sundial }
import ../rules/throw { Throw, top_speed, top_spin }
import ../words/narration { heading_reading, speed_reading }
import ./close_up { CloseUp }
import ./slider { Slider }

table Knob | label: Str | low: Int  | high: Int | handle: Handle {
  speed    | "Speed"    | 0         | top_speed | :speed_slider
  heading  | "Heading"  | 0         | 359       | :heading_slider
  spin     | "Spin"     | -top_spin | top_spin  | :spin_slider
  cottage  | "Cottage"  | 0         | 359       | :cottage_slider
}

fn setting(throw: Throw, knob: Knob) -> Int {
  match knob {
    :speed => throw.speed
    :heading => throw.heading
    :spin => throw.spin
    :cottage => throw.cottage
  }
}

// Angles wrap round, and the others stop at their ends.
fn adjusted(throw: Throw, knob: Knob, to: Int) -> Throw {
  match knob {
    :speed => Throw { ..throw, speed: to.clamp(0, top_speed) }
    :heading => Throw { ..throw, heading: to.floor_mod(360) }
    :spin => Throw { ..throw, spin: to.clamp(-top_spin, top_spin) }
    :cottage => Throw { ..throw, cottage: to.floor_mod(360) }
  }
}

fn reading(throw: Throw, knob: Knob) -> Text {
  match knob {
    :speed => speed_reading(throw)
    :heading => heading_reading(throw)
    :spin => spin_reading(throw)
    :cottage => "starts at {sundial(F64(throw.cottage).to_radians())}"
  }
}

fn spin_reading(throw: Throw) -> Text {
  turns = (F64(throw.spin.abs()) / 100.0).to_fixed(2)
  is_against = throw.spin != 0 and (throw.spin > 0) != throw.is_counterclockwise()
  if is_against { "{turns} a year, backspin" } else { "{turns} turns a year" }
}

pub view Controls() {
  <section class="controls panel" aria-label="The throw">
    <CloseUp/>
    <div class="knobs">
      for knob in Knob.all { <KnobRow knob={knob}/> }
    </div>
  </section>
}

view KnobRow(knob: Knob) {
  live current = setting(game.throw, knob)

  fn set(to: Int) { game.aim(adjusted(game.throw, knob, to)) }

  <div class="knob">
    <label for="knob-{knob.name}">{knob.label}</label>
    <span class="reading">{reading(game.throw, knob)}</span>
    <button class="ghost icon small" aria-label="Decrease {knob.name}" on.click={set(@current - 1)}>
      <Icon name={icons.minus}/>
    </button>
    <Slider
      id="knob-{knob.name}"
      min={knob.low}
      max={knob.high}
      aria-valuetext={reading(game.throw, knob)}
      handle={knob.handle}
      current={@current}
      on.set={set(value)}
      on.pull={hand.aim(adjusted(game.throw, knob, value))}
    />
    <button class="ghost icon small" aria-label="Increase {knob.name}" on.click={set(@current + 1)}>
      <Icon name={icons.plus}/>
    </button>
  </div>
}
