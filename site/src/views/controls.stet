// The throw's four numbers, for fine adjustment and for playing by keyboard.
import browser
import icons { Icon }
import ../game
import ../hand
import ../rules/planet { sundial }
import ../rules/throw { Throw, top_speed, top_spin }
import ../swipe { can_scroll }
import ../words/narration { heading_reading, speed_reading }
import ./twist { Twist }

table Knob | label: Str | low: Int  | high: Int {
  speed    | "Speed"    | 0         | top_speed
  heading  | "Heading"  | 0         | 359
  spin     | "Spin"     | -top_spin | top_spin
  cottage  | "Cottage"  | 0         | 359
}

fn setting(throw: Throw, knob: Knob) -> Int {
  match knob {
    :speed => throw.speed
    :heading => throw.heading
    :spin => throw.spin
    :cottage => throw.cottage
  }
}

// Angles wrap round, and the others stop at their ends.
fn adjusted(throw: Throw, knob: Knob, to: Int) -> Throw {
  match knob {
    :speed => Throw { ..throw, speed: to.clamp(0, top_speed) }
    :heading => Throw { ..throw, heading: to.floor_mod(360) }
    :spin => Throw { ..throw, spin: to.clamp(-top_spin, top_spin) }
    :cottage => Throw { ..throw, cottage: to.floor_mod(360) }
  }
}

fn reading(throw: Throw, knob: Knob) -> Text {
  match knob {
    :speed => speed_reading(throw)
    :heading => heading_reading(throw)
    :spin => spin_reading(throw)
    :cottage => "starts at {sundial(F64(throw.cottage).to_radians())}"
  }
}

fn spin_reading(throw: Throw) -> Text {
  turns = (F64(throw.spin.abs()) / 100.0).to_fixed(2)
  is_against = throw.spin != 0 and (throw.spin > 0) != throw.is_counterclockwise()
  if is_against { "{turns} a year, backspin" } else { "{turns} turns a year" }
}

pub view Controls() {
  <section class="controls panel" aria-label="The throw">
    <Twist/>
    <div class="knobs">
      for knob in Knob.all { <Slider knob={knob}/> }
    </div>
  </section>
}

view Slider(knob: Knob) {
  live current = setting(game.throw, knob)
  live is_held = hand.held == :slider(knob.name)

  // The browser moves a slider as soon as it's pressed, and goes on until it's let go, even while
  // the page scrolls or once the drag is canceled. So the hand decides whether those values count.
  var is_pressed = false

  // The value under a finger that may be scrolling, which is set if that turns out to be a tap.
  var tapped: Int? = none

  fn set(to: Int) { game.aim(adjusted(game.throw, knob, to)) }

  fn press(event: PointerEvent) {
    @is_pressed = true
    @tapped = none
    _ = hand.grab(event, :slider(knob.name), may_scroll: can_scroll(event))
  }

  // A finger that lands while another is scrolling has no pointer events.
  fn land(touch: TouchEvent) {
    @is_pressed = true
    hand.land(touch)
  }

  fn slide(to: Int) {
    if not @is_pressed {
      set(to)
    } else if @is_held and not hand.aim(adjusted(game.throw, knob, to)) {
      @tapped = to
    }
  }

  fn lift(event: PointerEvent) {
    if @is_held and @tapped is some(to) { set(to) }
    _ = hand.release(event)
    forget_press()
  }

  // A finger that scrolls has no pointerup, and nor has a button that's let go in another window.
  fn forget_press() { @is_pressed = @is_held }

  <div class="knob">
    <label for="knob-{knob.name}">{knob.label}</label>
    <span class="reading">{reading(game.throw, knob)}</span>
    <button class="ghost icon small" aria-label="Decrease {knob.name}" on.click={set(@current - 1)}>
      <Icon name={icons.minus}/>
    </button>
    <input
      id="knob-{knob.name}"
      type="range"
      min={knob.low}
      max={knob.high}
      aria-valuetext={reading(game.throw, knob)}
      value={@current}
      on.input={slide(value)}
      on.pointerdown={press(event)}
      on.pointermove={if hand.drag(event) { @tapped = none }}
      on.pointerup={lift(event)}
      on.pointercancel={hand.slip(event)}
      on.touchend={forget_press()}
      on.touchcancel={forget_press()}
      on.keydown={if event.key != "Escape" { forget_press() }}
      on.mount={element.on_touchstart(touch => land(touch), passive: false)}
    />
    <button class="ghost icon small" aria-label="Increase {knob.name}" on.click={set(@current + 1)}>
      <Icon name={icons.plus}/>
    </button>
  </div>
}
