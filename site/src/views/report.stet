// The bar under the split view, which says how the throw is going and offers the next step.
import icons { Icon }
import ../game
import ../rules/calendar { date }
import ../words/narration

type Tone = plain | good | bad

data Message { tone: Tone = :plain, headline: Text, detail: Text }

live message = match game.outcome {
  :lost(loss) if game.is_aiming => Message {
    tone: :bad,
    headline: narration.loss_warning(loss),
    detail: narration.loss_advice(loss),
  }
  :lost(loss) => Message {
    tone: :bad,
    headline: narration.loss_report(loss),
    detail: "It earns nothing. {narration.loss_advice(loss)}",
  }
  :seen(planet, _) if game.is_aiming => Message {
    headline: "Ready to throw",
    detail: narration.forecast(planet),
  }
  :seen(_, _) => commentary()
}

fn commentary() -> Message {
  match game.events.last_where(event => event.at <= game.now) {
    some(event) => Message { headline: narration.describe(event.sight), detail: date(event.at) }
    none => Message {
      headline: "It's in orbit",
      detail: "The cottage will watch the sky for three years.",
    }
  }
}

pub view Report() {
  <section class="report panel tone-{@message.tone.name}" aria-label="Report">
    <p role="status"><strong>{@message.headline}</strong> <span>{@message.detail}</span></p>
    <div class="row">
      if not game.is_aiming {
        <button on.click={game.aim(game.throw)}><Icon name={icons.undo_2}/>"Aim again"</button>
      } else {
        <button class="primary" on.click={game.launch()}><Icon name={icons.orbit}/>"Throw"</button>
      }
    </div>
  </section>
}
