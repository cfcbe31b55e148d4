// The bar under the split view, which says how the throw is going and offers the next step.
import ../game
import ../hand
import ../rules/calendar { date, last_tick }
import ../words/narration
import ../words/orders { order_for }
import ../words/remarks { shortfall }

type Tone = plain | good | bad

data Message { tone: Tone = :plain, headline: Text, detail: Text }

live is_met = game.commission.is_met(game.events)

live message = match game.outcome {
  :lost(loss) if game.is_aiming => Message {
    tone: :bad,
    headline: narration.loss_warning(loss),
    detail: narration.loss_advice(loss),
  }
  :lost(loss) => Message {
    tone: :bad,
    headline: narration.loss_report(loss),
    detail: "It earns nothing. {narration.loss_advice(loss)} {narration.about_throw(game.throw)}",
  }
  :seen(planet, _) if game.is_aiming => Message {
    headline: "Ready to throw",
    detail: narration.forecast(planet),
  }
  :seen(_, _) => if game.has_verdict { verdict() } else { commentary() }
}

fn commentary() -> Message {
  match game.playback?.line.event {
    some(event) => Message { headline: narration.describe(event.sight), detail: date(event.at) }
    none => Message { headline: "Off it goes", detail: narration.about_throw(game.throw) }
  }
}

fn verdict() -> Message {
  if not @is_met {
    return Message {
      tone: :bad,
      headline: "Not the day that was ordered",
      detail: shortfall(game.commission, game.events, game.throw),
    }
  }

  payment = if game.has_earned {
    "You earn {game.commission.fee} crowns."
  } else {
    "You've already been paid for this one."
  }

  is_last = game.has_earned and game.ledger.next_open(game.commission) is none
  Message {
    tone: :good,
    headline: if is_last { "That's every commission fulfilled!" } else { "Commission fulfilled" },
    detail: "“{order_for(game.commission).thanks}” {payment}",
  }
}

table Step  | label: Str {
  throw     | "Throw"
  skip      | "Skip to the verdict"
  move_on   | "Next commission"
  aim_again | "Aim again"
}

live next_step: Step = match game.phase {
  :aiming => :throw
  :watching(_) if not game.has_verdict => :skip
  :watching(_) if @is_met and game.ledger.next_open(game.commission) is not none => :move_on
  else => :aim_again
}

fn take_step(step: Step) {
  match step {
    :throw => game.launch()
    :skip => game.pause_at(last_tick)
    :move_on => if game.ledger.next_open(game.commission) is some(next) {
      game.choose(next)
      Window.scroll_into_view("order-book")
    }
    :aim_again => game.aim(game.throw)
  }
}

fn show_evidence() {
  game.show_evidence()
  Window.scroll_into_view("sky")
}

task reveal_throw {
  restart on game.throws_made

  await until hand.held is none
  await next_draw()
  if not game.is_aiming { Window.scroll_into_view("report-words") }
}

pub view Report() {
  <section class="report panel tone-{@message.tone.name}" aria-label="Report">
    <p id="report-words" role="status">
      <strong>{@message.headline}</strong> <span>{@message.detail}</span>
    </p>
    <div class="row">
      if @next_step is :skip | :move_on {
        <button class="ghost" on.click={take_step(:aim_again)}>{Step.aim_again.label}</button>
      }

      // This can appear under the second half of a double click on "Skip to the verdict".
      if not game.marks.is_empty() {
        <button on.click={if event.click_count != 2 { show_evidence() }}>
          "Show me"
        </button>
      }

      // One button takes every step, so that it keeps the focus. A double click takes only one.
      <button
        class="next"
        class.primary={@next_step != :skip}
        on.click={if event.click_count != 2 { take_step(@next_step) }}
      >
        {@next_step.label}
      </button>
    </div>
  </section>
}
