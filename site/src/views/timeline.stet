// What the cottage has seen so far, as a picture and as a list, with the buttons that move time.
import browser
import icons { Icon }
import page
import ../draw/chart { draw_chart, tick_at }
import ../draw/frames { animate }
import ../draw/surface { Surface }
import ../game
import ../hand
import ../rules/calendar { date, last_tick, ticks_per_week }
import ../rules/record { Sight }
import ../rules/track { between }
import ../rules/vector { Vector }
import ../words/narration { about_marks, describe }

pub view Timeline() {
  <section class="timeline panel" aria-label="Timeline">
    <header><h2>"What the cottage saw"</h2> <Transport/></header>
    <Chart/>
    <Diary/>
  </section>
}

view Transport() {
  live is_idle = game.playback is none
  live play_label = if game.is_playing { "Pause" } else { "Play" }

  <button
    class="ghost icon small"
    aria-label={@play_label}
    data-tip={@play_label}
    disabled={@is_idle}
    on.click={game.toggle_playing()}
  >
    <Icon name={if game.is_playing { icons.pause } else { icons.play }}/>
  </button>
  <button
    class="ghost icon small"
    aria-label="Fast forward"
    data-tip="Four times as fast"
    aria-pressed={game.is_fast}
    on.click={game.toggle_fast()}
  >
    <Icon name={icons.fast_forward}/>
  </button>
}

fn draw(surface: Surface) {
  draw_chart(
    surface,
    between(game.track, 0, game.seen),
    game.events_seen,
    game.marks,
    game.playback?.now,
  )
}

fn scrub(event: PointerEvent) {
  game.pause_at(tick_at(Vector(event.x, event.y), Vector(event.width, event.height)))
}

fn step(weeks: Int) {
  game.pause_at((game.now + weeks * ticks_per_week).clamp(0, last_tick))
}

view Chart() {
  <canvas
    id="chart"
    role="slider"
    tabindex="0"
    aria-label="Time"
    aria-disabled={game.playback is none}
    aria-valuemax={last_tick / ticks_per_week}
    aria-valuenow={game.now / ticks_per_week}
    aria-valuetext={date(game.now)}
    aria-description={about_marks(game.marks)}
    on.keydown.left.prevent={step(-1)}
    on.keydown.right.prevent={step(1)}
    on.pointerdown={if hand.grab(event, :strips) and hand.follow(event, :time) { scrub(event) }}
    on.pointermove={if hand.follow(event, :time) { scrub(event) }}
    on.pointerup={if hand.release(event, :time) is not none { scrub(event) }}
    on.mount={await animate(element, (surface, _) => draw(surface))}
  ></canvas>
}

fn icon_for(sight: Sight) -> icons.Drawing {
  match sight {
    :sunrise(_) => icons.sunrise
    :sunset(_) => icons.sunset
    :noon_begins => icons.sun
    :noon_ends => icons.sun_dim
    :turn(:east) => icons.undo_2
    :turn(:west) => icons.redo_2
  }
}

// The list's top edge fades out over this many pixels.
const fade = 16.0

// These scroll the list alone, so the page stays where the player left it.
fn scroll_to_first_mark() {
  list = document.query_selector(".diary") else return
  mark = page.rect(".diary .evidence") else return
  list.scroll_top += mark.y - list.get_bounding_client_rect().top - fade
}

fn reveal_latest() {
  list = document.query_selector(".diary") else return
  row = page.rect(".diary [aria-current=true]") else page.rect(".diary li") else return
  shown = list.get_bounding_client_rect()
  list.scroll_top += min(row.y - shown.top - fade, 0.0)
    + max(row.y + row.height - shown.bottom, 0.0)
}

view Diary() {
  live latest = game.events_seen.find_last_where(entry => entry.at <= game.now)

  task find_evidence {
    run while not game.marks.is_empty()

    await next_draw()
    scroll_to_first_mark()
  }

  task follow_showing {
    run while game.is_showing
    restart on @latest

    await next_draw()
    reveal_latest()
  }

  if game.events_seen.is_empty() {
    <p class="muted">
      match game.phase {
        :aiming => "Throw the planet, and every sunrise, noon and sunset will be written here."
        :losing(_) => "A lost planet leaves no record."
        :watching(_) => "The sun hasn't risen, set or turned."
      }
    </p>
    return
  }

  <ol class="diary" aria-label="Events" follow={if game.marks.is_empty() { 0 } else { none }}>
    for i, entry in game.events_seen key i {
      is_marked = game.marks.has(entry)
      <li
        class.sunrise={entry.is_sunrise()}
        class.turn={entry.sight is :turn(_)}
        class.evidence={is_marked}
      >
        <button class="plain" aria-current={@latest == i} on.click={game.pause_at(entry.at)}>
          <Icon name={icon_for(entry.sight)}/>
          "{describe(entry.sight)} "
          if is_marked {
            <span class="pin"><span class="sr-only">"(evidence) "</span></span>
          }
          <small>{date(entry.at)}</small>
        </button>
      </li>
    }
  </ol>
}
