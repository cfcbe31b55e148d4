// The list of commissions, and the order for the one that's chosen.
import browser
import icons { Icon }
import page
import widgets/tabs
import ../game
import ../rules/commissions { Commission }
import ../words/orders { order_for }

fn icon_for(commission: Commission) -> icons.Drawing {
  match commission {
    :double_sunrise => icons.palette
    :two_dawns => icons.croissant
    :lingering_noon => icons.cat
    :western_dawn => icons.heart
    :shy_sun => icons.sprout
    :endless_day => icons.bed
    :three_noons => icons.soup
    :encore => icons.drama
  }
}

// On a narrow screen the tabs are a row, and take Left and Right in place of Up and Down.
var is_sidebar = true

task fit_tabs {
  restart on game.commission

  await next_draw()
  loop {
    @is_sidebar = Window.matches_media("(min-width: 68rem)")
    reveal_chosen()
    await Window.wait_for(["resize"])
  }
}

// This scrolls the row alone, so the page stays where the player left it.
fn reveal_chosen() {
  row = document.query_selector("#order-book [role=tablist]") else return
  chosen = page.rect("#order-book [aria-selected=true]") else return
  shown = row.get_bounding_client_rect()
  row.scroll_left += min(chosen.x - shown.left, 0.0)
    + max(chosen.x + chosen.width - shown.right, 0.0)
}

pub view OrderBook() {
  <aside id="order-book">
    <tabs.Tabs
      id="orders"
      aria-label="Commissions"
      items={Commission.all}
      selected={game.commission}
      is_vertical={@is_sidebar}
      on.select={game.choose(value)}
    >
      view label(commission) {
        <Icon name={icon_for(commission)}/>
        <span class="title">{commission.title}</span>
        if game.ledger.has_paid(commission) {
          <span class="fee paid"><Icon name={icons.check}/>"Paid"</span>
        } else {
          <span class="fee">"{commission.fee}" <Icon name={icons.crown}/></span>
        }
      }
    </tabs.Tabs>
    <tabs.Panel id="orders">
      <Letter key={game.commission.name} commission={game.commission}/>
    </tabs.Panel>
  </aside>
}

view Letter(commission: Commission) {
  live order = order_for(commission)

  <article class="letter light">
    <h2>"{@order.client} writes"</h2>
    <p class="words">"“{@order.letter}”"</p>
    <h2>"For {commission.fee} crowns"</h2>
    <p class="terms">{@order.terms}</p>
    <details><summary>"Hint"</summary><p>{@order.hint}</p></details>
    if game.ledger.winning_throw(commission) is some(throw) {
      <button class="small" on.click={game.replay(throw)}>"Watch your winning throw"</button>
    }
  </article>
}
