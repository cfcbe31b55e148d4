// Make the Sun Rise Twice: throw and spin a planet, and see what kind of day it has.
import icons { Icon }
import widgets/toasts
import widgets/tooltips
import ./game
import ./hand
import ./rules/calendar { last_tick }
import ./rules/commissions { all_fees }
import ./rules/ledger { Ledger }
import ./tuning
import ./views/controls { Controls }
import ./views/help { Help }
import ./views/orbit_view { OrbitView }
import ./views/order_book { OrderBook }
import ./views/report { Report }
import ./views/share { Share }
import ./views/sky_view { SkyView }
import ./views/timeline { Timeline }

// The page pays only once the three years have been seen or skipped, and only for the commission
// that's chosen and the throw that's shown. That goes for any handler, even one that's added later.
claim before game.settle(commission, throw) {
  commission == game.commission
    and throw == game.throw
    and game.phase is :watching(playback)
    and playback.seen == last_tick
}

// There's no other way to be paid, or to change the saved winnings.
claim never uses Ledger.settle except [game.settle]
claim never uses Storage.set except [game.settle, tuning.keep]

view Page() {
  <div
    class="workshop dark"
    on.keydown.escape={hand.put_throw_back()}
    on.pointercancel={hand.lose(event)}
  >
    <header>
      <h1>"Make the Sun Rise " <em>"Twice"</em></h1>
      <p class="premise">
        "Throw and spin a small planet, to make the strange day that was ordered."
      </p>
      <p class="purse"><Icon name={icons.crown}/>"{game.ledger.crowns()} of {all_fees} crowns"</p>
      <Share/>
      <Help/>
    </header>
    <OrderBook/>
    <main>
      <OrbitView/>
      <SkyView/>
      <Report/>
      <Controls/>
      <Timeline/>
    </main>
    <toasts.ToastList/>
    <tooltips.Tooltips/>
  </div>
}
