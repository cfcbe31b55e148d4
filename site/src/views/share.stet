// Sending a throw to a friend. tuning.stet opens one that was sent.
import browser
import icons { Icon }
import router
import widgets/toasts
import ../game
import ../rules/link { Link }

action copy_link() {
  skip if running

  code = Link { commission: game.commission, throw: game.throw }.code()
  router.replace("?throw={code}")
  if await Clipboard.write(window.location.href) {
    toasts.show("A link to this throw was copied.", kind: :success)
  } else {
    toasts.show("To share this throw, copy the page's address.")
  }
}

pub view Share() {
  <button
    class="ghost icon"
    aria-label="Copy a link to this throw"
    data-tip="Copy a link to this throw"
    on.click={copy_link()}
  >
    <Icon name={icons.link}/>
  </button>
}
