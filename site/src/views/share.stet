// Sending a throw to a friend, and opening one that was sent.
import browser
import icons { Icon }
import router
import widgets/toasts
import ../game
import ../rules/link { Link }

task open_shared_throw {
  code = router.query("throw") else return
  link = Link.parse(code) else {
    toasts.show("The throw in that link couldn't be read.", kind: :warning)
    return
  }

  game.choose(link.commission)
  game.aim(link.throw)
}

action copy_link() {
  skip if running

  code = Link { commission: game.commission, throw: game.throw }.code()
  router.replace("?throw={code}")
  if await Clipboard.write(window.location.href) {
    toasts.show("A link to this throw was copied.", kind: :success)
  } else {
    toasts.show("To share this throw, copy the page's address.")
  }
}

pub view Share() {
  <button
    class="ghost icon"
    aria-label="Copy a link to this throw"
    data-tip="Copy a link to this throw"
    on.click={copy_link()}
  >
    <Icon name={icons.link}/>
  </button>
}
