// Which commission and throw the page opens with, and keeping those in step with what's set.
//
// A link in the address comes first, and then the tab's own storage. Tuning goes to the storage,
// since a browser limits how often the address can change, and a long drag would leave it behind.
import router
import widgets/toasts
import ./game
import ./hand
import ./rules/commissions { first_commission }
import ./rules/link { Link }
import ./rules/throw { first_throw }

const tuning_key = "tuning"
const first_setting = Link { commission: first_commission, throw: first_throw }

live setting = Link { commission: game.commission, throw: hand.settled_throw }

var has_opened = false

fn setting_to_open() -> Link {
  code = router.query("throw") else Storage.get(:session, tuning_key) else return first_setting
  Link.parse(code) else first_setting
}

task open_setting {
  if router.query("throw") is some(code) and Link.parse(code) is none {
    toasts.show("The throw in that link couldn't be read.", kind: :warning)
  }

  opened = setting_to_open()
  game.choose(opened.commission)
  game.aim(opened.throw)
  @has_opened = true
}

task follow_setting {
  run while @has_opened
  restart on @setting, router.url

  loop {
    if setting_to_open() != @setting { keep(@setting) }

    // Back can wake this page as it was left, after a later one in the tab has kept its own.
    await Window.wait_for(["pageshow"])
  }
}

fn keep(tuned: Link) {
  // The winnings are in another area, so this can't touch them.
  claim before Storage.set(area, _, _) { area == :session }

  if not Storage.set(:session, tuning_key, tuned.code()) {
    router.replace("?throw={tuned.code()}")
  } else if router.query("throw") is not none {
    router.replace("?")
  }
}
