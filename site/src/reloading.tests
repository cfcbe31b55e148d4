// What a reload brings back.
import test_tabs { BrowserTab, css, wait }
import ./playing {
  choose, headline, mercury_readings, open_page, purse, readings, set_throw, shown_date, text_of,
  throw_and_skip,
}
import ./rules/commissions { Commission }
import ./rules/link { Link }
import ./rules/throw { Throw }
import ./rules/throws { link_of, mercury }

with test_tabs

const opening_setting = "A double sunrise | 30.0 km/s | 62° | 2.15 turns a year | starts at 06:28"

const mercury_setting = "An encore at each end | {mercury_readings}"

fn setting(tab: BrowserTab) -> Text {
  "{text_of(tab, "[aria-selected=true] .title")} | {readings(tab)}"
}

fn state(tab: BrowserTab) -> (Text, Text, Text) { (setting(tab), headline(tab), purse(tab)) }

test "a reload keeps the commission and the throw, before a win and after it" {
  tab = open_page()
  choose(tab, "An encore at each end")
  set_throw(tab, speed: 267, spin: 150)
  tab.reload()
  expect state(tab) == (mercury_setting, "Ready to throw", "0 of 200 crowns")
  throw_and_skip(tab)
  expect state(tab) == (mercury_setting, "Commission fulfilled", "50 of 200 crowns")
  tab.reload()
  expect state(tab) == (mercury_setting, "Ready to throw", "50 of 200 crowns")
}

test "tuning outlasts the link that was opened or copied, and each tab keeps its own" {
  tab = open_page("/?throw=encore.267.90.155.0")
  tab.type("Spin", "150")
  tab.reload()
  expect setting(tab) == mercury_setting
  tab.click("Copy a link to this throw")
  link = tab.copied() else panic("no link was copied")
  tab.type("Spin", "151")
  tab.reload()
  expect tab.value("Spin") == "151"

  friend = open_page(link[link.find_last('/') else 0..])
  expect setting(friend) == mercury_setting
  expect setting(open_page()) == opening_setting
  friend.type("Spin", "149")
  tab.reload()
  friend.reload()
  expect (tab.value("Spin"), friend.value("Spin")) == ("151", "149")
}

test "a reload during a winning flight calls the planet back, unpaid" {
  tab = open_page("/?throw={mercury}")
  tab.click("Throw")
  wait(6s)
  expect shown_date(tab).starts_with("Year 1") and tab.count(css(".diary li")) > 0
  tab.reload()
  tab.set_frame_rate(1)
  wait(40s)
  expect state(tab) == (mercury_setting, "Ready to throw", "0 of 200 crowns")
  expect tab.count(css(".diary li")) == 0
}

test "a throw that would be lost comes back with its warning, even once it's been thrown" {
  tab = open_page("/?throw={mercury}")
  tab.type("Speed", "500")
  if each(false, true) { tab.click("Throw") }
  tab.reload()
  expect (tab.value("Speed"), headline(tab)) == ("500", "This throw would escape")
}

// Each slide is eight moves. Over 15 seconds, that's more changes than a browser lets a page make
// to its address.
fn drag_about(tab: BrowserTab, target: Str) {
  box = tab.bounding_box(css(target))
  tab.finger_down(css(target), 0.75 * box.width, 0.4 * box.height)
  for slide in 0..50 {
    wait(300ms)
    tab.finger_move(css(target), (0.3 + F64(slide % 2) * 0.35) * box.width, 0.4 * box.height)
  }

  tab.finger_up()
}

test "a long drag is kept as it was let go, a canceled one isn't, and Back gains no steps" {
  set_time_limit(120s)
  tab = open_page("/?throw={mercury}")
  tab.visit("/")
  drag_about(tab, each("#orbit", "#knob-spin"))
  let_go = setting(tab)
  tab.reload()
  expect setting(tab) == let_go and let_go != opening_setting

  tab.point_at(css("#orbit"), 60.0, 60.0)
  tab.pointer_down()
  tab.point_at(css("#orbit"), 90.0, 250.0)
  expect setting(tab) != let_go
  tab.press("escape")
  tab.pointer_up()
  tab.reload()
  expect setting(tab) == let_go
  tab.back()
  expect tab.address() == "/?throw={mercury}"
}

// All that a player can do to the commission, the throw or the address.
type Step =
  | choose(Commission)
  | slide(Throw)
  | nudge
  | fling
  | twist
  | cancel_drag
  | copy_link_in_drag
  | take_next_step
  | watch_winner
  | copy_link
  | open(Link)
  | open_broken_link
  | reload

type Steps = List<Step> where it.size <= 4

fn begin_drag(tab: BrowserTab, canvas: Str) {
  tab.point_at(css(canvas), 60.0, 20.0)
  tab.pointer_down()
  tab.point_at(css(canvas), 140.0, 60.0)
}

fn take_step(tab: BrowserTab, step: Step) {
  match step {
    :choose(commission) => choose(tab, commission.title)
    :slide(to) =>
      set_throw(tab, speed: to.speed, heading: to.heading, spin: to.spin, cottage: to.cottage)
    :nudge => tab.click("Increase cottage")
    :fling | :twist => {
      begin_drag(tab, if step == :fling { "#orbit" } else { "#close-up" })
      tab.pointer_up()
    }
    :cancel_drag | :copy_link_in_drag => {
      begin_drag(tab, "#orbit")
      if step == :copy_link_in_drag { tab.press_in("Copy a link to this throw", "enter") }
      tab.press("escape")
      tab.pointer_up()
    }
    :take_next_step => tab.click(css(".next"))
    :watch_winner => if tab.is_visible("Watch your winning throw") {
      tab.click("Watch your winning throw")
    }
    :copy_link => tab.click("Copy a link to this throw")
    :open(link) => {
      tab.visit("/?throw={link.code()}")
      expect ["Speed", "Heading", "Spin", "Cottage"].map(knob => tab.value(knob)).join(".")
        == link.code().cut('.').1
      expect setting(tab).starts_with(link.commission.title)
    }
    :open_broken_link => {
      tab.visit("/?throw=supper")
      expect tab.is_visible("The throw in that link couldn't be read.")
        and setting(tab) == opening_setting
    }
    :reload => expect_harmless_reload(tab)
  }
}

fn expect_harmless_reload(tab: BrowserTab) {
  (before, _, crowns) = state(tab)
  tab.reload()
  expect setting(tab) == before and purse(tab) == crowns
  expect text_of(tab, ".next") == "Throw" and tab.count(css(".diary li")) == 0
}

test "a reload changes no setting and pays nothing, whatever came before" (steps: Steps) {
  set_time_limit(120s)
  tab = open_page()
  for step in steps { take_step(tab, step) }
  expect_harmless_reload(tab)
}

test "a reload changes nothing after each way to set a throw, whatever the address holds" {
  set_time_limit(120s)
  tab = open_page()
  first: Step = each(:nudge, :open(link_of(mercury)), :open_broken_link, :copy_link)
  changes: List<Step> = [
    :choose(:shy_sun), :nudge, :fling, :twist, :cancel_drag, :copy_link_in_drag,
  ]
  for change in changes {
    for step in [first, change, :reload] { take_step(tab, step) }
  }
}

test "a reload changes nothing after moving on from a win, or calling up a winning throw" {
  tab = open_page("/?throw={mercury}")
  throw_and_skip(tab)
  tab.click("Next commission")
  expect_harmless_reload(tab)
  set_throw(tab)
  choose(tab, "An encore at each end")
  tab.click("Watch your winning throw")
  expect_harmless_reload(tab)
  expect setting(tab) == mercury_setting
}
