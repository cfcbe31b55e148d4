// What the page makes of saved winnings, whatever state they're in.
import test_tabs { BrowserTab, css, open_blank_tab }
import ./playing { choose, detail, headline, open_page, purse, set_throw, text_of, throw_and_skip }
import ./rules/throws { mercury }

with test_tabs

const winner = `{"speed":300,"heading":90,"spin":300,"cottage":0}`
const damage_notice = "Some of your saved winnings couldn't be read."

fn award(commission: Str, throw: Str = winner) -> Text {
  `{"commission":"` + commission + `","throw":` + throw + "}"
}

fn saved_text(awards: [Text]) -> Text { `{"awards":[` + awards.join(",") + "]}" }

fn open_with(saved: Str) -> BrowserTab {
  tab = open_blank_tab()
  tab.store(:local, "ledger", saved)
  tab.visit("/")
  tab.set_frame_rate(4)
  tab
}

fn win_two_dawns(tab: BrowserTab) {
  choose(tab, "Two dawns a year")
  set_throw(tab, spin: 300)
  throw_and_skip(tab)
  expect detail(tab).ends_with("You earn 10 crowns.")
}

test "saved winnings are read back, each with its own throw" {
  encore_winner = `{"speed":267,"heading":90,"spin":150,"cottage":0}`
  tab = open_with(saved_text([award("encore", encore_winner), award("two_dawns")]))
  expect purse(tab) == "60 of 200 crowns"
  expect text_of(tab, ".fee") == "20 | Paid | 20 | 10 | 20 | 30 | 40 | Paid"
  for (title, spin) in [("An encore at each end", "150"), ("Two dawns a year", "300")] {
    choose(tab, title)
    tab.click("Watch your winning throw")
    expect tab.value("Spin") == spin
  }
}

fn expect_fresh_start(damaged: Str) {
  tab = open_with(damaged)
  expect (purse(tab), headline(tab)) == ("0 of 200 crowns", "Ready to throw")
  expect tab.is_visible(damage_notice)
  throw_and_skip(tab)
  expect tab.stored(:local, "ledger") == damaged
  win_two_dawns(tab)
  expect tab.stored(:local, "ledger.unread") == damaged
  expect tab.stored(:local, "ledger") == saved_text([award("two_dawns")])
  tab.reload()
  expect purse(tab) == "10 of 200 crowns" and not tab.is_visible(damage_notice)
}

test "winnings that aren't a ledger count as none, and are set aside at the next win" {
  set_time_limit(120s)
  expect_fresh_start(each("", "null", `{"awards":7}`, `{"awards":[{"commission":"encore","thr`))
}

test "an award that pays twice, or has a commission or a throw that can't be, is set aside alone" {
  set_time_limit(120s)
  bad_award = each(
    award("encore"),
    award("supper"),
    award("shy_sun", winner.replace(`"speed":300`, `"speed":501`)),
    award("shy_sun", winner.replace(`,"cottage":0`, "")),
  )
  damaged = saved_text([award("encore"), bad_award])
  tab = open_with(damaged)
  expect purse(tab) == "50 of 200 crowns" and tab.is_visible(damage_notice)
  throw_and_skip(tab)
  expect tab.stored(:local, "ledger") == damaged
  win_two_dawns(tab)
  expect tab.stored(:local, "ledger.replaced") == damaged
  expect tab.stored(:local, "ledger") == saved_text([award("encore"), award("two_dawns")])
  tab.reload()
  expect purse(tab) == "60 of 200 crowns" and not tab.is_visible(damage_notice)
}

test "an award that can't be read costs no other, and the player is told" {
  tab = open_with(saved_text([award("encore"), award("supper"), award("shy_sun")]))
  expect purse(tab) == "70 of 200 crowns"
  expect tab.is_visible(damage_notice)
}

test "winnings that are damaged during a flight don't stop it from being paid" {
  tab = open_with(saved_text([award("encore")]))
  choose(tab, "Two dawns a year")
  set_throw(tab, spin: 300)
  tab.click("Throw")
  tab.store(:local, "ledger", "scribble", is_heard: each(true, false))
  tab.click("Skip to the verdict")
  expect detail(tab).ends_with("You earn 10 crowns.")
  expect tab.stored(:local, "ledger.unread") == "scribble"
}

test "the player is told of damage that's done while the page is open" {
  tab = open_with(saved_text([]))
  tab.store(:local, "ledger", saved_text([award("encore")]))
  expect purse(tab) == "50 of 200 crowns" and not tab.is_visible(damage_notice)
  tab.store(:local, "ledger", saved_text([award("encore"), award("supper")]))
  expect purse(tab) == "50 of 200 crowns" and tab.is_visible(damage_notice)
}

test "a saved award is taken on trust, but its throw is judged afresh and earns no more" {
  (speed, verdict) = each(("300", "Not the day that was ordered"), ("500", "The planet escaped"))
  saved = saved_text([award("double_sunrise", winner.replace(`"speed":300`, `"speed":` + speed))])
  tab = open_with(saved)
  tab.click("Watch your winning throw")
  if speed == "300" { tab.click("Skip to the verdict") }
  expect (headline(tab), purse(tab)) == (verdict, "20 of 200 crowns")
  expect tab.stored(:local, "ledger") == saved
}

test "a win that can't be saved says so, and costs no earlier award" {
  saved = saved_text([award("encore")])
  tab = open_with(saved)
  tab.set_storage_full(true)
  win_two_dawns(tab)
  expect purse(tab) == "60 of 200 crowns"
  expect tab.has_text(css("[role=alert]"), "couldn't be saved")
  expect tab.stored(:local, "ledger") == saved
}

test "a win that couldn't be saved is tried again at the next verdict, even if that's a miss" {
  (has_second_verdict, crowns) = each((true, 50), (false, 0))
  tab = open_page("/?throw={mercury}")
  tab.set_storage_full(true)
  throw_and_skip(tab)
  expect purse(tab) == "50 of 200 crowns"
  tab.set_storage_full(false)
  tab.type("Spin", "300")
  if has_second_verdict {
    throw_and_skip(tab)
    expect headline(tab) == "Not the day that was ordered"
  }

  tab.reload()
  expect purse(tab) == "{crowns} of 200 crowns"
}

test "a tab whose save failed never erases another tab's win, and goes on saying that it can't save" {
  tab = open_with(saved_text([]))
  tab.set_storage_full(true)
  win_two_dawns(tab)
  tab.set_storage_full(false)
  tab.store(:local, "ledger", saved_text([award("encore")]))
  choose(tab, "Dawn in the west")
  set_throw(tab, spin: 0)
  throw_and_skip(tab)
  expect purse(tab) == "20 of 200 crowns" and tab.has_text(css("[role=alert]"), "couldn't be saved")
  expect tab.stored(:local, "ledger") == saved_text([award("encore")])
}
