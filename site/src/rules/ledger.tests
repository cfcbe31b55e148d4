const two_dawns = Throw { speed: 300, heading: 90, spin: 300, cottage: 0 }

test "a commission pays once, and remembers the throw that first met it" {
  var ledger = Ledger()
  expect ledger.settle(:two_dawns, two_dawns)
  expect not ledger.settle(:two_dawns, Throw { ..two_dawns, cottage: 10 })
  expect ledger.crowns() == 10
  expect ledger.winning_throw(:two_dawns) == two_dawns
}

test "a lost planet earns nothing, and nor does the wrong kind of day" {
  var ledger = Ledger()
  expect not ledger.settle(:two_dawns, Throw { ..two_dawns, speed: 500 })
  expect not ledger.settle(:two_dawns, Throw { ..two_dawns, speed: 0 })
  expect not ledger.settle(:double_sunrise, two_dawns)
  expect ledger.crowns() == 0
}

fn all_paid_but(open: [Commission]) -> Ledger {
  paid = Commission.all.filter(commission => not open.has(commission))
  Ledger { awards: paid.map(commission => Award { commission, throw: two_dawns }) }
}

test "the next commission is one that's still open" {
  expect all_paid_but([:two_dawns, :three_noons]).next_open(:shy_sun) == :three_noons
  expect all_paid_but([:two_dawns]).next_open(:shy_sun) == :two_dawns
  expect all_paid_but([]).next_open(:shy_sun) is none
}

test "a ledger reads back as it was saved" (ledger: Ledger) {
  expect Ledger.read(json.encode(ledger)) == ledger
}

type Entry = sound(Award) | unknown_commission(Throw) | too_fast(Award) | not_an_award(Int)

fn Entry.saved(self) -> Text {
  match self {
    :sound(award) => json.encode(award)
    :unknown_commission(throw) => `{"commission":"supper","throw":` + json.encode(throw) + "}"
    :too_fast(award) => json.encode(award).replace(`"speed":`, `"speed":999`)
    :not_an_award(number) => "{number}"
  }
}

test "each commission keeps its first sound award, whatever is saved around it" (
  entries: List<Entry>,
) {
  text = `{"awards":[` + entries.map(entry => entry.saved()).join(",") + "]}"
  ledger = Ledger.read(text) else Ledger()
  sound = entries.filter_map(entry => if entry is :sound(award) { award } else { none })
  for commission in Commission.all {
    first = sound.first_where(award => award.commission == commission)
    expect ledger.winning_throw(commission) == first?.throw
  }

  expect is_damaged(text) == (ledger.awards.size < entries.size)
}
