// What a player has earned.
import json { Json }
import ./commissions { Commission, all_fees }
import ./observe { outcome_of }
import ./orbit { fate_of }
import ./throw { Throw }

pub data Award { commission: Commission, throw: Throw }
pub Award is Json

pub type Ledger { awards: List<Award> = [] }
  // No commission is paid for twice.
  // allow(slow-guard): There are only eight commissions.
  claim every later in 0..@awards.size {
    every earlier in 0..later { @awards[earlier].commission != @awards[later].commission }
  }
  // Nothing that's done to a ledger costs an award, or swaps the throw that won it.
  claim every method { @awards.starts_with(old @awards) }

pub Ledger is Json

pub fn Ledger.new() -> Ledger {
  claim result.awards.is_empty()

  Ledger {}
}

// Reads saved winnings. An award that's damaged or repeated is left out, and costs no other.
pub fn Ledger.read(text: Str) -> Ledger? {
  doc = json.parse(text) catch _ { return none }
  entries = doc.at("awards").items() catch _ { return none }
  var ledger = Ledger()
  for entry in entries {
    award = entry.decode<Award>() catch _ { continue }
    if not ledger.has_paid(award.commission) { ledger.awards.push(award) }
  }

  ledger
}

// Whether `Ledger.read` has to leave something out.
pub fn is_damaged(text: Str) -> Bool { json.try_decode<Ledger>(text) is none }

pub fn Ledger.crowns(self) -> Int {
  claim result
    == Commission.all.sum(commission => if @has_paid(commission) { Int(commission.fee) } else { 0 })

  // The purse never shows more than there is to win.
  claim 0 <= result <= all_fees

  proof counts_each_fee_once(@awards)
  @awards.sum(award => Int(award.commission.fee))
}

pub fn Ledger.has_paid(self, commission: Commission) -> Bool {
  @awards.any(award => award.commission == commission)
}

pub fn Ledger.winning_throw(self, commission: Commission) -> Throw? {
  claim (result is not none) == @has_paid(commission)
  claim every throw: Throw {
    (result == throw) == @awards.has(Award { commission, throw })
  }

  @awards.first_where(award => award.commission == commission)?.throw
}

// The first commission after this one that's still open, going round to the start if need be.
pub fn Ledger.next_open(self, after: Commission) -> Commission? {
  claim if result is some(next) { not @has_paid(next) }
  claim (result is none) == every commission: Commission { @has_paid(commission) }

  open = Commission.all.filter(commission => not @has_paid(commission))
  open.min_by(commission => (Int(commission) <= Int(after), Int(commission)))
}

// Returns whether the throw has earned the commission's fee.
pub fn Ledger.settle(edit self, commission: Commission, throw: Throw) -> Bool {
  claim result
    == (not (old self).has_paid(commission)
      and outcome_of(throw) is :seen(_, record)
      and commission.is_met(record.events))
  claim if result {
    @crowns() == (old self).crowns() + commission.fee and @has_paid(commission)
  }

  // The award keeps the throw that won it, and every other commission keeps the one that it had.
  claim if result { @winning_throw(commission) == throw }
  claim every other: Commission {
    if other != commission { @winning_throw(other) == (old self).winning_throw(other) }
  }

  claim if not result { identical(self, old self) }

  // A throw that escapes or hits the star earns nothing.
  claim if fate_of(throw) is :lost(_) { identical(self, old self) }

  :seen(_, record) = outcome_of(throw) else return false
  if @has_paid(commission) or not commission.is_met(record.events) { return false }
  @awards.push(Award { commission, throw })
  true
}

proof fn counts_each_fee_once(awards: [Award]) {
  require every later in 0..awards.size {
    every earlier in 0..later { awards[earlier].commission != awards[later].commission }
  }

  claim awards.sum(award => Int(award.commission.fee))
    == Commission.all.sum(commission => if awards.any(award => award.commission == commission) {
      Int(commission.fee)
    } else {
      0
    })

  if awards.size > 0 { counts_each_fee_once(awards[..awards.size - 1]) }
}
