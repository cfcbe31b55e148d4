// What a player has earned.
import json { Json }
import ./commissions { Commission }
import ./observe { outcome_of }
import ./orbit { fate_of }
import ./throw { Throw }

pub data Award { commission: Commission, throw: Throw }
pub Award is Json

pub type Ledger { awards: List<Award> = [] }
  // No commission is paid for twice.
  // allow(slow-guard): There are only eight commissions.
  claim every later in 0..@awards.size {
    every earlier in 0..later { @awards[earlier].commission != @awards[later].commission }
  }

pub Ledger is Json

pub fn Ledger.new() -> Ledger { Ledger {} }

pub fn Ledger.crowns(self) -> Int { @awards.sum(award => Int(award.commission.fee)) }

pub fn Ledger.has_paid(self, commission: Commission) -> Bool {
  @awards.any(award => award.commission == commission)
}

pub fn Ledger.winning_throw(self, commission: Commission) -> Throw? {
  @awards.first_where(award => award.commission == commission)?.throw
}

// The first commission after this one that's still open, going round to the start if need be.
pub fn Ledger.next_open(self, after: Commission) -> Commission? {
  open = Commission.all.filter(commission => not @has_paid(commission))
  open.min_by(commission => (Int(commission) <= Int(after), Int(commission)))
}

// Returns whether the throw has earned the commission's fee.
pub fn Ledger.settle(edit self, commission: Commission, throw: Throw) -> Bool {
  claim result
    == (not (old self).has_paid(commission)
      and outcome_of(throw) is :seen(_, record)
      and commission.is_met(record.events))
  claim if result {
    @crowns() == (old self).crowns() + commission.fee and @has_paid(commission)
  }

  claim if not result { identical(self, old self) }

  // A throw that escapes or hits the star earns nothing, and no throw costs an earlier award.
  claim if fate_of(throw) is :lost(_) { identical(self, old self) }
  claim every award in old @awards { @awards.has(award) }

  :seen(_, record) = outcome_of(throw) else return false
  if @has_paid(commission) or not commission.is_met(record.events) { return false }
  @awards.push(Award { commission, throw })
  true
}
