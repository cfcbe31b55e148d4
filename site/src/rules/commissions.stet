// What can be ordered, and how it's judged. The judge is given the ordered events and their times,
// and knows nothing of the throw that made them.
import json { Json }
import ./calendar { year_of }
import ./findings { crossings, dawns_by_year }
import ./record { Event }
import ./terms

pub table Commission | title: Str              | fee: u16 {
  double_sunrise     | "A double sunrise"      | 20
  two_dawns          | "Two dawns a year"      | 10
  lingering_noon     | "A noon that lingers"   | 20
  western_dawn       | "Dawn in the west"      | 10
  shy_sun            | "A shy sun"             | 20
  endless_day        | "A day without end"     | 30
  three_noons        | "Three noons"           | 40
  encore             | "An encore at each end" | 50
}

pub Commission is Json

pub const first_commission = Commission.double_sunrise
pub const all_fees = Commission.all.sum(commission => Int(commission.fee))

pub fn Commission.is_met(self, events: [Event]) -> Bool {
  claim if self == :double_sunrise { result == terms.double_sunrise(events) }
  claim if self == :two_dawns { result == terms.two_dawns(events) }
  claim if self == :lingering_noon { result == terms.lingering_noon(events) }
  claim if self == :western_dawn { result == terms.western_dawn(events) }
  claim if self == :shy_sun { result == terms.shy_sun(events) }
  claim if self == :endless_day { result == terms.endless_day(events) }
  claim if self == :three_noons { result == terms.three_noons(events) }
  claim if self == :encore { result == terms.encore(events) }

  // Nobody pays for a cottage that never saw the sun rise.
  claim if result {
    any event in events { event.is_sunrise() }
  }

  match self {
    :double_sunrise => findings.first_double_sunrise(crossings(events)) is not none
    :two_dawns => has_two_dawns_a_year(events)
    :lingering_noon => findings.first_lingering_noon(events) is not none
    :western_dawn => has_dawn_each_year(events) and findings.first_eastern_dawn(events) is none
    :shy_sun => has_dawn_each_year(events) and findings.first_noon(events) is none
    :endless_day =>
      crossings(events).last() is some(last) and last.is_sunrise() and year_of(last.at) == 1
    :three_noons => findings.first_day_of_three_noons(events) is not none
    :encore => findings.first_encore(crossings(events)) is not none
  }
}

fn has_two_dawns_a_year(events: [Event]) -> Bool { dawns_by_year(events).all(dawns => dawns == 2) }

fn has_dawn_each_year(events: [Event]) -> Bool { dawns_by_year(events).all(dawns => dawns > 0) }
