// The pre-money valuations at which notes would switch terms, if all else stayed the same.
// switch_search finds them, and refusal_search finds those at which the round would be refused.
import big { Integer }
import ./cap_table { Overpromised }
import ./conversion { Term }
import ./ownership { keeps_promises }
import ./refusal_search { is_refused_up_to }
import ./switch_search { is_last_on_discount }
import ./terms { Amount, Terms }

pub data Switch {
  valuation: Integer,  // In cents. The note takes its discount up to this, and its cap above it.
  is_refused: Bool,    // At this valuation and below, the terms would promise too much.
}

// Returns a switch for each note, or none for a note that has no cap.
pub fn find(terms: Terms) -> List<Switch?> {
  require terms.pool_percent < 100
  claim terminates
  claim never panics except ["deep recursion"]
  claim result.size == terms.notes.size
  claim every i in 0..terms.notes.size {
    is_last_on_discount(terms, terms.notes[i], result[i]?.valuation)
  }

  claim every found in result {
    if found is some(switch) {
      switch.is_refused == is_refused_up_to(terms, switch.valuation.value())
    }
  }

  valuations = switch_search.each_last_on_discount(terms)
  limit = refusal_search.highest_refused(terms, valuations.filter_map(valuation => valuation))
  valuations.map(found => {
    valuation = try found
    Switch { valuation, is_refused: limit is some(highest) and valuation.compare(highest) <= 0 }
  })
}

// Settle the round at any valuation, its own included, and a note is reported on its cap just when
// that valuation is above the note's switch.
pub proof fn round_switches_there(terms: Terms, pre_money: Amount) {
  spec moved = Terms { ..terms, pre_money }

  require terms.pool_percent < 100

  claim if find(terms) returns switches {
    if cap_table.settle(moved) returns settled {
      every i in 0..terms.notes.size {
        is_on_its_side(settled.notes[i].term, switches[i], pre_money.units)
      }
    }
  }

  if find(terms) returns switches {
    if cap_table.settle(moved) returns settled {
      prove every i in 0..terms.notes.size {
        is_on_its_side(settled.notes[i].term, switches[i], pre_money.units)
      } by {
        prove is_last_on_discount(terms, terms.notes[i], switches[i]?.valuation)
        prove keeps_promises(settled.split, terms, pre_money.units)
      }
    }
  }
}

// The round is refused at or below a switch that's marked, and solved at or above one that isn't.
pub proof fn refusal_is_foretold(terms: Terms, switch: Switch, pre_money: Amount) {
  spec moved = Terms { ..terms, pre_money }
  spec rise = pre_money.units - switch.valuation.value()

  require terms.pool_percent < 100
  require find(terms).has(switch)

  claim if cap_table.settle(moved) returns _ { not (switch.is_refused and rise <= 0) }
  claim if cap_table.settle(moved) fails Overpromised { .. } { switch.is_refused or rise < 0 }

  prove switch.is_refused == is_refused_up_to(terms, switch.valuation.value())
  refusal_search.refusal_covers_lower(terms, pre_money.units, switch.valuation.value())
  if cap_table.settle(moved) returns settled {
    refusal_search.refusal_reaches_down(terms, pre_money.units, settled.split)
  }

  if cap_table.settle(moved) fails Overpromised { split } {
    refusal_search.refusal_reaches_down(terms, pre_money.units, split)
  }
}

// The term is the one that the switch foretells for this valuation.
pub spec fn is_on_its_side(term: Term, found: Switch?, pre_money: Int) -> Bool {
  (term is :cap(_)) == (found is some(switch) and pre_money > switch.valuation.value())
}
