// Finds the valuations at which a round would be refused, among those that it's given.
import big { Integer }
import ./ownership { Split, keeps_promises }
import ./terms { Terms }

part proofs/refusal_search

// No valuation up to this one has a solution that leaves anything for the existing holders.
pub spec fn is_refused_up_to(terms: Terms, highest: Int) -> Bool {
  opaque

  every pre_money in 1..=highest {
    every split: Split {
      if keeps_promises(split, terms, pre_money) { split.left_over() <= 0 }
    }
  }
}

fn is_refused_at(terms: Terms, valuation: Integer) -> Bool {
  require valuation.sign() > 0
  claim result == is_refused_up_to(terms, valuation.value())

  split = ownership.divide(terms, valuation)
  proof refusal_reaches_down(terms, valuation.value(), split)
  split.is_overpromised()
}

// A round that's refused at one valuation is refused at every lower one, so a binary search will
// do. That saves solving the round again for every note.
pub fn highest_refused(terms: Terms, take valuations: List<Integer>) -> Integer? {
  claim every valuation in old valuations {
    is_refused_up_to(terms, valuation.value())
      == (result is some(highest) and valuation.value() <= highest.value())
  }

  valuations.sort_with((a, b) => a.compare(b) < 0)

  // The search relies on this order.
  prove every i in 0..valuations.size {
    every j in 0..i { valuations[j].value() <= valuations[i].value() }
  }

  // This is `partition_point`, written out so that the proof can see what each call returned.
  var refused = 0, end = valuations.size
  while refused < end {
    invariant refused == 0 or is_refused_up_to(terms, valuations[refused - 1].value())
    invariant end == valuations.size or not is_refused_up_to(terms, valuations[end].value())

    middle = (refused + end) / 2
    if is_refused_at(terms, valuations[middle]) { refused = middle + 1 } else { end = middle }
  }

  prove every i in 0..valuations.size {
    is_refused_up_to(terms, valuations[i].value())
      == (refused > 0 and valuations[i].value() <= valuations[refused - 1].value())
  } by {
    if refused > 0 {
      // The last refused valuation answers for those below it.
      refusal_covers_lower(terms, valuations[i].value(), valuations[refused - 1].value())
    }

    if i >= refused {
      // The first solved one answers for those above it.
      refusal_covers_lower(terms, valuations[refused].value(), valuations[i].value())
    }
  }

  valuations[..refused].last()
}
