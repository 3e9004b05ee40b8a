// One solution settles whether a round is refused at its valuation and at all the lower ones.
part of refusal_search

pub proof fn refusal_covers_lower(terms: Terms, low: Int, high: Int) {
  claim if low <= high and is_refused_up_to(terms, high) { is_refused_up_to(terms, low) }
}

pub proof fn refusal_reaches_down(terms: Terms, valuation: Int, split: Split) {
  require valuation > 0, keeps_promises(split, terms, valuation)
  claim (split.left_over() <= 0) == is_refused_up_to(terms, valuation)

  prove every pre_money in 1..=valuation {
    every lower: Split {
      if keeps_promises(lower, terms, pre_money) and lower.left_over() > 0 { split.left_over() > 0 }
    }
  } by {
    if keeps_promises(lower, terms, pre_money) and lower.left_over() > 0 {
      ownership.higher_valuation_is_solved(terms, pre_money, lower, valuation, split)
    }
  }
}
