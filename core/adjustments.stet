// Measures how a finished ranking differs from plain score order.
import ./ledger { Attention }
import ./ordering { Margin, Score }

// Returns, for each score, the least that has to be added to it for the list to be in order.
pub fn boosts(shown: [Score]) -> List<Margin> {
  claim result.size == shown.size
  claim every at, boost in result { is_best_from(at, shown[at].units + boost.units, shown) }

  var amounts = List.filled(shown.size, Margin(0))
  var best_below = Score.units(Int.min_value())
  for position, score in reverse shown {
    invariant amounts.size == shown.size
    invariant if position < shown.size {
      is_best_from(position, best_below.units, shown)
    } else {
      best_below.units == Int.min_value()
    }

    invariant every at in position..shown.size {
      is_best_from(at, shown[at].units + amounts[at].units, shown)
    }

    best_below = max(best_below, score)
    amounts[position] = best_below - score
  }

  amounts
}

// Returns how much lower the mean score is in `shown` than in `plain`, when each position is
// weighted by its attention. The sums fit as long as all the attention adds up to an Attention.
pub fn relevance_lost(plain: [Score], shown: [Score], attention: [Attention]) -> Score {
  require plain.size == shown.size

  var lost: i128 = 0, weight: i128 = 0
  for position, earns in attention.first_items(shown.size) {
    lost += (i128(plain[position].units) - shown[position].units) * earns.units
    weight += earns.units
  }

  if weight == 0 { return 0 }
  mean = lost.div_round(weight, :half_even) else panic("the weight is positive")
  Score.units(Int(mean))
}

// Whether `best` is the highest of the scores from `at` down.
pub spec fn is_best_from(at: Int, best: Int, shown: [Score]) -> Bool {
  (every below in at..shown.size { shown[below].units <= best })
    and any below in at..shown.size { shown[below].units == best }
}
