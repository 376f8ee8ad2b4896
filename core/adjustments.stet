// Measures how a finished ranking differs from plain score order.
part proofs/adjustments

import ./ledger { Attention }
import ./ordering { Margin, Score }

// Returns, for each score, the least that has to be added to it for the list to be in order.
pub fn boosts(shown: [Score]) -> List<Margin> {
  proved require every j in 0..shown.size {
    every i in 0..j { shown[j].units - shown[i].units <= Int.max_value() }
  }

  claim result.size == shown.size
  claim every at, boost in result { is_best_from(at, shown[at].units + boost.units, shown) }

  var amounts = List.filled(shown.size, Margin(0))
  var best_below = Score.units(Int.min_value())
  for position, score in reverse shown {
    invariant if position < shown.size {
      is_best_from(position, best_below.units, shown)
    } else {
      best_below.units == Int.min_value()
    }

    // The boosts from `position` down are finished.
    invariant every at in position..shown.size {
      is_best_from(at, shown[at].units + amounts[at].units, shown)
    }

    best_below = max(best_below, score)
    amounts[position] = best_below - score
  }

  amounts
}

// Returns how much lower the mean score is in `shown` than in `plain`, when each position is
// weighted by its attention.
pub fn relevance_lost(plain: [Score], shown: [Score], attention: [Attention]) -> Score {
  require plain.size == shown.size
  proved require is_near(plain, shown, Int.max_value())
  proved require attention.sum(earns => earns.units) <= Int.max_value()

  claim is_mean_loss(result.units, plain, shown, attention.first_items(shown.size))

  var lost: i128 = 0, weight: i128 = 0
  for position, earns in attention.first_items(shown.size) {
    invariant lost == weighted_loss(plain, shown, attention[..position])
    invariant weight == attention[..position].sum(amount => amount.units)
    invariant -Int.max_value() * weight <= lost <= Int.max_value() * weight

    lost += (i128(plain[position].units) - shown[position].units) * earns.units
    weight += earns.units
  }

  if weight == 0 { return 0 }
  mean = lost.div_round(weight, :half_even) else panic("the weight is positive")
  Score.units(Int(mean))
}

// Whether `best` is the highest of the scores from `at` down.
pub spec fn is_best_from(at: Int, best: Int, shown: [Score]) -> Bool {
  (every below in at..shown.size { shown[below].units <= best })
    and any below in at..shown.size { shown[below].units == best }
}

// Whether each position's score is within the margin of the one that plain order would put there.
pub spec fn is_near(plain: [Score], shown: [Score], margin: Int) -> Bool {
  plain.size == shown.size
    and every at in 0..shown.size { -margin <= plain[at].units - shown[at].units <= margin }
}

// Whether `mean` is the loss for each unit of the slots' attention, to the nearest unit of score.
pub spec fn is_mean_loss(mean: Int, plain: [Score], shown: [Score], slots: [Attention]) -> Bool {
  weight = slots.sum(earns => earns.units)
  if weight == 0 { return mean == 0 }
  -weight <= 2 * (mean * weight - weighted_loss(plain, shown, slots)) <= weight
}

// The sum, over the slots, of the score that each one lost times its attention.
pub spec fn weighted_loss(plain: [Score], shown: [Score], slots: [Attention]) -> Int {
  earns = slots.last() else return 0
  at = slots.size - 1
  gap = (plain.get(at) else 0).units - (shown.get(at) else 0).units
  weighted_loss(plain, shown, slots[..at]) + gap * earns.units
}

pub spec fn never_rises(attention: [Attention]) -> Bool {
  every at in 1..attention.size { attention[at] <= attention[at - 1] }
}
