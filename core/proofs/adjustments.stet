// Lemmas for the claims about relevance.
part of adjustments

// If no score is above one that's higher by more than the margin, then each position's score is
// within the margin of what plain order would put there.
pub proof fn stays_near(plain: [Score], shown: [Score], margin: Int) {
  require is_permutation(shown, plain), shown.size == plain.size, margin >= 0
  require every j in 0..plain.size {
    every i in 0..j { plain[i] >= plain[j] }
  }

  require every j in 0..shown.size {
    every i in 0..j { shown[j].units - shown[i].units <= margin }
  }

  claim is_near(plain, shown, margin)

  prove every at in 0..shown.size { plain[at].units - shown[at].units <= margin } by {
    not_all_above(plain, shown, at)
  }

  prove every at in 0..shown.size { shown[at].units - plain[at].units <= margin } by {
    not_all_below(plain, shown, at)
  }
}

// The best `at + 1` scores don't fit in the `at` positions above.
proof fn not_all_above(plain: [Score], shown: [Score], at: Int) {
  require is_permutation(shown, plain), shown.size == plain.size, 0 <= at < plain.size
  require every i in 0..at { plain[i] >= plain[at] }

  claim any j in at..shown.size { shown[j] >= plain[at] }

  bar = plain[at]
  prove plain[..at + 1].count(score => score >= bar) == at + 1
  prove shown.count(score => score >= bar) > at
}

// Nor do the scores from `at` down fit in the positions below it.
proof fn not_all_below(plain: [Score], shown: [Score], at: Int) {
  require is_permutation(shown, plain), shown.size == plain.size, 0 <= at < plain.size
  require every j in at..plain.size { plain[j] <= plain[at] }

  claim any i in 0..at + 1 { shown[i] <= plain[at] }

  bar = plain[at]
  prove plain[at..].count(score => score <= bar) == plain.size - at
  prove shown.count(score => score <= bar) >= plain.size - at
}

// A weighted sum of gaps is no more than the largest gap allows.
proof fn loss_is_bounded(plain: [Score], shown: [Score], slots: [Attention], margin: Int) {
  require slots.size <= shown.size, is_near(plain, shown, margin)

  spec weight = slots.sum(earns => earns.units)
  claim -margin * weight <= weighted_loss(plain, shown, slots) <= margin * weight

  if slots.size > 0 {
    loss_is_bounded(plain, shown, slots[..slots.size - 1], margin)
  }
}

// So the mean is within the margin, even after it's rounded.
pub proof fn mean_is_near(
  mean: Int,
  plain: [Score],
  shown: [Score],
  slots: [Attention],
  margin: Int,
) {
  require slots.size <= shown.size, margin >= 0, is_near(plain, shown, margin)
  require is_mean_loss(mean, plain, shown, slots)

  claim -margin <= mean <= margin

  loss_is_bounded(plain, shown, slots, margin)
}

// Where attention never rises, no order does better than plain order.
pub proof fn plain_is_best(plain: [Score], shown: [Score], slots: [Attention]) {
  require is_permutation(shown, plain), slots.size <= shown.size, shown.size == plain.size
  require every j in 0..plain.size {
    every i in 0..j { plain[i] >= plain[j] }
  }

  claim if never_rises(slots) and slots.last() is some(least) {
    weighted_loss(plain, shown, slots) >= least.units * top_gap(plain, shown, slots.size)
  }

  claim if never_rises(slots) { weighted_loss(plain, shown, slots) >= 0 }

  if slots.size > 0 and never_rises(slots) {
    at = slots.size - 1
    plain_is_best(plain, shown, slots[..at])
    plain_top_adds_up_to_most(plain, shown, at)
  }
}

// How much more the first `count` scores add up to in plain order than as shown.
spec fn top_gap(plain: [Score], shown: [Score], count: Int) -> Int {
  require 0 <= count <= plain.size, count <= shown.size

  plain[..count].sum(score => score.units) - shown[..count].sum(score => score.units)
}

// No `count` of the scores add up to more than the best `count` do.
proof fn plain_top_adds_up_to_most(plain: [Score], shown: [Score], count: Int) {
  require is_permutation(shown, plain), 0 <= count <= shown.size, shown.size == plain.size
  require every j in 0..plain.size {
    every i in 0..j { plain[i] >= plain[j] }
  }

  claim top_gap(plain, shown, count) >= 0

  if count > 0 {
    bar = plain[count - 1].units

    // Both lists rise above the bar by the same total, and plain order has all of that at its top.
    permutation_sum(shown, plain, score => max(score.units - bar, 0))
    prove plain[count..].sum(score => max(score.units - bar, 0)) == 0
    prove plain[..count].sum(score => max(score.units - bar, 0))
      == plain[..count].sum(score => score.units - bar)
    prove shown[..count].sum(score => max(score.units - bar, 0))
      >= shown[..count].sum(score => score.units - bar)
  }
}
