// Lemmas for the claims about who gets each position.
part of ordering

// Who gets a position doesn't depend on the order of the items that are waiting for it.
proof fn choice_ignores_order(
  chosen: Int,
  before: [Size],
  after: [Size],
  by_score: [Contender],
  shortfalls: [Balance],
  owed: [Int],
  slots: [Attention],
  counts: [Counts],
  margin: Margin,
) {
  require is_permutation(after, before), 0 < slots.size <= counts.size, shortfalls.size == owed.size
  require every index in before { index < by_score.size }
  require every contender in by_score { contender.group < owed.size }
  require is_choice(chosen, before, by_score, shortfalls, owed, slots, counts, margin)

  claim is_choice(chosen, after, by_score, shortfalls, owed, slots, counts, margin)

  prove every first in after {
    every own in owed {
      priority(own, owed_in_reach(first, after, by_score, owed, margin), slots, counts)
        == priority(own, owed_in_reach(first, before, by_score, owed, margin), slots, counts)
    }
  } by {
    permutation_filter(
      after,
      before,
      other => by_score[first].score - by_score[other].score <= margin,
    )
    permutation_filter(
      after.filter(other => by_score[first].score - by_score[other].score <= margin),
      before.filter(other => by_score[first].score - by_score[other].score <= margin),
      other => is_rival(other, first, by_score),
    )
  }
}

// Moving a waiting item up leaves the positions above it rightly filled.
proof fn earlier_choices_stand(
  position: Int,
  before: [Size],
  after: [Size],
  by_score: [Contender],
  shortfalls: [Balance],
  slots: [Attention],
  counts: [Counts],
  margin: Margin,
) {
  require 0 <= position < slots.size <= before.size,
    after.size == before.size,
    slots.size <= counts.size
  require identical(after[..position], before[..position])
  require is_permutation(after[position..], before[position..])
  require every index in before { index < by_score.size }
  require every index in after { index < by_score.size }
  require every contender in by_score { contender.group < shortfalls.size }
  require every at in 0..position {
    is_rightly_filled(at, before, by_score, shortfalls, slots, counts, margin)
  }

  claim every at in 0..position {
    is_rightly_filled(at, after, by_score, shortfalls, slots, counts, margin)
  } by {
    choice_ignores_order(
      before[at],
      before[at..],
      after[at..],
      by_score,
      shortfalls,
      owed_after(before[..at], by_score, shortfalls, slots),
      slots[at..],
      counts[at..],
      margin,
    )
  }
}

// The waiting items are in score order, so those in reach are the first `reach` of them.
proof fn choice_in_reach(
  chosen: Int,
  waiting: [Size],
  reach: Int,
  by_score: [Contender],
  shortfalls: [Balance],
  barriers: [Size],
  owed: [Balance],
  amounts: [Int],
  slots: [Attention],
  counts: [Counts],
  margin: Margin,
) {
  require 0 <= chosen < reach <= waiting.size,
    0 < slots.size <= counts.size,
    amounts.size == owed.size,
    shortfalls.size == owed.size
  require every index in waiting { index < by_score.size }
  require every contender in by_score { contender.group < owed.size }
  require every group, amount in owed { amounts[group] == amount.units }
  require every j in 0..waiting.size {
    every i in 0..j { waiting[i] < waiting[j] }
  }

  require every at, index in waiting {
    (at < reach) == (by_score[waiting[0]].score - by_score[index].score <= margin)
  }

  require are_barriers(barriers, by_score, shortfalls)
  require is_pick(chosen, waiting[..reach], by_score, barriers, owed, slots, counts)

  claim is_choice(waiting[chosen], waiting, by_score, shortfalls, amounts, slots, counts, margin)

  filter_all(
    waiting[..reach],
    other => by_score[waiting[0]].score - by_score[other].score <= margin,
  )
  filter_none(
    waiting[reach..],
    other => by_score[waiting[0]].score - by_score[other].score <= margin,
  )
  filter_join(
    waiting[..reach],
    waiting[reach..],
    other => by_score[waiting[0]].score - by_score[other].score <= margin,
  )
  prove identical(waiting[..reach] + waiting[reach..], waiting)
  prove identical(
    owed_in_reach(waiting[0], waiting, by_score, amounts, margin),
    owed_to_rivals(waiting[..reach], by_score, owed),
  )

  prove every index in waiting {
    is_held(index, waiting[0], by_score, shortfalls) == (barriers[index] > waiting[0])
  }
}
