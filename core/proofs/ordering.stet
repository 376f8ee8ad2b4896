// Lemmas for the claims about who gets each position.
part of ordering

// Who gets a position doesn't depend on the order of the unplaced items.
proof fn choice_ignores_order(
  chosen: Int,
  before: [Size],
  after: [Size],
  by_score: [Contender],
  shortfalls: [Balance],
  owed: [Int],
  slots: [Attention],
  counts: [Counts],
  margin: Margin,
) {
  require is_permutation(after, before), 0 < slots.size <= counts.size, shortfalls.size == owed.size
  require every index in before { index < by_score.size }
  require every contender in by_score { contender.group < owed.size }
  require is_choice(chosen, before, by_score, shortfalls, owed, slots, counts, margin)

  claim is_choice(chosen, after, by_score, shortfalls, owed, slots, counts, margin)

  prove every first in after {
    every own in owed {
      priority(own, owed_in_reach(first, after, by_score, owed, margin), slots, counts)
        == priority(own, owed_in_reach(first, before, by_score, owed, margin), slots, counts)
    }
  } by {
    permutation_filter(after, before, other => is_in_reach(other, first, by_score, margin))
  }
}

// Moving an unplaced item up leaves the positions above it rightly filled.
proof fn earlier_choices_stand(
  position: Int,
  before: [Size],
  after: [Size],
  by_score: [Contender],
  shortfalls: [Balance],
  slots: [Attention],
  counts: [Counts],
  margin: Margin,
) {
  require 0 <= position < slots.size <= before.size,
    after.size == before.size,
    slots.size <= counts.size
  require identical(after[..position], before[..position])
  require is_permutation(after[position..], before[position..])
  require every index in before { index < by_score.size }
  require every index in after { index < by_score.size }
  require every contender in by_score { contender.group < shortfalls.size }
  require every at in 0..position {
    is_rightly_filled(at, before, by_score, shortfalls, slots, counts, margin)
  }

  claim every at in 0..position {
    is_rightly_filled(at, after, by_score, shortfalls, slots, counts, margin)
  } by {
    choice_ignores_order(
      before[at],
      before[at..],
      after[at..],
      by_score,
      shortfalls,
      owed_after(before[..at], by_score, shortfalls, slots),
      slots[at..],
      counts[at..],
      margin,
    )
  }
}

// No item waits, if none of the first `size` slots earns more than the first.
proof fn none_waits(in_reach: [Int], size: Int, slots: [Attention], counts: [Counts]) {
  require in_reach.size <= size, 0 < slots.size <= counts.size
  require slots.first_items(size).count(earns => earns > slots[0]) == 0

  claim every own in in_reach {
    priority(own, in_reach, slots, counts) == if slots[0] > 0 { own } else { 0 }
  }

  // This spares a long search.
  prove every later in 0..min(size, slots.size) { slots.first_items(size)[later] <= slots[0] }
}

// The unplaced items are in score order, so those within the margin are the first `near` of them.
proof fn pick_is_choice(
  chosen: Int,
  unplaced: [Size],
  near: Int,
  by_score: [Contender],
  shortfalls: [Balance],
  barriers: [Size],
  owed: [Balance],
  amounts: [Int],
  slots: [Attention],
  counts: [Counts],
  margin: Margin,
) {
  require 0 <= chosen < near <= unplaced.size,
    0 < slots.size <= counts.size,
    amounts.size == owed.size,
    shortfalls.size == owed.size
  require every index in unplaced { index < by_score.size }
  require every contender in by_score { contender.group < owed.size }
  require every group, amount in owed { amounts[group] == amount.units }
  require every j in 0..unplaced.size {
    every i in 0..j { unplaced[i] < unplaced[j] }
  }

  require every at, index in unplaced {
    (at < near) == (by_score[unplaced[0]].score - by_score[index].score <= margin)
  }

  require is_real_list(by_score), are_barriers(barriers, by_score, shortfalls)
  require is_pick(chosen, unplaced[..near], by_score, barriers, owed, slots, counts)

  claim is_choice(unplaced[chosen], unplaced, by_score, shortfalls, amounts, slots, counts, margin)

  first = unplaced[0]
  filter_none(unplaced[near..], other => is_in_reach(other, first, by_score, margin))
  filter_join(
    unplaced[..near],
    unplaced[near..],
    other => is_in_reach(other, first, by_score, margin),
  )
  prove identical(
    unplaced[..near].filter(other => is_in_reach(other, first, by_score, margin)),
    unplaced[..near].filter(other => not is_out_of_reach(other, first, by_score)),
  )
  prove identical(unplaced[..near] + unplaced[near..], unplaced)
  prove identical(
    owed_in_reach(first, unplaced, by_score, amounts, margin),
    amounts_in_reach(unplaced[..near], by_score, owed),
  )

  prove every index in unplaced {
    is_held_by_mark(index, first, by_score, shortfalls) == is_held_back(index, first, barriers)
  }
}
