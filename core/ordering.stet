// Reorders one list in favor of the groups that are behind.
//
// The positions are filled from the top. Each goes to the group that's owed the most, among those
// with an item within the margin of the best item that's left. What a group is given comes off what
// it's owed, so its boost ends as soon as this list would pay it back.
part proofs/ordering

import ./ledger { Attention, Balance }

pub type Score = Decimal(9)
pub type Margin = Score where it >= 0

// An item, as far as ordering cares. `group` is an index into the shortfalls.
pub data Contender { group: Size, score: Score }

// Returns the indexes of `by_score`, which has the best first, in the order to show them.
pub fn balance(
  by_score: [Contender],
  shortfalls: [Balance],
  attention: [Attention],
  margin: Margin,
) -> List<Size> {
  proved require is_best_first(by_score)
  proved require every contender in by_score { contender.group < shortfalls.size }

  claim is_permutation(result, range_list(0, by_score.size))
  claim result.size == by_score.size and every index in result { index < by_score.size }
  claim every j in 0..result.size {
    every i in 0..j {
      may_precede(result[i], result[j], by_score, shortfalls, margin)
    }
  }

  claim if result.size > 0 and top_earns_most(attention) {
    is_neediest(result[0], by_score, shortfalls, margin)
  }

  // The positions that have attention are filled by the rule, and the rest by score.
  spec filled = attention.first_items(by_score.size)
  claim every at in 0..filled.size {
    is_rightly_filled(at, result, by_score, shortfalls, filled, margin)
  }

  claim every j in filled.size..result.size {
    every i in filled.size..j { result[i] < result[j] }
  }

  var order = List.filled_by(by_score.size, index => Size(index))
  var owed = shortfalls.map(shortfall => max(shortfall, 0))

  slots = attention.first_items(order.size)
  for position, earns in slots {
    // The items from `position` on are still waiting for a place, and stay in score order.
    invariant every j in position..order.size {
      every i in position..j { order[i] < order[j] }
    }

    invariant every group, amount in owed { 0 <= amount <= max(shortfalls[group], 0) }
    invariant if position == 0 {
      (every at, index in order { index == at })
        and every group, amount in owed { amount == max(shortfalls[group], 0) }
    } else if top_earns_most(attention) {
      is_neediest(order[0], by_score, shortfalls, margin)
    }

    invariant every group, amount in owed {
      amount.units
        == max(shortfalls[group].units - given_to(group, order[..position], by_score, slots), 0)
    }

    // The positions above are settled, however the waiting items are moved.
    invariant every at in 0..position {
      is_rightly_filled(at, order, by_score, shortfalls, slots, margin)
    }

    spec before = order
    spec amounts = owed_after(order[..position], by_score, shortfalls, slots)

    waiting = order[position..]
    in_reach = waiting[..count_in_reach(waiting, by_score, margin)]
    chosen = choose(in_reach, by_score, owed, slots[position..])

    proof choice_in_reach(
      chosen,
      waiting,
      in_reach.size,
      by_score,
      owed,
      amounts,
      slots[position..],
      margin,
    )

    group = by_score[waiting[chosen]].group
    owed[group] = max(owed[group] - earns, 0)
    order[position..position + chosen + 1].rotate_right(1)

    prove identical(order[..position], before[..position])
    prove is_permutation(order[position..], before[position..])
    prove order[position] == before[position + chosen]
    proof earlier_choices_stand(position, before, order, by_score, shortfalls, slots, margin)
    proof choice_ignores_order(
      order[position],
      before[position..],
      order[position..],
      by_score,
      amounts,
      slots[position..],
      margin,
    )
  }

  order
}

// Returns how many of the waiting items are within the margin of the first.
fn count_in_reach(waiting: [Size], by_score: [Contender], margin: Margin) -> Size {
  proved require waiting.size > 0 and every index in waiting { index < by_score.size }
  proved require every j in 0..waiting.size {
    every i in 0..j { by_score[waiting[i]].score >= by_score[waiting[j]].score }
  }

  claim 1 <= result <= waiting.size
  claim every at, index in waiting {
    (at < result) == (by_score[waiting[0]].score - by_score[index].score <= margin)
  }

  best = by_score[waiting[0]].score
  waiting.partition_point(index => is_within(margin, best, by_score[index].score))
}

// Returns the place in `in_reach` of the item that gets the first of `slots`.
fn choose(in_reach: [Size], by_score: [Contender], owed: [Balance], slots: [Attention]) -> Size {
  proved require in_reach.size > 0 and slots.size > 0
  proved require every index in in_reach { index < by_score.size }
  proved require every contender in by_score { contender.group < owed.size }

  claim is_pick(result, in_reach, by_score, owed, slots)
  claim result < in_reach.size
  claim every at in 0..result {
    owed[by_score[in_reach[at]].group] < owed[by_score[in_reach[result]].group]
  }

  claim if top_earns_most(slots) {
    every index in in_reach {
      owed[by_score[index].group] <= owed[by_score[in_reach[result]].group]
    }
  }

  // The earliest wins a tie, which is what keeps each group in score order.
  neediest = in_reach.find_max_by(index => owed[by_score[index].group])
    else panic("the best item is always in reach")

  group = by_score[in_reach[neediest]].group
  items = in_reach.count(index => by_score[index].group == group)
  if is_worth_taking(slots, items) { neediest } else { 0 }
}

// Whether a group with this many items in reach gains by spending one on the first of `slots`.
// Where attention rises further down, as it may at the end of a page, a boost could otherwise cost
// the group a better position, and leave it further behind in every round.
fn is_worth_taking(slots: [Attention], items: Size) -> Bool {
  proved require slots.size > 0

  slots[0] > 0 and items > slots.count(earns => earns > slots[0])
}

// The gap between two Scores may be too large for a Score.
fn is_within(margin: Margin, higher: Score, lower: Score) -> Bool {
  i128(higher.units) - lower.units <= margin.units
}

pub spec fn is_best_first(by_score: [Contender]) -> Bool {
  every j in 0..by_score.size {
    every i in 0..j { by_score[i].score >= by_score[j].score }
  }
}

// Whether the item at index `upper` may be shown above the one at `lower`.
pub spec fn may_precede(
  upper: Int,
  lower: Int,
  by_score: [Contender],
  shortfalls: [Balance],
  margin: Margin,
) -> Bool {
  upper < lower
    or (by_score[upper].group != by_score[lower].group
      and by_score[lower].score - by_score[upper].score <= margin
      and shortfalls[by_score[upper].group] > 0)
}

pub spec fn top_earns_most(attention: [Attention]) -> Bool {
  attention.size > 0 and attention[0] > 0 and every earns in attention { earns <= attention[0] }
}

// Whether no group with an item in reach of the top is owed more than the group of the item at
// `top`.
pub spec fn is_neediest(
  top: Int,
  by_score: [Contender],
  shortfalls: [Balance],
  margin: Margin,
) -> Bool {
  every rival in by_score {
    if by_score[0].score - rival.score <= margin {
      shortfalls[rival.group] <= max(shortfalls[by_score[top].group], 0)
    }
  }
}

// Whether position `at` went to the right item, given the items above it and those that were left.
pub spec fn is_rightly_filled(
  at: Int,
  order: [Size],
  by_score: [Contender],
  shortfalls: [Balance],
  slots: [Attention],
  margin: Margin,
) -> Bool {
  opaque
  owed = owed_after(order[..at], by_score, shortfalls, slots)
  is_choice(order[at], order[at..], by_score, owed, slots[at..], margin)
}

// Whether `chosen` is the waiting item that should get the first of `slots`.
pub spec fn is_choice(
  chosen: Int,
  waiting: [Size],
  by_score: [Contender],
  owed: [Int],
  slots: [Attention],
  margin: Margin,
) -> Bool {
  opaque
  every first in waiting {
    every needy in waiting {
      if (every other in waiting { first <= other })
          and has_best_claim(needy, first, waiting, by_score, owed, margin) {
        items = items_in_reach(needy, first, waiting, by_score, margin)
        chosen
          == if slots[0] > 0 and items > slots.count(earns => earns > slots[0]) {
            needy
          } else {
            first
          }
      }
    }
  }
}

// Whether `needy` is in reach of `first`, and every other item in reach is owed less, or is owed
// the same and comes later by score.
pub spec fn has_best_claim(
  needy: Int,
  first: Int,
  waiting: [Size],
  by_score: [Contender],
  owed: [Int],
  margin: Margin,
) -> Bool {
  most = owed[by_score[needy].group]
  by_score[first].score - by_score[needy].score <= margin and every other in waiting {
    if by_score[first].score - by_score[other].score <= margin {
      owed[by_score[other].group] < most or (owed[by_score[other].group] == most and needy <= other)
    }
  }
}

// How many items of `needy`'s group are waiting within the margin of `first`.
pub spec fn items_in_reach(
  needy: Int,
  first: Int,
  waiting: [Size],
  by_score: [Contender],
  margin: Margin,
) -> Int {
  waiting.count(
    other => by_score[other].group == by_score[needy].group
      and by_score[first].score - by_score[other].score <= margin
  )
}

// What each group would still be owed, if the positions above were all seen.
pub spec fn owed_after(
  above: [Size],
  by_score: [Contender],
  shortfalls: [Balance],
  slots: [Attention],
) -> [Int] {
  range_list(0, shortfalls.size)
    .map(group => max(shortfalls[group].units - given_to(group, above, by_score, slots), 0))
}

pub spec fn given_to(group: Int, above: [Size], by_score: [Contender], slots: [Attention]) -> Int {
  last = above.last() else return 0
  at = above.size - 1
  is_own = by_score.get(last) is some(contender) and contender.group == group
  given_to(group, above[..at], by_score, slots)
    + if is_own and at < slots.size { slots[at].units } else { 0 }
}

// Whether `chosen` is the place in `in_reach` of the first item whose group is owed the most, if
// the position is worth its taking, and is otherwise 0.
spec fn is_pick(
  chosen: Int,
  in_reach: [Size],
  by_score: [Contender],
  owed: [Balance],
  slots: [Attention],
) -> Bool {
  every at, needy in in_reach {
    most = owed[by_score[needy].group]
    if (every other in in_reach { owed[by_score[other].group] <= most })
        and (every other in in_reach[..at] { owed[by_score[other].group] < most }) {
      items = in_reach.count(other => by_score[other].group == by_score[needy].group)
      chosen == if slots[0] > 0 and items > slots.count(earns => earns > slots[0]) { at } else { 0 }
    }
  }
}
