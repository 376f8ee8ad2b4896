// Reorders one list in favor of the groups that are behind.
//
// The positions are filled from the top. Each goes to the group that's owed the most, among those
// with an item within the margin of the best item that's left. What a group is given comes off what
// it's owed, so its boost ends as soon as this list would pay it back. Where later positions are
// better, the neediest items are kept for those, and this one goes to the next in line. A better
// position earns more when it's seen, and is worth more given how often that is.
//
// An item that's marked `no_boost` is out of reach until it's the first that's left. Others pass it
// only as they could pass any item: from another group, and if one of the two groups is behind.
part proofs/ordering

import ./ledger { Attention, Balance }
import ./showings { Counts }

pub type Score = Decimal(9)
pub type Margin = Score where it >= 0

// An item, as far as ordering cares. `group` is an index into the shortfalls.
pub data Contender { group: Size, score: Score, no_boost: Bool }

// Returns the indexes of `by_score`, which has the best first, in the order to show them. `counts`
// has an entry for each position in `attention`.
pub fn balance(
  by_score: [Contender],
  shortfalls: [Balance],
  attention: [Attention],
  counts: [Counts],
  margin: Margin,
) -> List<Size> {
  proved require is_best_first(by_score) and counts.size == attention.size
  proved require every contender in by_score { contender.group < shortfalls.size }

  spec filled = attention.first_items(by_score.size)
  claim is_permutation(result, range_list(0, by_score.size))
  claim result.size == by_score.size and every index in result { index < by_score.size }
  claim every j in 0..result.size {
    every i in 0..j {
      may_precede(
        result[i],
        result[j],
        improves_after(i, filled, counts),
        by_score,
        shortfalls,
        margin,
      )
    }
  }

  claim if result.size > 0 and top_is_best(filled, counts) {
    is_neediest(result[0], by_score, shortfalls, margin)
  }

  // The positions that have attention are filled by the rule, and the rest by score.
  claim every at in 0..filled.size {
    is_rightly_filled(at, result, by_score, shortfalls, filled, counts, margin)
  }

  claim every j in filled.size..result.size {
    every i in filled.size..j { result[i] < result[j] }
  }

  var order = List.filled_by(by_score.size, index => Size(index))
  var owed = shortfalls.map(shortfall => max(shortfall, 0))
  barriers = find_barriers(by_score, shortfalls)

  slots = attention.first_items(order.size)
  for position, earns in slots {
    // The items from `position` on are still waiting for a place, and stay in score order.
    invariant every j in position..order.size {
      every i in position..j { order[i] < order[j] }
    }

    invariant every group, amount in owed { 0 <= amount <= max(shortfalls[group], 0) }
    invariant if position == 0 {
      (every at, index in order { index == at })
        and every group, amount in owed { amount == max(shortfalls[group], 0) }
    } else if top_is_best(filled, counts) {
      is_neediest(order[0], by_score, shortfalls, margin)
    }

    // Each group is owed its shortfall, less what the positions above would pay it.
    invariant every group, amount in owed {
      amount.units
        == max(shortfalls[group].units - given_to(group, order[..position], by_score, slots), 0)
    }

    // The positions above are settled, however the waiting items are moved.
    invariant every at in 0..position {
      is_rightly_filled(at, order, by_score, shortfalls, slots, counts, margin)
    }

    spec before = order
    spec amounts = owed_after(order[..position], by_score, shortfalls, slots)

    waiting = order[position..]
    in_reach = waiting[..count_in_reach(waiting, by_score, margin)]
    chosen = choose(in_reach, by_score, barriers, owed, slots[position..], counts[position..])

    proof choice_in_reach(
      chosen,
      waiting,
      in_reach.size,
      by_score,
      owed,
      amounts,
      slots[position..],
      counts[position..],
      margin,
    )

    group = by_score[waiting[chosen]].group
    owed[group] = max(owed[group] - earns, 0)
    order[position..position + chosen + 1].rotate_right(1)

    prove identical(order[..position], before[..position])
    prove is_permutation(order[position..], before[position..])
    prove order[position] == before[position + chosen]
    proof earlier_choices_stand(
      position, before, order, by_score, shortfalls, slots, counts, margin,
    )
    proof choice_ignores_order(
      order[position],
      before[position..],
      order[position..],
      by_score,
      amounts,
      slots[position..],
      counts[position..],
      margin,
    )

    prove is_rightly_filled(position, order, by_score, shortfalls, slots, counts, margin)
  }

  order
}

// Returns, for each item, the index of the last marked item that it can't pass, or 0 if there's
// none. A marked item is its own barrier. An item is held back while any item before its barrier is
// left.
fn find_barriers(by_score: [Contender], shortfalls: [Balance]) -> List<Size> {
  proved require every contender in by_score { contender.group < shortfalls.size }

  var barriers = List.filled(by_score.size, Size(0))

  // A group that's behind is only held back by its own marks. The others share theirs.
  var own_mark = List.filled(shortfalls.size, Size(0)), shared_mark: Size = 0
  for index, contender in by_score {
    if shortfalls[contender.group] > 0 {
      if contender.no_boost { own_mark[contender.group] = index }
      barriers[index] = own_mark[contender.group]
    } else {
      if contender.no_boost { shared_mark = index }
      barriers[index] = shared_mark
    }
  }

  barriers
}

// Returns how many of the waiting items are within the margin of the first.
fn count_in_reach(waiting: [Size], by_score: [Contender], margin: Margin) -> Size {
  proved require waiting.size > 0 and every index in waiting { index < by_score.size }
  proved require every j in 0..waiting.size {
    every i in 0..j { by_score[waiting[i]].score >= by_score[waiting[j]].score }
  }

  claim 1 <= result <= waiting.size
  claim every at, index in waiting {
    (at < result) == (by_score[waiting[0]].score - by_score[index].score <= margin)
  }

  best = by_score[waiting[0]].score
  waiting.partition_point(index => is_within(margin, best, by_score[index].score))
}

// Returns which of the items in reach gets the first of `slots`, given what each group is owed. The
// earliest wins a tie, which is what keeps each group in score order.
fn choose(
  in_reach: [Size],
  by_score: [Contender],
  barriers: [Size],
  owed: [Balance],
  slots: [Attention],
  counts: [Counts],
) -> Size {
  cutoff = find_cutoff(in_reach, by_score, owed, slots, counts)

  var chosen: Size = 0, best: Balance = -1
  for at, index in in_reach {
    amount = owed[by_score[index].group]
    if amount <= best or amount > cutoff or barriers[index] > in_reach[0] { continue }
    if slots[0] == 0 or amount == cutoff { return at }
    chosen = at
    best = amount
  }

  chosen
}

// Returns the most that an item's group can be owed without its being kept for a better position.
fn find_cutoff(
  in_reach: [Size],
  by_score: [Contender],
  owed: [Balance],
  slots: [Attention],
  counts: [Counts],
) -> Balance {
  // Attention seldom rises, and this pass is quicker than comparing worths.
  if slots.first_items(in_reach.size).count(earns => earns > slots[0]) == 0 {
    return Balance.units(Int.max_value())
  }

  var amounts = List<Balance>()
  amounts.reserve(in_reach.size)
  for at, index in in_reach {
    if at == 0 or not by_score[index].no_boost { amounts.push(owed[by_score[index].group]) }
  }

  // An item is only sure to stay in reach for as long as the others can be put ahead of it.
  nth_largest(amounts, count_better(min(amounts.size, slots.size), slots, counts))
}

// Returns how many of the first `size` slots are better than the first.
fn count_better(size: Size, slots: [Attention], counts: [Counts]) -> Size {
  proved require 0 < size <= slots.size <= counts.size

  claim never panics
  claim result == better_than_first(size, slots, counts)
  claim result < size and (result == 0 or improves_after(0, slots, counts))

  var better: Size = 0
  for later in 1..size {
    if showings.beats(slots[later], counts[later], slots[0], counts[0]) { better += 1 }
  }

  better
}

// Returns the amount that would have `n` others before it, with the largest first.
fn nth_largest(amounts: [Balance], n: Size) -> Balance {
  proved require n < amounts.size

  claim amounts.has(result)
  claim every amount in amounts {
    (amount > result) == (amounts.count(other => other >= amount) <= n)
  }

  // Where no position is better, there's no need to sort.
  if n == 0 { return amounts.max() else panic("there's an amount") }

  var ascending = copy amounts
  ascending.sort_by_int(amount => amount.units)
  ascending[amounts.size - 1 - n]
}

// The gap between two Scores may be too large for a Score.
fn is_within(margin: Margin, higher: Score, lower: Score) -> Bool {
  i128(higher.units) - lower.units <= margin.units
}

pub spec fn is_best_first(by_score: [Contender]) -> Bool {
  every j in 0..by_score.size {
    every i in 0..j { by_score[i].score >= by_score[j].score }
  }
}

// Whether the item at index `upper` may be shown above the one at `lower`. A better item `may_wait`
// if a later position is better than the one that it gives up.
pub spec fn may_precede(
  upper: Int,
  lower: Int,
  may_wait: Bool,
  by_score: [Contender],
  shortfalls: [Balance],
  margin: Margin,
) -> Bool {
  upper < lower
    or (by_score[upper].group != by_score[lower].group
      and by_score[lower].score - by_score[upper].score <= margin
      and (shortfalls[by_score[upper].group] > 0
        or (may_wait and shortfalls[by_score[lower].group] > 0)))
}

// Whether some position after `at` is better than it is.
pub spec fn improves_after(at: Int, slots: [Attention], counts: [Counts]) -> Bool {
  any later in at + 1..slots.size {
    showings.is_better(slots[later], counts[later], slots[at], counts[at])
  }
}

// How many of the first `size` slots are better than the first.
spec fn better_than_first(size: Int, slots: [Attention], counts: [Counts]) -> Int {
  range_list(1, size)
    .count(later => showings.is_better(slots[later], counts[later], slots[0], counts[0]))
}

// Whether the top position earns attention, and no other is better.
pub spec fn top_is_best(slots: [Attention], counts: [Counts]) -> Bool {
  slots.size > 0 and slots[0] > 0 and not improves_after(0, slots, counts)
}

// Whether no group with an item in reach of the top is owed more than the group of the item at
// `top`.
pub spec fn is_neediest(
  top: Int,
  by_score: [Contender],
  shortfalls: [Balance],
  margin: Margin,
) -> Bool {
  every rival in by_score {
    if by_score[0].score - rival.score <= margin {
      shortfalls[rival.group] <= max(shortfalls[by_score[top].group], 0)
    }
  }
}

// Whether position `at` went to the right item, given the items above it and those that were left.
pub spec fn is_rightly_filled(
  at: Int,
  order: [Size],
  by_score: [Contender],
  shortfalls: [Balance],
  slots: [Attention],
  counts: [Counts],
  margin: Margin,
) -> Bool {
  opaque
  owed = owed_after(order[..at], by_score, shortfalls, slots)
  is_choice(order[at], order[at..], by_score, owed, slots[at..], counts[at..], margin)
}

// Whether `chosen` is the waiting item that should get the first of `slots`.
pub spec fn is_choice(
  chosen: Int,
  waiting: [Size],
  by_score: [Contender],
  owed: [Int],
  slots: [Attention],
  counts: [Counts],
  margin: Margin,
) -> Bool {
  opaque
  every first in waiting {
    if every other in waiting { first <= other } {
      amounts = owed_in_reach(first, waiting, by_score, owed, margin)
      waiting.has(chosen)
        and by_score[first].score - by_score[chosen].score <= margin
        and every other in waiting {
          if by_score[first].score - by_score[other].score <= margin {
            best = priority(owed[by_score[chosen].group], amounts, slots, counts)
            rival = priority(owed[by_score[other].group], amounts, slots, counts)
            rival < best or (rival == best and chosen <= other)
          }
        }
    }
  }
}

// What's owed to the group of each item that's waiting within the margin of `first`.
pub spec fn owed_in_reach(
  first: Int,
  waiting: [Size],
  by_score: [Contender],
  owed: [Int],
  margin: Margin,
) -> [Int] {
  waiting
    .filter(other => by_score[first].score - by_score[other].score <= margin)
    .map(other => owed[by_score[other].group])
}

// How strong a claim an item has on the first of `slots`, if its group is owed `own`. `amounts` has
// the same for every item in reach. An item that's kept for a better position comes last.
pub spec fn priority(own: Int, amounts: [Int], slots: [Attention], counts: [Counts]) -> Int {
  opaque
  earns = slots.first() else return 0
  better = better_than_first(min(amounts.size, slots.size), slots, counts)
  if amounts.count(amount => amount >= own) <= better { return -1 }
  if earns > 0 { own } else { 0 }
}

// What each group would still be owed, if the positions above were all seen.
pub spec fn owed_after(
  above: [Size],
  by_score: [Contender],
  shortfalls: [Balance],
  slots: [Attention],
) -> [Int] {
  range_list(0, shortfalls.size)
    .map(group => max(shortfalls[group].units - given_to(group, above, by_score, slots), 0))
}

pub spec fn given_to(group: Int, above: [Size], by_score: [Contender], slots: [Attention]) -> Int {
  last = above.last() else return 0
  at = above.size - 1
  is_own = by_score.get(last) is some(contender) and contender.group == group
  given_to(group, above[..at], by_score, slots)
    + if is_own and at < slots.size { slots[at].units } else { 0 }
}

// Whether `chosen` is the first of the items in reach that have the highest priority.
spec fn is_pick(chosen: Int, owed: [Balance], slots: [Attention], counts: [Counts]) -> Bool {
  amounts = owed.map(amount => amount.units)
  0 <= chosen < owed.size and every at, amount in amounts {
    rival = priority(amount, amounts, slots, counts)
    best = priority(amounts[chosen], amounts, slots, counts)
    rival < best or (rival == best and chosen <= at)
  }
}
