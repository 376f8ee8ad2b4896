// Reorders one list in favor of the groups that are behind, as README.md's "The order" says.
//
// The positions are filled from the top. Each goes to the group that's owed the most, among those
// with an item within the margin of the best item that's left. What a group is given comes off what
// it's owed, so its boost ends as soon as this list would pay it back. Where later positions are
// better, the neediest items wait for those, and this one goes to the next in line. A better
// position earns more when it's seen, and is worth more given how often that is.
//
// An item that's marked `no_boost` is out of reach until it's the first that's left. Others pass it
// only as they could pass any item: from another group, and if one of the two groups is behind. Any
// other item below it is held back, which leaves it in reach but stops it from being chosen.
part proofs/ordering

import ./ledger { Attention, Balance }
import ./showings { Counts }

pub type Score = Decimal(9)
pub type Margin = Score where it >= 0

// An item, as far as ordering cares. `group` is an index into the shortfalls.
pub data Contender { group: Size, score: Score, no_boost: Bool }

// The priority of an item that waits, which is below that of any other.
const waits = -1

// The best amount owed before any item has been chosen. Every real amount beats it.
const nobody_yet: Balance = -1

// The cutoff when no item waits, since no group can be owed more.
const nothing_waits = Balance.units(Int.max_value())

// Returns the indexes of `by_score`, which has the best first, in the order to show them. `counts`
// has an entry for each position in `attention`.
pub fn fill_positions(
  by_score: [Contender],
  shortfalls: [Balance],
  attention: [Attention],
  counts: [Counts],
  margin: Margin,
) -> List<Size> {
  proved require is_best_first(by_score) and counts.size == attention.size
  proved require every contender in by_score { contender.group < shortfalls.size }

  spec filled = attention.first_items(by_score.size)
  claim is_permutation(result, range_list(0, by_score.size))
  claim result.size == by_score.size and every index in result { index < by_score.size }
  claim every j in 0..result.size {
    every i in 0..j {
      may_precede(
        result[i],
        result[j],
        improves_after(i, filled, counts),
        by_score,
        shortfalls,
        margin,
      )
    }
  }

  claim every at, index in result {
    if by_score[index].no_boost { index <= at }
  }

  claim if result.size > 0 and top_position_is_best(filled, counts) {
    is_neediest(result[0], by_score, shortfalls, margin)
  }

  claim follows_rule(result, by_score, shortfalls, filled, counts, margin)

  var order = List.filled_by(by_score.size, index => Size(index))
  var owed = shortfalls.map(shortfall => max(shortfall, 0))
  barriers = find_barriers(by_score, shortfalls)

  slots = attention.first_items(order.size)
  for position, earns in slots {
    // The items from `position` on aren't placed yet, and stay in score order.
    invariant every j in position..order.size {
      every i in position..j { order[i] < order[j] }
    }

    // An item only rises when it's chosen, and a marked one is only chosen as the first that's
    // left.
    invariant every at, index in order {
      if at >= position or by_score[index].no_boost { index <= at }
    }

    invariant every group, amount in owed { 0 <= amount <= max(shortfalls[group], 0) }
    invariant if position == 0 {
      (every at, index in order { index == at })
        and every group, amount in owed { amount == max(shortfalls[group], 0) }
    } else if top_position_is_best(filled, counts) {
      is_neediest(order[0], by_score, shortfalls, margin)
    }

    // Each group is owed its shortfall, less what the positions above would pay it.
    invariant every group, amount in owed {
      amount.units
        == max(shortfalls[group].units - given_to(group, order[..position], by_score, slots), 0)
    }

    // The positions above are settled, however the unplaced items are moved.
    invariant every at in 0..position {
      is_rightly_filled(at, order, by_score, shortfalls, slots, counts, margin)
    }

    spec before = order
    spec amounts = owed_after(order[..position], by_score, shortfalls, slots)

    unplaced = order[position..]
    in_margin = unplaced[..count_in_margin(unplaced, by_score, margin)]
    chosen = choose(in_margin, by_score, barriers, owed, slots[position..], counts[position..])

    proof pick_is_choice(
      chosen,
      unplaced,
      in_margin.size,
      by_score,
      shortfalls,
      barriers,
      owed,
      amounts,
      slots[position..],
      counts[position..],
      margin,
    )

    prove every at in 0..chosen {
      may_precede(
        unplaced[chosen],
        unplaced[at],
        improves_after(position, slots, counts),
        by_score,
        shortfalls,
        margin,
      )
    }

    group = by_score[unplaced[chosen]].group
    owed[group] = max(owed[group] - earns, 0)
    order[position..position + chosen + 1].rotate_right(1)

    prove identical(order[..position], before[..position])
    prove is_permutation(order[position..], before[position..])
    prove order[position] == before[position + chosen]
    proof earlier_choices_stand(
      position, before, order, by_score, shortfalls, slots, counts, margin,
    )
    proof choice_ignores_order(
      order[position],
      before[position..],
      order[position..],
      by_score,
      shortfalls,
      amounts,
      slots[position..],
      counts[position..],
      margin,
    )

    prove is_rightly_filled(position, order, by_score, shortfalls, slots, counts, margin)
  }

  order
}

// Returns each item's barrier: the index of the last marked item before it that it can't pass, or 0
// if there's none. The item at 0 is never out of reach, so it holds nothing back.
fn find_barriers(by_score: [Contender], shortfalls: [Balance]) -> List<Size> {
  proved require every contender in by_score { contender.group < shortfalls.size }

  claim are_barriers(result, by_score, shortfalls)

  var barriers = List.filled(by_score.size, Size(0))

  // A group that's behind is only held back by its own marks. The others share theirs.
  var own_mark = List.filled(shortfalls.size, Size(0)), shared_mark: Size = 0
  for index, contender in by_score {
    invariant every group, mark in own_mark {
      mark == 0 or (mark < index and by_score[mark].no_boost and by_score[mark].group == group)
    }

    invariant shared_mark == 0
      or (shared_mark < index
        and by_score[shared_mark].no_boost
        and shortfalls[by_score[shared_mark].group] <= 0)

    invariant every done, earlier in by_score[..index] {
      if earlier.no_boost {
        done <= if shortfalls[earlier.group] > 0 { own_mark[earlier.group] } else { shared_mark }
      }
    }

    if shortfalls[contender.group] > 0 {
      barriers[index] = own_mark[contender.group]
      if contender.no_boost { own_mark[contender.group] = index }
    } else {
      barriers[index] = shared_mark
      if contender.no_boost { shared_mark = index }
    }
  }

  barriers
}

// Returns how many of the unplaced items are within the margin of the first.
fn count_in_margin(unplaced: [Size], by_score: [Contender], margin: Margin) -> Size {
  proved require unplaced.size > 0 and every index in unplaced { index < by_score.size }
  proved require every j in 0..unplaced.size {
    every i in 0..j { by_score[unplaced[i]].score >= by_score[unplaced[j]].score }
  }

  claim 1 <= result <= unplaced.size
  claim every at, index in unplaced {
    (at < result) == (by_score[unplaced[0]].score - by_score[index].score <= margin)
  }

  best = by_score[unplaced[0]].score
  unplaced.partition_point(index => is_within(margin, best, by_score[index].score))
}

// Returns which of the items within the margin gets the first of `slots`, given what each group is
// owed. The earliest wins a tie, which is what keeps each group in score order.
fn choose(
  in_margin: [Size],
  by_score: [Contender],
  barriers: [Size],
  owed: [Balance],
  slots: [Attention],
  counts: [Counts],
) -> Size {
  proved require has_slot_and_item(in_margin, by_score, owed, slots, counts)
  proved require barriers.size == by_score.size
  proved require not is_held_back(in_margin[0], in_margin[0], barriers)
  proved require every index in in_margin { index >= in_margin[0] }

  claim is_pick(result, in_margin, by_score, barriers, owed, slots, counts)

  spec won = owed[by_score[in_margin[result]].group]
  claim every index in in_margin[..result] {
    if can_be_chosen(index, in_margin[0], by_score, barriers) { owed[by_score[index].group] != won }
  }

  claim if not improves_after(0, slots, counts) {
    (result == 0 or won > 0)
      and if slots[0] > 0 {
        every index in in_margin {
          if can_be_chosen(index, in_margin[0], by_score, barriers) {
            owed[by_score[index].group] <= won
          }
        }
      }
  }

  first = in_margin[0]
  cutoff = find_cutoff(in_margin, by_score, owed, slots, counts)

  // If every item either waits or is held back, the first gets the position.
  var chosen: Size = 0, best = nobody_yet
  for at, index in in_margin {
    invariant if best < 0 {
      chosen == 0 and best == nobody_yet
    } else {
      chosen < at
        and slots[0] > 0
        and best < cutoff
        and best == owed[by_score[in_margin[chosen]].group]
        and can_be_chosen(in_margin[chosen], first, by_score, barriers)
    }

    invariant every done, other in in_margin[..at] {
      bid = owed[by_score[other].group]
      not can_be_chosen(other, first, by_score, barriers)
        or bid > cutoff
        or bid < best
        or (bid == best and chosen <= done)
    }

    amount = owed[by_score[index].group]
    if amount <= best or amount > cutoff { continue }
    if not can_be_chosen(index, first, by_score, barriers) { continue }
    if slots[0] == 0 or amount == cutoff { return at }
    chosen = at
    best = amount
  }

  chosen
}

// These three are about an item that's within the margin of `first`, the first that's left.
fn can_be_chosen(index: Size, first: Size, by_score: [Contender], barriers: [Size]) -> Bool {
  proved require index < by_score.size and index < barriers.size

  not is_held_back(index, first, barriers) and not is_out_of_reach(index, first, by_score)
}

// A marked item is out of reach until it's the first that's left.
fn is_out_of_reach(index: Size, first: Size, by_score: [Contender]) -> Bool {
  proved require index < by_score.size

  by_score[index].no_boost and index != first
}

// An item is held back for as long as its barrier is out of reach.
fn is_held_back(index: Size, first: Size, barriers: [Size]) -> Bool {
  proved require index < barriers.size

  barriers[index] > first
}

// Returns the most that a group can be owed without its items waiting for a better position.
fn find_cutoff(
  in_margin: [Size],
  by_score: [Contender],
  owed: [Balance],
  slots: [Attention],
  counts: [Counts],
) -> Balance {
  proved require has_slot_and_item(in_margin, by_score, owed, slots, counts)

  spec in_reach = amounts_in_reach(in_margin, by_score, owed)
  claim every index in in_margin {
    own = owed[by_score[index].group]
    if not is_out_of_reach(index, in_margin[0], by_score) {
      priority(own.units, in_reach, slots, counts)
        == if own > result { waits } else if slots[0] > 0 { own.units } else { 0 }
    }
  }

  claim every index in in_margin {
    if not is_out_of_reach(index, in_margin[0], by_score) and not improves_after(0, slots, counts) {
      owed[by_score[index].group] <= result
    }
  }

  // The steps here keep the search short, since a caller's build may have to repeat it.
  prove every index in in_margin {
    if not is_out_of_reach(index, in_margin[0], by_score) {
      in_reach.has(owed[by_score[index].group].units)
    }
  }

  // Attention seldom rises, and this pass is quicker than comparing worths.
  if slots.first_items(in_margin.size).count(earns => earns > slots[0]) == 0 {
    // No slot that's compared earns more, so none is better.
    proof none_waits(in_reach, in_margin.size, slots, counts)
    return nothing_waits
  }

  var amounts = List<Balance>()
  amounts.reserve(in_margin.size)
  for at, index in in_margin {
    invariant identical(
      amounts,
      in_margin[..at]
        .filter(other => not is_out_of_reach(other, in_margin[0], by_score))
        .map(other => owed[by_score[other].group]),
    )

    if not is_out_of_reach(index, in_margin[0], by_score) {
      amounts.push(owed[by_score[index].group])
    }
  }

  prove identical(amounts.map(amount => amount.units), in_reach)

  // An item is only sure to stay in reach for as long as the others can be put ahead of it.
  nth_largest(amounts, count_better(min(amounts.size, slots.size), slots, counts))
}

// Returns how many of the first `size` slots are better than the first.
fn count_better(size: Size, slots: [Attention], counts: [Counts]) -> Size {
  proved require 0 < size <= slots.size <= counts.size

  claim never panics
  claim result == better_than_first(size, slots, counts)
  claim result < size and (result == 0 or improves_after(0, slots, counts))

  var better: Size = 0
  for later in 1..size {
    if showings.beats(slots[later], counts[later], slots[0], counts[0]) { better += 1 }
  }

  better
}

// Returns the amount that would have `n` others before it, with the largest first.
fn nth_largest(amounts: [Balance], n: Size) -> Balance {
  proved require n < amounts.size

  claim amounts.has(result)
  claim every amount in amounts {
    (amount > result) == (amounts.count(other => other >= amount) <= n)
  }

  // Where no position is better, there's no need to sort.
  if n == 0 { return amounts.max() else panic("there's an amount") }

  var ascending = copy amounts
  ascending.sort_by_int(amount => amount.units)
  ascending[amounts.size - 1 - n]
}

// The gap between two Scores may be too large for a Score.
fn is_within(margin: Margin, higher: Score, lower: Score) -> Bool {
  i128(higher.units) - lower.units <= margin.units
}

// Whether a program could hold this many items. A proof's lists may be of any length, but an
// order's indexes have to be Sizes, and ordinary code can only be given a list of a real length.
pub spec fn is_real_list(by_score: [Contender]) -> Bool { by_score.size <= Size.max_items() }

pub spec fn is_best_first(by_score: [Contender]) -> Bool {
  every j in 0..by_score.size {
    every i in 0..j { by_score[i].score >= by_score[j].score }
  }
}

// Whether the item at index `upper` may be shown above the one at `lower`. A better item `may_wait`
// if a later position is better than the one that it gives up.
pub spec fn may_precede(
  upper: Int,
  lower: Int,
  may_wait: Bool,
  by_score: [Contender],
  shortfalls: [Balance],
  margin: Margin,
) -> Bool {
  upper < lower
    or (not by_score[upper].no_boost
      and by_score[upper].group != by_score[lower].group
      and by_score[lower].score - by_score[upper].score <= margin
      and (shortfalls[by_score[upper].group] > 0
        or (may_wait and shortfalls[by_score[lower].group] > 0)))
}

// Whether the item at `index` is within the margin of `first`, the first that's left, and is either
// unmarked or that very item.
pub spec fn is_in_reach(index: Int, first: Int, by_score: [Contender], margin: Margin) -> Bool {
  by_score[first].score - by_score[index].score <= margin
    and (index == first or not by_score[index].no_boost)
}

// Whether the item at `mark` is marked, and the one at `index` has no right to pass it.
pub spec fn bars(mark: Int, index: Int, by_score: [Contender], shortfalls: [Balance]) -> Bool {
  by_score[mark].no_boost
    and (by_score[mark].group == by_score[index].group
      or (shortfalls[by_score[mark].group] <= 0 and shortfalls[by_score[index].group] <= 0))
}

// Whether another item's mark holds the one at `index` back, while `first` is the first that's
// left.
pub spec fn is_held_by_mark(
  index: Int,
  first: Int,
  by_score: [Contender],
  shortfalls: [Balance],
) -> Bool {
  any mark in first + 1..index { bars(mark, index, by_score, shortfalls) }
}

spec fn is_barrier(barrier: Int, index: Int, by_score: [Contender], shortfalls: [Balance]) -> Bool {
  (barrier == 0 or (0 < barrier < index and bars(barrier, index, by_score, shortfalls)))
    and not is_held_by_mark(index, barrier, by_score, shortfalls)
}

spec fn are_barriers(barriers: [Size], by_score: [Contender], shortfalls: [Balance]) -> Bool {
  barriers.size == by_score.size
    and every index, barrier in barriers { is_barrier(barrier, index, by_score, shortfalls) }
}

// Whether some position after `at` is better than it is.
pub spec fn improves_after(at: Int, slots: [Attention], counts: [Counts]) -> Bool {
  any later in at + 1..slots.size {
    showings.is_better(slots[later], counts[later], slots[at], counts[at])
  }
}

// How many of the first `size` slots are better than the first.
spec fn better_than_first(size: Int, slots: [Attention], counts: [Counts]) -> Int {
  range_list(1, size)
    .count(later => showings.is_better(slots[later], counts[later], slots[0], counts[0]))
}

// Whether the top position earns attention, and no other is better.
pub spec fn top_position_is_best(slots: [Attention], counts: [Counts]) -> Bool {
  slots.size > 0 and slots[0] > 0 and not improves_after(0, slots, counts)
}

// Whether no group with an item that can reach the top is owed more than the group of the item at
// `top`.
pub spec fn is_neediest(
  top: Int,
  by_score: [Contender],
  shortfalls: [Balance],
  margin: Margin,
) -> Bool {
  every index, rival in by_score {
    if is_in_reach(index, 0, by_score, margin)
        and not is_held_by_mark(index, 0, by_score, shortfalls) {
      shortfalls[rival.group] <= max(shortfalls[by_score[top].group], 0)
    }
  }
}

// Whether the positions that have attention are filled by the rule, and the rest by score.
pub spec fn follows_rule(
  order: [Size],
  by_score: [Contender],
  shortfalls: [Balance],
  slots: [Attention],
  counts: [Counts],
  margin: Margin,
) -> Bool {
  require slots.size <= order.size, slots.size <= counts.size
  require every index in order { index < by_score.size }
  require every contender in by_score { contender.group < shortfalls.size }

  (every at in 0..slots.size {
    is_rightly_filled(at, order, by_score, shortfalls, slots, counts, margin)
  })
    and every j in slots.size..order.size {
      every i in slots.size..j { order[i] < order[j] }
    }
}

// Whether position `at` went to the right item, given the items above it and those that were left.
pub spec fn is_rightly_filled(
  at: Int,
  order: [Size],
  by_score: [Contender],
  shortfalls: [Balance],
  slots: [Attention],
  counts: [Counts],
  margin: Margin,
) -> Bool {
  opaque
  owed = owed_after(order[..at], by_score, shortfalls, slots)
  is_choice(order[at], order[at..], by_score, shortfalls, owed, slots[at..], counts[at..], margin)
}

// Whether `chosen` is the unplaced item that should get the first of `slots`.
pub spec fn is_choice(
  chosen: Int,
  unplaced: [Size],
  by_score: [Contender],
  shortfalls: [Balance],
  owed: [Int],
  slots: [Attention],
  counts: [Counts],
  margin: Margin,
) -> Bool {
  opaque
  every first in unplaced {
    if every other in unplaced { first <= other } {
      amounts = owed_in_reach(first, unplaced, by_score, owed, margin)
      unplaced.has(chosen)
        and is_in_reach(chosen, first, by_score, margin)
        and not is_held_by_mark(chosen, first, by_score, shortfalls)
        and every other in unplaced {
          if is_in_reach(other, first, by_score, margin)
              and not is_held_by_mark(other, first, by_score, shortfalls) {
            best = priority(owed[by_score[chosen].group], amounts, slots, counts)
            rival = priority(owed[by_score[other].group], amounts, slots, counts)
            rival < best or (rival == best and chosen <= other)
          }
        }
    }
  }
}

// What's owed to the group of each unplaced item that's in reach of `first`.
pub spec fn owed_in_reach(
  first: Int,
  unplaced: [Size],
  by_score: [Contender],
  owed: [Int],
  margin: Margin,
) -> [Int] {
  unplaced
    .filter(other => is_in_reach(other, first, by_score, margin))
    .map(other => owed[by_score[other].group])
}

// How strong a claim an item has on the first of `slots`, if its group is owed `own`. `amounts` has
// the same for every item in reach. An item that waits for a better position comes last.
pub spec fn priority(own: Int, amounts: [Int], slots: [Attention], counts: [Counts]) -> Int {
  opaque
  earns = slots.first() else return 0
  better = better_than_first(min(amounts.size, slots.size), slots, counts)
  if amounts.count(amount => amount >= own) <= better { return waits }
  if earns > 0 { own } else { 0 }
}

// What each group would still be owed, if the positions above were all seen.
pub spec fn owed_after(
  above: [Size],
  by_score: [Contender],
  shortfalls: [Balance],
  slots: [Attention],
) -> [Int] {
  range_list(0, shortfalls.size)
    .map(group => max(shortfalls[group].units - given_to(group, above, by_score, slots), 0))
}

pub spec fn given_to(group: Int, above: [Size], by_score: [Contender], slots: [Attention]) -> Int {
  last = above.last() else return 0
  at = above.size - 1
  is_own = by_score.get(last) is some(contender) and contender.group == group
  given_to(group, above[..at], by_score, slots)
    + if is_own and at < slots.size { slots[at].units } else { 0 }
}

// Whether there's a slot to fill and an item for it, and every item's group has an amount owed.
spec fn has_slot_and_item(
  in_margin: [Size],
  by_score: [Contender],
  owed: [Balance],
  slots: [Attention],
  counts: [Counts],
) -> Bool {
  in_margin.size > 0
    and 0 < slots.size <= counts.size
    and (every index in in_margin { index < by_score.size })
    and (every contender in by_score { contender.group < owed.size })
    and every amount in owed { amount >= 0 }
}

// What's owed to the group of each item in reach.
spec fn amounts_in_reach(in_margin: [Size], by_score: [Contender], owed: [Balance]) -> [Int] {
  require is_real_list(by_score)

  in_margin
    .filter(other => not is_out_of_reach(other, in_margin[0], by_score))
    .map(other => owed[by_score[other].group].units)
}

// Whether `chosen` is the first that has the highest priority, of the items in reach that aren't
// held back.
spec fn is_pick(
  chosen: Int,
  in_margin: [Size],
  by_score: [Contender],
  barriers: [Size],
  owed: [Balance],
  slots: [Attention],
  counts: [Counts],
) -> Bool {
  require is_real_list(by_score), barriers.size == by_score.size

  amounts = amounts_in_reach(in_margin, by_score, owed)
  0 <= chosen < in_margin.size
    and can_be_chosen(in_margin[chosen], in_margin[0], by_score, barriers)
    and every at, index in in_margin {
      rival = priority(owed[by_score[index].group].units, amounts, slots, counts)
      best = priority(owed[by_score[in_margin[chosen]].group].units, amounts, slots, counts)
      not can_be_chosen(index, in_margin[0], by_score, barriers)
        or rival < best
        or (rival == best and chosen <= at)
    }
}
