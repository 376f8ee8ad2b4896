// Keeps a mark from turning a list's order against the groups that are behind.
//
// `ordering.fill_positions` fills each position without looking ahead. Where attention rises, a
// mark can then keep an item from the position that it waited for, or get it lifted out of a better
// one. So the finished order is compared with two simpler ones, by what each gives those groups.
part proofs/serving

import ./adjustments
import ./ledger { Attention, Balance }
import ./ordering { Contender, Margin }
import ./showings { Counts }

// Returns the indexes of `by_score`, which has the best first, in the order to show them. `counts`
// has an entry for each position in `attention`.
pub fn choose_order(
  by_score: [Contender],
  shortfalls: [Balance],
  attention: [Attention],
  counts: [Counts],
  margin: Margin,
) -> List<Size> {
  proved require ordering.is_best_first(by_score) and counts.size == attention.size
  proved require every contender in by_score { contender.group < shortfalls.size }
  proved require attention.sum(earns => earns.units) <= Int.max_value()

  spec filled = attention.first_items(by_score.size)
  claim is_order(result, by_score.size)
  claim every j in 0..result.size {
    every i in 0..j {
      ordering.may_precede(
        result[i],
        result[j],
        ordering.improves_after(i, filled, counts),
        by_score,
        shortfalls,
        margin,
      )
    }
  }

  claim every at, index in result {
    if by_score[index].no_boost { index <= at }
  }

  claim if adjustments.never_rises(filled) { lifts_only_behind(result, by_score, shortfalls) }
  claim is_order_to_show(result, by_score, shortfalls, filled, counts, margin)

  var order = ordering.fill_positions(by_score, shortfalls, attention, counts, margin)
  spec usual = order

  // Unless attention rises, no item waits, and plain order can't serve better.
  slots = attention.first_items(by_score.size)
  if not rises(slots) or not by_score.any(contender => contender.no_boost) { return order }

  worths = List.filled_by(slots.size, at => showings.worth(slots[at], counts[at]))
  proof worths_fit(worths, slots)
  prove identical(worths, worths_of(slots, counts))

  plain = List.filled_by(by_score.size, index => Size(index))
  prove identical(plain, plain_order(by_score.size))
  if serves_better(plain, order, by_score, shortfalls, slots, worths) { order = plain }

  // No item waits for a position that's never seen, so these made-up counts turn waiting off.
  no_wait_counts = counts.map(_ => showings.never_seen)
  no_wait = ordering.fill_positions(by_score, shortfalls, attention, no_wait_counts, margin)

  // The next line may move `no_wait` into `order`, so the proof needs its own name for the list.
  spec no_wait_as_tried = no_wait
  if serves_better(no_wait, order, by_score, shortfalls, slots, worths) { order = no_wait }

  prove wins_comparison(order, usual, no_wait_as_tried, by_score, shortfalls, slots, counts, margin)
  order
}

fn rises(slots: [Attention]) -> Bool {
  claim result == not adjustments.never_rises(slots)

  for at in 1..slots.size {
    if slots[at] > slots[at - 1] { return true }
  }

  false
}

// Returns whether `order` gives some group that's behind positions that both earn more and are
// worth more than in `other`, and gives no such group less of either.
fn serves_better(
  order: [Size],
  other: [Size],
  by_score: [Contender],
  shortfalls: [Balance],
  slots: [Attention],
  worths: [Attention],
) -> Bool {
  proved require can_total(order, by_score, shortfalls.size, slots)
  proved require can_total(other, by_score, shortfalls.size, worths) and worths.size == slots.size

  claim result == is_better_service(order, other, by_score, shortfalls, slots, worths)

  earned = gains(order, other, by_score, shortfalls.size, slots)
  worth = gains(order, other, by_score, shortfalls.size, worths)

  var helps = false
  for group, shortfall in shortfalls {
    if shortfall <= 0 { continue }
    if earned[group] < 0 or worth[group] < 0 { return false }
    if earned[group] > 0 and worth[group] > 0 { helps = true }
  }

  helps
}

// Returns how much more of the positions' `amounts` each group has in `order` than in `other`.
fn gains(
  order: [Size],
  other: [Size],
  by_score: [Contender],
  groups: Size,
  amounts: [Attention],
) -> List<Balance> {
  proved require can_total(order, by_score, groups, amounts)
  proved require can_total(other, by_score, groups, amounts)

  claim result.size == groups
  claim every group, amount in result {
    amount.units == gain(group, order, other, by_score, amounts)
  }

  var gained = List.filled(groups, Balance(0))
  for at, amount in amounts {
    invariant every group, own in gained {
      own.units
        == ordering.given_to(group, order[..at], by_score, amounts)
          - ordering.given_to(group, other[..at], by_score, amounts)
    }

    invariant every own in gained { own.units.abs() <= amounts[..at].sum(done => done.units) }

    gained[by_score[order[at]].group] += amount
    gained[by_score[other[at]].group] -= amount
  }

  gained
}

// Whether `order` is the one that README.md says a list should get, whether or not it has a mark.
pub spec fn is_order_to_show(
  order: [Size],
  by_score: [Contender],
  shortfalls: [Balance],
  slots: [Attention],
  counts: [Counts],
  margin: Margin,
) -> Bool {
  opaque

  require ordering.is_real_list(by_score),
    is_order(order, by_score.size),
    slots.size <= order.size,
    slots.size <= counts.size
  require every contender in by_score { contender.group < shortfalls.size }

  if adjustments.never_rises(slots) or not by_score.any(contender => contender.no_boost) {
    ordering.follows_rule(order, by_score, shortfalls, slots, counts, margin)
      and if order.size > 0 and ordering.top_position_is_best(slots, counts) {
        ordering.is_neediest(order[0], by_score, shortfalls, margin)
      }
  } else {
    any usual: [Size] {
      any no_wait: [Size] {
        wins_comparison(order, usual, no_wait, by_score, shortfalls, slots, counts, margin)
      }
    }
  }
}

// Whether `usual` and `no_wait` follow the rule with and without waiting, and `order` is the one to
// keep of those and plain order. Without waiting, it's the same rule under made-up counts.
pub spec fn wins_comparison(
  order: [Size],
  usual: [Size],
  no_wait: [Size],
  by_score: [Contender],
  shortfalls: [Balance],
  slots: [Attention],
  counts: [Counts],
  margin: Margin,
) -> Bool {
  opaque

  require ordering.is_real_list(by_score), slots.size <= by_score.size, slots.size <= counts.size
  require every contender in by_score { contender.group < shortfalls.size }

  plain = plain_order(by_score.size)
  worths = worths_of(slots, counts)
  no_wait_counts = showings.counts_without_waiting(counts)
  in_hand = if is_better_service(plain, usual, by_score, shortfalls, slots, worths) {
    plain
  } else {
    usual
  }

  takes_no_wait = is_better_service(no_wait, in_hand, by_score, shortfalls, slots, worths)
  is_order(usual, by_score.size)
    and is_order(no_wait, by_score.size)
    and ordering.follows_rule(usual, by_score, shortfalls, slots, counts, margin)
    and ordering.follows_rule(no_wait, by_score, shortfalls, slots, no_wait_counts, margin)
    and identical(order, if takes_no_wait { no_wait } else { in_hand })
}

// Whether every item that has passed another is in a group that's behind.
pub spec fn lifts_only_behind(order: [Size], by_score: [Contender], shortfalls: [Balance]) -> Bool {
  opaque

  require every index in order { index < by_score.size }
  require every contender in by_score { contender.group < shortfalls.size }

  every j in 0..order.size {
    every i in 0..j {
      order[i] < order[j] or shortfalls[by_score[order[i]].group] > 0
    }
  }
}

// Whether `order` has each index below `size` once.
pub spec fn is_order(order: [Size], size: Int) -> Bool {
  is_permutation(order, range_list(0, size))
    and order.size == size
    and every index in order { index < size }
}

pub spec fn plain_order(size: Size) -> [Size] { range_list(0, size).map(index => Size(index)) }

pub spec fn worths_of(slots: [Attention], counts: [Counts]) -> [Attention] {
  range_list(0, min(slots.size, counts.size)).map(at => showings.worth(slots[at], counts[at]))
}

pub spec fn is_better_service(
  order: [Size],
  other: [Size],
  by_score: [Contender],
  shortfalls: [Balance],
  slots: [Attention],
  worths: [Attention],
) -> Bool {
  (any group in 0..shortfalls.size {
    shortfalls[group] > 0
      and gain(group, order, other, by_score, slots) > 0
      and gain(group, order, other, by_score, worths) > 0
  })
    and every group in 0..shortfalls.size {
      if shortfalls[group] > 0 {
        gain(group, order, other, by_score, slots) >= 0
          and gain(group, order, other, by_score, worths) >= 0
      }
    }
}

pub spec fn gain(
  group: Int,
  order: [Size],
  other: [Size],
  by_score: [Contender],
  amounts: [Attention],
) -> Int {
  ordering.given_to(group, order.first_items(amounts.size), by_score, amounts)
    - ordering.given_to(group, other.first_items(amounts.size), by_score, amounts)
}

// Whether the order has an item for each amount, and every group's total fits in a Balance.
spec fn can_total(order: [Size], by_score: [Contender], groups: Int, amounts: [Attention]) -> Bool {
  amounts.size <= order.size
    and (every index in order { index < by_score.size })
    and (every contender in by_score { contender.group < groups })
    and amounts.sum(amount => amount.units) <= Int.max_value()
}
