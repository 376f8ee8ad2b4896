// Lemmas for the claims about which order serves better.
part of serving

// No position is worth more than it earns, so the worths add up to no more either.
proof fn worths_fit(worths: [Attention], slots: [Attention]) {
  require worths.size == slots.size, every at, worth in worths { worth <= slots[at] }

  claim worths.sum(worth => worth.units) <= slots.sum(earns => earns.units)

  if slots.size > 0 {
    worths_fit(worths[..slots.size - 1], slots[..slots.size - 1])
  }
}

// Where attention never rises, only the groups that are behind pass others. So together they earn
// no less than in plain order, and plain order can't serve better.
pub proof fn plain_is_no_better(
  order: [Size],
  by_score: [Contender],
  shortfalls: [Balance],
  slots: [Attention],
  worths: [Attention],
) {
  require ordering.is_real_list(by_score), is_order(order, by_score.size), slots.size <= order.size
  require adjustments.never_rises(slots)
  require every contender in by_score { contender.group < shortfalls.size }
  require lifts_only_behind(order, by_score, shortfalls)

  spec plain = plain_order(order.size)
  claim not is_better_service(plain, order, by_score, shortfalls, slots, worths)

  places = range_list(0, order.size)
  prove every at, index in order { shortfalls[by_score[index].group] > 0 or index <= at } by {
    if shortfalls[by_score[index].group] <= 0 { never_lifted(order, at) }
  }

  // The others earn no more than they would at their plain positions.
  sum_le(
    places,
    at => if is_behind(order[at], by_score, shortfalls) { 0 } else { earns_at(at, slots) },
    at => if is_behind(order[at], by_score, shortfalls) { 0 } else { earns_at(order[at], slots) },
  )
  permutation_sum(order, places, index => if is_behind(index, by_score, shortfalls) {
    0
  } else {
    earns_at(index, slots)
  })

  // So together they earn no more than in plain order, and the rest goes to those that are behind.
  prove earned_by_others(order, order.size, by_score, shortfalls, slots)
    <= earned_by_others(plain, order.size, by_score, shortfalls, slots)

  all_is_earned(order, order.size, by_score, shortfalls, slots)
  all_is_earned(plain, order.size, by_score, shortfalls, slots)
  gain_for_none(plain, order, by_score, shortfalls, slots, worths)
}

// If the groups that are behind earn no more in all, one can only gain at another's cost.
proof fn gain_for_none(
  order: [Size],
  other: [Size],
  by_score: [Contender],
  shortfalls: [Balance],
  slots: [Attention],
  worths: [Attention],
) {
  spec groups = range_list(0, shortfalls.size)

  require slots.size <= order.size, slots.size <= other.size
  require groups.sum(
    group => given_if_behind(group, order[..slots.size], by_score, shortfalls, slots)
  ) <= groups.sum(group => given_if_behind(group, other[..slots.size], by_score, shortfalls, slots))

  claim not is_better_service(order, other, by_score, shortfalls, slots, worths)

  // This spares a long search.
  prove groups.sum(group => {
    given_if_behind(group, order[..slots.size], by_score, shortfalls, slots)
      - given_if_behind(group, other[..slots.size], by_score, shortfalls, slots)
  }) <= 0
}

// An item that has passed nothing is no higher than its plain position.
proof fn never_lifted(order: [Size], at: Int) {
  require is_order(order, order.size), 0 <= at < order.size
  require every j in at + 1..order.size { order[at] < order[j] }

  claim order[at] <= at

  bar = order[at]
  prove range_list(0, order.size)[..bar].count(index => index < bar) == bar
  prove order[at..].count(index => index < bar) == 0
  prove order.count(index => index < bar) >= bar
}

// What the first `size` positions earn goes either to a group that's behind, or to another.
proof fn all_is_earned(
  order: [Size],
  size: Int,
  by_score: [Contender],
  shortfalls: [Balance],
  slots: [Attention],
) {
  require 0 <= size <= order.size, every index in order { index < by_score.size }
  require every contender in by_score { contender.group < shortfalls.size }

  spec groups = range_list(0, shortfalls.size)
  claim groups.sum(
    group => given_if_behind(group, order[..min(size, slots.size)], by_score, shortfalls, slots)
  ) + earned_by_others(order, size, by_score, shortfalls, slots)
    == slots.first_items(size).sum(earns => earns.units)

  if size > 0 {
    all_is_earned(order, size - 1, by_score, shortfalls, slots)
    if size <= slots.size {
      sum_differs_at(
        groups,
        by_score[order[size - 1]].group,
        group => given_if_behind(group, order[..size], by_score, shortfalls, slots),
        group => given_if_behind(group, order[..size - 1], by_score, shortfalls, slots),
      )
    }
  }
}

spec fn given_if_behind(
  group: Int,
  above: [Size],
  by_score: [Contender],
  shortfalls: [Balance],
  slots: [Attention],
) -> Int {
  if (shortfalls.get(group) else 0) > 0 {
    ordering.given_to(group, above, by_score, slots)
  } else {
    0
  }
}

// What the first `size` positions earn for the groups that aren't behind.
spec fn earned_by_others(
  order: [Size],
  size: Int,
  by_score: [Contender],
  shortfalls: [Balance],
  slots: [Attention],
) -> Int {
  require size <= order.size

  range_list(0, size)
    .sum(at => if is_behind(order[at], by_score, shortfalls) { 0 } else { earns_at(at, slots) })
}

spec fn is_behind(index: Int, by_score: [Contender], shortfalls: [Balance]) -> Bool {
  by_score.get(index) is some(contender) and (shortfalls.get(contender.group) else 0) > 0
}

spec fn earns_at(at: Int, slots: [Attention]) -> Int { (slots.get(at) else 0).units }
