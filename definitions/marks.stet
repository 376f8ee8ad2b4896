// The terms that the claims in exposure.stet use for marks: what they hold back, and which order a
// list with one gets.
part of exposure

// Whether no marked item is above a better one, or above one that's before it in plain order.
spec fn marked_items_pass_nothing(placements: [Placement]) -> Bool {
  every j, lower in placements {
    every upper in placements[..j] {
      if upper.item.no_boost {
        upper.item.score >= lower.item.score and upper.plain_position < lower.plain_position
      }
    }
  }
}

// Whether each marked item has no boost, and is no higher than its plain position.
spec fn marked_items_never_rise(placements: [Placement]) -> Bool {
  every at, placement in placements {
    if placement.item.no_boost { placement.boost == 0 and at >= placement.plain_position }
  }
}

// Whether an item of the same group that's at least as good is marked. It may be the item itself.
spec fn is_under_mark(item: Item, items: [Item]) -> Bool {
  any other in items {
    other.no_boost and other.group == item.group and other.score >= item.score
  }
}

// Whether the item would have to pass a marked one that's out of reach, when they're in the same
// group or neither's group is behind.
spec fn Controller.is_held_by_mark(
  self,
  placement: Placement,
  first: Placement,
  placements: [Placement],
) -> Bool {
  any marked in placements {
    marked.item.no_boost
      and first.plain_position < marked.plain_position < placement.plain_position
      and (marked.item.group == placement.item.group
        or (@shortfall_of(marked.item) <= 0 and @shortfall_of(placement.item) <= 0))
  }
}

// Whether an item is marked, and attention rises somewhere down the list.
spec fn Controller.tries_other_orders(self, items: [Item]) -> Bool {
  items.any(item => item.no_boost)
    and not adjustments.never_rises(@attention.first_items(items.size))
}

// Whether `shown` is the order to keep, of the usual one, plain order and the one in which no item
// waits, and that last one serves no better. That one follows the same rule as the usual one, under
// made-up counts by which no position is worth waiting for.
spec fn Controller.is_kept_of_three_orders(self, shown: [Item], plain: [Item]) -> Bool {
  opaque
  any usual: [Placement] {
    any no_wait: [Placement] {
      @fills_every_position_by_rule(usual, plain, @counts)
        and @fills_every_position_by_rule(no_wait, plain, showings.counts_without_waiting(@counts))
        and identical(shown, @better_of(@better_of(items_of(usual), plain), items_of(no_wait)))
        and not @serves_better(items_of(no_wait), shown)
    }
  }
}

spec fn Controller.better_of(self, in_hand: [Item], other: [Item]) -> [Item] {
  if @serves_better(other, in_hand) { other } else { in_hand }
}

// Whether some group that's behind both earns more and has more worth in `order` than in `other`,
// and no such group has less of either.
spec fn Controller.serves_better(self, order: [Item], other: [Item]) -> Bool {
  opaque
  slots = @attention.first_items(order.size)
  worths = serving.worths_of(slots, @counts)
  (any group, account in @accounts() {
    account.exact_shortfall() > 0
      and total_for(group, order, slots) > total_for(group, other, slots)
      and total_for(group, order, worths) > total_for(group, other, worths)
  })
    and every group, account in @accounts() {
      if account.exact_shortfall() > 0 {
        total_for(group, order, slots) >= total_for(group, other, slots)
          and total_for(group, order, worths) >= total_for(group, other, worths)
      }
    }
}

// The sum of the amounts at the positions that the group's items have.
spec fn total_for(group: Text, order: [Item], amounts: [Attention]) -> Int {
  last = amounts.last() else return 0
  at = amounts.size - 1
  is_own = order.get(at) is some(item) and item.group == group
  total_for(group, order, amounts[..at]) + if is_own { last.units } else { 0 }
}
