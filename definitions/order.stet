// The terms that the claims in exposure.stet use for the order of a ranking.
//
// This states README.md's "The order" in terms of items, and core/ordering.stet states it in terms
// of indexes. They're kept apart, so that one slip can't change both.
part of exposure

// Whether an item is only above a better one if that's in another group and within the margin, and
// it's for the sake of a group that's behind.
spec fn Controller.passes_better_only_with_reason(self, placements: [Placement]) -> Bool {
  every j, lower in placements {
    every i, upper in placements[..j] {
      if upper.item.score < lower.item.score {
        upper.item.group != lower.item.group
          and lower.item.score - upper.item.score <= @margin
          and @has_reason_to_pass(i, placements.size, upper.item, lower.item)
      }
    }
  }
}

// The same goes for equal scores, which otherwise stay in the order supplied.
spec fn Controller.leaves_plain_order_only_with_reason(self, placements: [Placement]) -> Bool {
  every j, lower in placements {
    every i, upper in placements[..j] {
      if upper.plain_position > lower.plain_position {
        upper.item.group != lower.item.group
          and @has_reason_to_pass(i, placements.size, upper.item, lower.item)
      }
    }
  }
}

// Whether `upper`, at position `at` in a list of `size` items, is in a group that's behind, or else
// `lower` is and the list has a better position further down.
spec fn Controller.has_reason_to_pass(self, at: Int, size: Int, upper: Item, lower: Item) -> Bool {
  @shortfall_of(upper) > 0
    or (@shortfall_of(lower) > 0
      and ordering.improves_after(at, @attention.first_items(size), @counts))
}

// Whether no group with an item that can reach the top is further behind than that of `top`.
spec fn Controller.is_neediest(self, top: Item, items: [Item]) -> Bool {
  every item in items {
    if items.all(other => other.score - item.score <= @margin) and not is_under_mark(item, items) {
      @shortfall_of(item) <= max(@shortfall_of(top), 0)
    }
  }
}

// Whether the placements have each item of `plain` once, and every position is filled as "The
// order" says, going by these counts.
spec fn Controller.fills_every_position_by_rule(
  self,
  placements: [Placement],
  plain: [Item],
  counts: [Counts],
) -> Bool {
  opaque

  require counts.size == @attention.size

  serving.is_order(placements.map(placement => placement.plain_position), plain.size)
    and (every placement in placements {
      identical(plain.get(placement.plain_position), placement.item)
    })
    and every at in 0..placements.size { @is_rightly_filled(at, placements, counts) }
}

// Whether position `at` went to the item that has the highest priority, of those in reach that
// aren't held back, or on a tie to the first in plain order.
spec fn Controller.is_rightly_filled(
  self,
  at: Int,
  placements: [Placement],
  all_counts: [Counts],
) -> Bool {
  unplaced = placements[at..]
  slots = @attention.first_items(placements.size)[min(at, @attention.size)..]
  counts = all_counts[min(at, all_counts.size)..]
  every first in unplaced {
    if every other in unplaced { first.plain_position <= other.plain_position } {
      chosen = placements[at]
      amounts = @owed_in_reach(first, placements[..at], unplaced)
      @is_in_reach(chosen, first)
        and not @is_held_by_mark(chosen, first, placements)
        and every other in unplaced {
          if @is_in_reach(other, first) and not @is_held_by_mark(other, first, placements) {
            best =
              ordering.priority(@still_owed(chosen.item, placements[..at]), amounts, slots, counts)
            rival =
              ordering.priority(@still_owed(other.item, placements[..at]), amounts, slots, counts)
            rival < best or (rival == best and chosen.plain_position <= other.plain_position)
          }
        }
    }
  }
}

// What's still owed to the group of each unplaced item that's in reach of `first`.
spec fn Controller.owed_in_reach(
  self,
  first: Placement,
  above: [Placement],
  unplaced: [Placement],
) -> [Int] {
  unplaced.filter(other => @is_in_reach(other, first)).map(other => @still_owed(other.item, above))
}

spec fn Controller.is_in_reach(self, placement: Placement, first: Placement) -> Bool {
  first.item.score - placement.item.score <= @margin
    and (placement.plain_position == first.plain_position or not placement.item.no_boost)
}

// What the item's group would still be owed, if all the positions above were seen.
spec fn Controller.still_owed(self, item: Item, above: [Placement]) -> Int {
  all_seen = range_list(0, above.size)
  max(@shortfall_of(item) - earned_by(item.group, above, @attention, all_seen), 0)
}

spec fn items_of(placements: [Placement]) -> [Item] { placements.map(placement => placement.item) }
