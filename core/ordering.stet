// Reorders one list in favor of the groups that are behind.
//
// The positions are filled from the top. Each goes to the group that's owed the most, among those
// with an item within the margin of the best item that's left. What a group is given comes off what
// it's owed, so its boost ends as soon as this list would pay it back.
import ./ledger { Attention, Balance }

pub type Score = Decimal(9)
pub type Margin = Score where it >= 0

// An item, as far as ordering cares. `group` is an index into the shortfalls.
pub data Contender { group: Size, score: Score }

// Returns the indexes of `by_score`, which has the best first, in the order to show them.
pub fn balance(
  by_score: [Contender],
  shortfalls: [Balance],
  attention: [Attention],
  margin: Margin,
) -> List<Size> {
  var order = List.filled_by(by_score.size, index => Size(index))
  var owed = shortfalls.map(shortfall => max(shortfall, 0))

  // The items from `position` on are still waiting for a place, and stay in score order.
  slots = attention.first_items(order.size)
  for position, earns in slots {
    waiting = order[position..]
    in_reach = waiting[..count_in_reach(waiting, by_score, margin)]
    chosen = choose(in_reach, by_score, owed, slots[position..])

    group = by_score[waiting[chosen]].group
    owed[group] = max(owed[group] - earns, 0)
    order[position..position + chosen + 1].rotate_right(1)
  }

  order
}

// Returns how many of the waiting items are within the margin of the first.
fn count_in_reach(waiting: [Size], by_score: [Contender], margin: Margin) -> Size {
  best = by_score[waiting[0]].score
  waiting.partition_point(index => is_within(margin, best, by_score[index].score))
}

// Returns the place in `in_reach` of the item that gets the first of `slots`.
fn choose(in_reach: [Size], by_score: [Contender], owed: [Balance], slots: [Attention]) -> Size {
  // The earliest wins a tie, which is what keeps each group in score order.
  neediest = in_reach.find_max_by(index => owed[by_score[index].group])
    else panic("the best item is always in reach")

  group = by_score[in_reach[neediest]].group
  items = in_reach.count(index => by_score[index].group == group)
  if is_worth_taking(slots, items) { neediest } else { 0 }
}

// Whether a group with this many items in reach gains by spending one on the first of `slots`.
// Where attention rises further down, as it may at the end of a page, a boost could otherwise cost
// the group a better position, and leave it further behind in every round.
fn is_worth_taking(slots: [Attention], items: Size) -> Bool {
  slots[0] > 0 and items > slots.count(earns => earns > slots[0])
}

// The gap between two Scores may be too large for a Score.
fn is_within(margin: Margin, higher: Score, lower: Score) -> Bool {
  i128(higher.units) - lower.units <= margin.units
}
