// Reorders one list in favor of the groups that are behind.
//
// The positions are filled from the top. Each goes to the group that's owed the most, among those
// with an item within the margin of the best item that's left. What a group is given comes off what
// it's owed, so its boost ends as soon as this list would pay it back.
import ./ledger { Attention, Balance }

pub type Score = Decimal(9)
pub type Margin = Score where it >= 0

// An item, as far as ordering cares. `group` is an index into the shortfalls.
pub data Contender { group: Size, score: Score }

// Returns the indexes of `by_score`, which has the best first, in the order to show them.
pub fn balance(
  by_score: [Contender],
  shortfalls: [Balance],
  attention: [Attention],
  margin: Margin,
) -> List<Size> {
  var order = List.filled_by(by_score.size, index => Size(index))
  var owed = shortfalls.map(shortfall => max(shortfall, 0))

  // The items from `position` on are still waiting for a place, and stay in score order.
  for position in 0..min(order.size, attention.size) {
    chosen = position + neediest(order[position..], by_score, owed, margin)
    group = by_score[order[chosen]].group
    owed[group] = max(owed[group] - attention[position], 0)
    order[position..chosen + 1].rotate_right(1)
  }

  order
}

// Returns the place in `waiting` of the item whose group is owed the most, among those within the
// margin of the first. The earliest wins a tie, which is what keeps each group in score order.
fn neediest(waiting: [Size], by_score: [Contender], owed: [Balance], margin: Margin) -> Size {
  best = by_score[waiting[0]]
  var chosen: Size = 0, most_owed = owed[best.group]
  for at, index in waiting {
    contender = by_score[index]
    if not is_within(margin, best.score, contender.score) { break }
    if owed[contender.group] > most_owed {
      chosen = at
      most_owed = owed[contender.group]
    }
  }

  chosen
}

// The gap between two Scores may be too large for a Score.
fn is_within(margin: Margin, higher: Score, lower: Score) -> Bool {
  i128(higher.units) - lower.units <= margin.units
}
