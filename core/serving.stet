// Keeps a mark from turning a list's order against the groups that are behind.
//
// `ordering.balance` fills each position without looking ahead. Where attention rises, a mark can
// then keep an item from the position that it waited for, or get it lifted out of a better one. So
// the finished order is compared with two simpler ones, by what each gives those groups.
import ./ledger { Attention, Balance }
import ./ordering { Contender, Margin }
import ./showings { Counts }

// Returns the indexes of `by_score`, which has the best first, in the order to show them. `counts`
// has an entry for each position in `attention`.
pub fn choose_order(
  by_score: [Contender],
  shortfalls: [Balance],
  attention: [Attention],
  counts: [Counts],
  margin: Margin,
) -> List<Size> {
  var order = ordering.balance(by_score, shortfalls, attention, counts, margin)

  // Unless attention rises, no item waits, and plain order can't serve better.
  slots = attention.first_items(by_score.size)
  if not rises(slots) or not by_score.any(contender => contender.no_boost) { return order }

  worths = List.filled_by(slots.size, at => showings.worth(slots[at], counts[at]))
  plain = List.filled_by(by_score.size, index => Size(index))
  if serves_better(plain, order, by_score, shortfalls, slots, worths) { order = plain }

  // A position that's never seen is better than no other, so nothing waits for it.
  unseen = List.filled(counts.size, showings.never_seen)
  no_wait = ordering.balance(by_score, shortfalls, attention, unseen, margin)
  if serves_better(no_wait, order, by_score, shortfalls, slots, worths) { order = no_wait }

  order
}

fn rises(slots: [Attention]) -> Bool {
  for at in 1..slots.size {
    if slots[at] > slots[at - 1] { return true }
  }

  false
}

// Returns whether `order` gives some group that's behind positions that both earn more and are
// worth more than in `other`, and gives no such group less of either.
fn serves_better(
  order: [Size],
  other: [Size],
  by_score: [Contender],
  shortfalls: [Balance],
  slots: [Attention],
  worths: [Attention],
) -> Bool {
  earned = gains(order, other, by_score, shortfalls.size, slots)
  worth = gains(order, other, by_score, shortfalls.size, worths)

  var helps = false
  for group, shortfall in shortfalls {
    if shortfall <= 0 { continue }
    if earned[group] < 0 or worth[group] < 0 { return false }
    if earned[group] > 0 and worth[group] > 0 { helps = true }
  }

  helps
}

// Returns how much more of the positions' `amounts` each group has in `order` than in `other`.
fn gains(
  order: [Size],
  other: [Size],
  by_score: [Contender],
  groups: Size,
  amounts: [Attention],
) -> List<Balance> {
  var gained = List.filled(groups, Balance(0))
  for at, amount in amounts {
    gained[by_score[order[at]].group] += amount
    gained[by_score[other[at]].group] -= amount
  }

  gained
}
