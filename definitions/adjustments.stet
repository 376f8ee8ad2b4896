// The terms that the claims in exposure.stet use for what a ranking says of its adjustments.
part of exposure

// Whether each item's plain position is its own place in `plain`.
spec fn has_true_plain_positions(placements: [Placement], plain: [Item]) -> Bool {
  is_permutation(placements.map(placement => placement.plain_position), range_list(0, plain.size))
    and every placement in placements { identical(plain[placement.plain_position], placement.item) }
}

// Whether each boost lifts its item's score to the best that's at or below its position.
spec fn has_true_boosts(placements: [Placement]) -> Bool {
  every at, placement in placements {
    boosted = placement.item.score.units + placement.boost.units
    adjustments.is_best_from(at, boosted, scores_of(placements))
  }
}

spec fn scores_of(placements: [Placement]) -> [Score] {
  placements.map(placement => placement.item.score)
}
