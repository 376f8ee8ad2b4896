// The steps of `Controller.record`.
part of exposure

// Returns whether each of a ranking's positions was seen. The first of `seen` that the ranking
// doesn't have is refused.
fn check_positions(seen: [Int], size: Size) -> List<Bool> fails Problem {
  claim succeeds == seen.all(position => 0 <= position < size)
  claim if fails {
    fails :no_such_position(position) and seen.has(position) and not (0 <= position < size)
  }

  claim if succeeds {
    result.size == size and every position, is_seen in result { is_seen == seen.has(position) }
  }

  var was_seen = List.filled(size, false)
  for position in seen {
    if not (0 <= position < size) { fail :no_such_position(position) }
    was_seen[position] = true
  }

  was_seen
}

// Returns the attention that each of the ranking's groups earned, even if that's 0, in the order
// that they were ranked. If the ranking is from an earlier period, a group that no longer has a
// share is left out. Only the claims read `seen`, which has the positions that `was_seen` flags.
fn Controller.total_by_group(
  self,
  ranking: Ranking,
  was_seen: [Bool],
  seen: ProofOnly<[Int]>,
) -> Map<Text, Attention> {
  spec is_earlier = ranking.period < @period()

  proved require was_seen.size == ranking.placements.size
  proved require every position, is_seen in was_seen { is_seen == seen.has(position) }

  claim @are_totals(result, ranking.placements, seen, is_earlier)

  var earned = Map<Text, Attention>()
  for position, placement in ranking.placements {
    invariant earned.values().sum() <= @attention.first_items(position).sum()
    invariant @are_totals(earned, ranking.placements[..position], seen, is_earlier)

    if ranking.period < @period() and not @ledger.shares.has(placement.item.group) { continue }
    edit sum = earned.get_or_insert(placement.item.group, 0)
    if was_seen[position] and position < @attention.size { sum += @attention[position] }
  }

  earned
}

// Whether `earned` has the right groups for these placements, and what each of them earned.
spec fn Controller.are_totals(
  self,
  earned: Map<Text, Attention>,
  placements: [Placement],
  seen: [Int],
  is_earlier: Bool,
) -> Bool {
  shares = @ledger.shares
  (every group: Text {
    earned.has(group)
      == (placements.any(placement => placement.item.group == group)
        and (shares.has(group) or not is_earlier))
  })
    and (every group, _ in shares {
      (earned.get(group) else 0).units == earned_by(group, placements, @attention, seen)
    })
    and if every group, _ in earned { shares.has(group) } {
      earned.values().sum(got => got.units) == seen_attention(placements, shares, @attention, seen)
        and earned.keys().sum(group => shares[group].units) == promised_to(placements, shares)
    }
}
