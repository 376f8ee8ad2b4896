// The steps of `Controller.rank`.
part of exposure

// Returns the items with the best first. Equal scores stay in the order supplied.
fn in_plain_order(items: [Item]) -> List<Item> {
  claim is_permutation(result, items)
  claim every j, lower in result {
    every upper in result[..j] { upper.score >= lower.score }
  }

  claim keeps_ties(result, items, (a, b) => a.score > b.score)

  var by_score = copy items
  by_score.sort_with((a, b) => a.score > b.score)
  by_score
}

// Returns the items as core/ knows them, with each group as the place of its account. The first
// item whose group has none is refused.
fn Controller.contenders_for(self, by_score: [Item]) -> List<Contender> fails Problem {
  by_score.map(item => {
    group = @ledger.accounts.position(item.group) else fail Problem.unknown_group(item.group)
    Contender { group, score: item.score, no_boost: item.no_boost }
  })
}

// Lays the items out in the given order, each with its adjustment.
fn place(by_score: [Item], order: [Size]) -> List<Placement> {
  proved require is_permutation(order, range_list(0, by_score.size))
  proved require every index in order { index < by_score.size }

  proved require every j in 0..order.size {
    every i in 0..j {
      by_score[order[j]].score.units - by_score[order[i]].score.units <= Int.max_value()
    }
  }

  claim result.size == order.size
  claim every at, placement in result { identical(placement.item, by_score[order[at]]) }
  claim identical(result.map(placement => placement.plain_position), order)
  claim has_true_boosts(result)
  claim is_permutation(result.map(placement => placement.item), by_score) by {
    permutation_map(order, range_list(0, by_score.size), index => by_score[index])
    prove identical(range_list(0, by_score.size).map(index => by_score[index]), by_score)
    prove identical(order.map(index => by_score[index]), result.map(placement => placement.item))
  }

  boosts = adjustments.boosts(order.map(index => by_score[index].score))
  List.filled_by(order.size, at => {
    Placement { item: by_score[order[at]], plain_position: order[at], boost: boosts[at] }
  })
}

// Returns how much lower the mean score is in this order than in plain order.
fn Controller.relevance_lost(self, by_score: [Item], order: [Size]) -> Score {
  proved require serving.is_order(order, by_score.size)
  proved require every j in 0..by_score.size {
    every i in 0..j { by_score[i].score >= by_score[j].score }
  }

  proved require every j in 0..order.size {
    every i in 0..j {
      by_score[order[j]].score - by_score[order[i]].score <= @margin
    }
  }

  spec plain = by_score.map(item => item.score)
  spec shown = scores_in(order, by_score)
  spec slots = @attention.first_items(order.size)
  claim adjustments.is_near(plain, shown, @margin.units)
  claim adjustments.is_mean_loss(result.units, plain, shown, slots)
  claim result <= @margin
  claim if adjustments.never_rises(@attention) { result >= 0 }

  plain_scores = by_score.map(item => item.score)
  shown_scores = order.map(index => by_score[index].score)
  prove is_permutation(shown_scores, plain_scores) by {
    prove identical(range_list(0, by_score.size).map(index => by_score[index].score), plain_scores)
  }

  proof adjustments.stays_near(plain_scores, shown_scores, @margin.units)
  lost = adjustments.relevance_lost(plain_scores, shown_scores, @attention)
  proof adjustments.mean_is_near(lost.units, plain_scores, shown_scores, slots, @margin.units)
  proof adjustments.plain_is_best(plain_scores, shown_scores, slots)
  lost
}

spec fn scores_in(order: [Size], by_score: [Item]) -> [Score] {
  require every index in order { index < by_score.size }

  order.map(index => by_score[index].score)
}
