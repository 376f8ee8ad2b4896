// Lemmas that carry what core/ordering.stet claims of indexes over to the placements, and the
// rules that span more than one call.
part of exposure

// Whether `order`, `contenders` and `shortfalls` describe these placements.
spec fn describes(
  controller: Controller,
  placements: [Placement],
  order: [Size],
  contenders: [Contender],
  shortfalls: [Balance],
) -> Bool {
  order.size == placements.size
    and contenders.size == placements.size
    and (every contender in contenders { contender.group < shortfalls.size })
    and every at, placement in placements {
      order[at] < contenders.size
        and placement.plain_position == order[at]
        and placement.item.score == contenders[order[at]].score
        and placement.item.no_boost == contenders[order[at]].no_boost
        and controller.accounts().position(placement.item.group) == contenders[order[at]].group
        and controller.shortfall_of(placement.item) == shortfalls[contenders[order[at]].group].units
    }
}

// Whether `contenders` and `shortfalls` describe these items and the controller's accounts.
spec fn stands_for(
  controller: Controller,
  by_score: [Item],
  contenders: [Contender],
  shortfalls: [Balance],
) -> Bool {
  accounts = controller.accounts()
  contenders.size == by_score.size
    and ordering.is_real_list(contenders)
    and shortfalls.size == accounts.size
    and (every at, account in accounts.values() {
      shortfalls[at].units == account.exact_shortfall()
    })
    and every at, item in by_score {
      contenders[at].score == item.score
        and contenders[at].no_boost == item.no_boost
        and contenders[at].group < shortfalls.size
        and accounts.position(item.group) == contenders[at].group
        and controller.shortfall_of(item) == shortfalls[contenders[at].group].units
    }
}

spec fn in_order(order: [Size], by_score: [Item]) -> [Item] {
  require every index in order { index < by_score.size }

  order.map(index => by_score[index])
}

// If each index only passes those that it may, so does each placement.
proof fn passing_carries_over(
  controller: Controller,
  placements: [Placement],
  order: [Size],
  contenders: [Contender],
  shortfalls: [Balance],
) {
  spec slots = controller.attention.first_items(placements.size)

  require describes(controller, placements, order, contenders, shortfalls)
  require ordering.is_best_first(contenders), has_true_boosts(placements)
  require every j in 0..order.size {
    every i in 0..j {
      may_wait = ordering.improves_after(i, slots, controller.counts)
      ordering.may_precede(order[i], order[j], may_wait, contenders, shortfalls, controller.margin)
    }
  }

  require every at, index in order {
    if contenders[index].no_boost { index <= at }
  }

  claim controller.passes_better_only_with_reason(placements)
  claim controller.leaves_plain_order_only_with_reason(placements)
  claim marked_items_pass_nothing(placements)
  claim marked_items_never_rise(placements)
}

// If the indexes are in the order that the list should get, so are the placements.
proof fn order_carries_over(
  controller: Controller,
  items: [Item],
  by_score: [Item],
  placements: [Placement],
  order: [Size],
  contenders: [Contender],
  shortfalls: [Balance],
) {
  spec slots = controller.attention.first_items(items.size)
  spec counts = controller.counts
  spec margin = controller.margin

  require is_permutation(by_score, items), by_score.size == items.size
  require stands_for(controller, by_score, contenders, shortfalls),
    ordering.is_best_first(contenders)
  require serving.is_order(order, items.size),
    identical(items_of(placements), in_order(order, by_score))
  require identical(placements.map(placement => placement.plain_position), order)
  require serving.is_order_to_show(order, contenders, shortfalls, slots, counts, margin)
  require if adjustments.never_rises(slots) {
    serving.lifts_only_behind(order, contenders, shortfalls)
  }

  claim if not controller.tries_other_orders(items)
      and ordering.top_position_is_best(slots, counts) {
    controller.is_neediest(placements[0].item, items)
  }

  claim if not controller.tries_other_orders(items) {
    every at in 0..items.size { controller.is_rightly_filled(at, placements, counts) }
  }

  claim if controller.tries_other_orders(items) {
    controller.is_kept_of_three_orders(items_of(placements), by_score)
  }

  claim if items.any(item => item.no_boost) {
    not controller.serves_better(by_score, items_of(placements))
  }

  prove contenders.any(contender => contender.no_boost) == by_score.any(item => item.no_boost)
  if controller.tries_other_orders(items) {
    prove every usual: [Size] {
      every no_wait: [Size] {
        if serving.wins_comparison(
          order, usual, no_wait, contenders, shortfalls, slots, counts, margin,
        ) {
          controller.is_kept_of_three_orders(items_of(placements), by_score)
            and not controller.serves_better(by_score, items_of(placements))
        }
      }
    } by {
      best_carries_over(controller, by_score, order, usual, no_wait, contenders, shortfalls)
    }
  } else {
    rule_carries_over(controller, placements, order, contenders, shortfalls, counts)
    if ordering.top_position_is_best(slots, counts) {
      top_carries_over(controller, items, by_score, order[0], contenders, shortfalls)
    }

    if adjustments.never_rises(slots) {
      plain = serving.plain_order(items.size)
      serving.plain_is_no_better(
        order,
        contenders,
        shortfalls,
        slots,
        serving.worths_of(slots, counts),
      )
      service_carries_over(controller, by_score, plain, order, contenders, shortfalls)
      prove identical(in_order(plain, by_score), by_score)
    }
  }
}

// The same, for a list that gets one of three orders. Neither simpler one then serves better, since
// serving better is transitive.
proof fn best_carries_over(
  controller: Controller,
  by_score: [Item],
  order: [Size],
  usual: [Size],
  no_wait: [Size],
  contenders: [Contender],
  shortfalls: [Balance],
) {
  spec slots = controller.attention.first_items(by_score.size)
  spec counts = controller.counts

  require stands_for(controller, by_score, contenders, shortfalls),
    serving.is_order(order, by_score.size)
  require serving.wins_comparison(
    order, usual, no_wait, contenders, shortfalls, slots, counts, controller.margin,
  )

  spec shown = in_order(order, by_score)
  claim controller.is_kept_of_three_orders(shown, by_score)
    and not controller.serves_better(by_score, shown)

  plain = serving.plain_order(by_score.size)
  prove identical(in_order(plain, by_score), by_score)
  service_carries_over(controller, by_score, plain, usual, contenders, shortfalls)
  service_carries_over(controller, by_score, no_wait, usual, contenders, shortfalls)
  service_carries_over(controller, by_score, no_wait, plain, contenders, shortfalls)
  laid_out_rightly(controller, by_score, usual, contenders, shortfalls, counts)
  laid_out_rightly(
    controller,
    by_score,
    no_wait,
    contenders,
    shortfalls,
    showings.counts_without_waiting(counts),
  )

  usual_items = items_of(laid_out(usual, by_score))
  no_wait_items = items_of(laid_out(no_wait, by_score))
  prove identical(
    shown,
    controller.better_of(controller.better_of(usual_items, by_score), no_wait_items),
  )
  neither_serves_better(controller, usual_items, by_score, no_wait_items)
}

proof fn neither_serves_better(
  controller: Controller,
  usual: [Item],
  plain: [Item],
  no_wait: [Item],
) {
  require usual.size == plain.size, no_wait.size == plain.size

  spec kept = controller.better_of(controller.better_of(usual, plain), no_wait)
  claim not controller.serves_better(plain, kept) and not controller.serves_better(no_wait, kept)
}

// The items in this order, with no boosts worked out.
spec fn laid_out(order: [Size], by_score: [Item]) -> [Placement] {
  require every index in order { index < by_score.size }

  order.map(index => Placement { item: by_score[index], plain_position: index, boost: 0 })
}

proof fn laid_out_rightly(
  controller: Controller,
  by_score: [Item],
  order: [Size],
  contenders: [Contender],
  shortfalls: [Balance],
  counts: [Counts],
) {
  spec slots = controller.attention.first_items(by_score.size)

  require stands_for(controller, by_score, contenders, shortfalls),
    serving.is_order(order, by_score.size)
  require counts.size == controller.attention.size
  require ordering.follows_rule(order, contenders, shortfalls, slots, counts, controller.margin)

  spec placements = laid_out(order, by_score)
  claim controller.fills_every_position_by_rule(placements, by_score, counts)
  claim identical(items_of(placements), in_order(order, by_score))

  rule_carries_over(controller, placements, order, contenders, shortfalls, counts)
}

// One order serves better than another, whether groups are known by their names or by their
// indexes.
proof fn service_carries_over(
  controller: Controller,
  by_score: [Item],
  order: [Size],
  other: [Size],
  contenders: [Contender],
  shortfalls: [Balance],
) {
  spec slots = controller.attention.first_items(by_score.size)
  spec worths = serving.worths_of(slots, controller.counts)

  require stands_for(controller, by_score, contenders, shortfalls)
  require order.size == by_score.size, every index in order { index < by_score.size }
  require other.size == by_score.size, every index in other { index < by_score.size }

  spec one = in_order(order, by_score)
  spec two = in_order(other, by_score)
  claim controller.serves_better(one, two)
    == serving.is_better_service(order, other, contenders, shortfalls, slots, worths)

  groups = controller.accounts().keys()
  prove every at in 0..shortfalls.size {
    controller.accounts()[groups[at]].exact_shortfall() == shortfalls[at].units
      and serving.gain(at, order, other, contenders, slots)
        == total_for(groups[at], one, slots) - total_for(groups[at], two, slots)
      and serving.gain(at, order, other, contenders, worths)
        == total_for(groups[at], one, worths) - total_for(groups[at], two, worths)
  } by {
    total_carries_over(controller, by_score, order, contenders, shortfalls, at, slots, slots.size)
    total_carries_over(controller, by_score, other, contenders, shortfalls, at, slots, slots.size)
    total_carries_over(controller, by_score, order, contenders, shortfalls, at, worths, slots.size)
    total_carries_over(controller, by_score, other, contenders, shortfalls, at, worths, slots.size)
  }
}

// So does a group have the same total of the first `size` amounts.
proof fn total_carries_over(
  controller: Controller,
  by_score: [Item],
  order: [Size],
  contenders: [Contender],
  shortfalls: [Balance],
  group: Int,
  amounts: [Attention],
  size: Int,
) {
  require stands_for(controller, by_score, contenders, shortfalls), 0 <= group < shortfalls.size
  require 0 <= size <= amounts.size <= order.size, every index in order { index < by_score.size }

  claim total_for(controller.accounts().keys()[group], in_order(order, by_score), amounts[..size])
    == ordering.given_to(group, order[..size], contenders, amounts)

  if size > 0 {
    total_carries_over(
      controller,
      by_score,
      order,
      contenders,
      shortfalls,
      group,
      amounts,
      size - 1,
    )
  }
}

// If the indexes follow the rule for each position, so do the placements.
proof fn rule_carries_over(
  controller: Controller,
  placements: [Placement],
  order: [Size],
  contenders: [Contender],
  shortfalls: [Balance],
  counts: [Counts],
) {
  spec slots = controller.attention.first_items(placements.size)

  require describes(controller, placements, order, contenders, shortfalls)
  require counts.size == controller.attention.size,
    every index in 0..order.size { order.has(index) }
  require ordering.follows_rule(order, contenders, shortfalls, slots, counts, controller.margin)

  claim every at in 0..placements.size { controller.is_rightly_filled(at, placements, counts) }

  prove every at in 0..slots.size { controller.is_rightly_filled(at, placements, counts) } by {
    slot_carries_over(controller, placements, order, contenders, shortfalls, counts, at)
  }
}

// The same, for one position that has attention.
proof fn slot_carries_over(
  controller: Controller,
  placements: [Placement],
  order: [Size],
  contenders: [Contender],
  shortfalls: [Balance],
  counts: [Counts],
  at: Int,
) {
  spec slots = controller.attention.first_items(placements.size)

  require describes(controller, placements, order, contenders, shortfalls), 0 <= at < slots.size
  require counts.size == controller.attention.size,
    every index in 0..order.size { order.has(index) }
  require ordering.is_rightly_filled(
    at, order, contenders, shortfalls, slots, counts, controller.margin,
  )

  claim controller.is_rightly_filled(at, placements, counts)

  owed = ordering.owed_after(order[..at], contenders, shortfalls, slots)
  margin = controller.margin
  prove every j in at..placements.size {
    controller.still_owed(placements[j].item, placements[..at]) == owed[contenders[order[j]].group]
  } by {
    given_carries_over(
      controller,
      placements,
      order,
      contenders,
      shortfalls,
      j,
      at,
      range_list(0, at),
    )
  }

  prove every f in at..placements.size {
    identical(
      controller.owed_in_reach(placements[f], placements[..at], placements[at..]),
      ordering.owed_in_reach(order[f], order[at..], contenders, owed, margin),
    )
  } by {
    reach_carries_over(
      controller, placements, order, contenders, shortfalls, owed, f, at, placements.size,
    )
  }

  prove every f in at..placements.size {
    every j in at..placements.size {
      if order[f] <= order[j] {
        ordering.is_held_by_mark(order[j], order[f], contenders, shortfalls)
          == controller.is_held_by_mark(placements[j], placements[f], placements)
      }
    }
  }

  prove ordering.is_choice(
    order[at],
    order[at..],
    contenders,
    shortfalls,
    owed,
    slots[at..],
    counts[at..],
    margin,
  )
}

// A group is given the same attention above `at`, whether it's known by its name or by its index.
proof fn given_carries_over(
  controller: Controller,
  placements: [Placement],
  order: [Size],
  contenders: [Contender],
  shortfalls: [Balance],
  own: Int,
  at: Int,
  seen: [Int],
) {
  spec slots = controller.attention.first_items(placements.size)

  require describes(controller, placements, order, contenders, shortfalls)
  require 0 <= own < placements.size, 0 <= at <= slots.size, every i in 0..at { seen.has(i) }

  claim earned_by(placements[own].item.group, placements[..at], controller.attention, seen)
    == ordering.given_to(contenders[order[own]].group, order[..at], contenders, slots)

  if at > 0 {
    given_carries_over(controller, placements, order, contenders, shortfalls, own, at - 1, seen)
  }
}

// The same amounts are owed to the items in reach, too.
proof fn reach_carries_over(
  controller: Controller,
  placements: [Placement],
  order: [Size],
  contenders: [Contender],
  shortfalls: [Balance],
  owed: [Int],
  first: Int,
  at: Int,
  end: Int,
) {
  require describes(controller, placements, order, contenders, shortfalls)
  require 0 <= first < placements.size,
    0 <= at <= end <= placements.size,
    owed.size == shortfalls.size
  require every j in at..placements.size {
    controller.still_owed(placements[j].item, placements[..at]) == owed[contenders[order[j]].group]
  }

  claim identical(
    controller.owed_in_reach(placements[first], placements[..at], placements[at..end]),
    ordering.owed_in_reach(order[first], order[at..end], contenders, owed, controller.margin),
  )

  if end > at {
    reach_carries_over(
      controller,
      placements,
      order,
      contenders,
      shortfalls,
      owed,
      first,
      at,
      end - 1,
    )
  }
}

// If the index at the top is the neediest, so is its item.
proof fn top_carries_over(
  controller: Controller,
  items: [Item],
  by_score: [Item],
  top: Int,
  contenders: [Contender],
  shortfalls: [Balance],
) {
  require is_permutation(by_score, items), 0 <= top < by_score.size
  require stands_for(controller, by_score, contenders, shortfalls),
    ordering.is_best_first(contenders)
  require ordering.is_neediest(top, contenders, shortfalls, controller.margin)

  claim controller.is_neediest(by_score[top], items)

  prove items.has(by_score[0])

  // Only a mark in its own group keeps an item from the top, if that group is behind.
  prove every at, item in by_score {
    if shortfalls[contenders[at].group] > 0
        and ordering.is_held_by_mark(at, 0, contenders, shortfalls) {
      is_under_mark(item, items)
    }
  }
}

// If attention never rises, or whatever was shown was seen, attention alone says which positions
// are better. In the second case each is worth its attention, and in the first no other order is
// tried. That's all that the order reads from the counts.
pub proof fn attention_alone_decides(controller: Controller, at: Int, later: Int) {
  spec attention = controller.attention
  spec counts = controller.counts

  require 0 <= at < later < attention.size
  require adjustments.never_rises(attention) or every own in counts { own.seen == own.shown }

  claim showings.is_better(attention[later], counts[later], attention[at], counts[at])
    == (attention[later] > attention[at])

  claim if every own in counts { own.seen == own.shown } {
    every position, earns in attention { showings.worth(earns, counts[position]) == earns }
  }
}

// A restart with the same settings gives the very same controller, so no later answer changes.
pub proof fn restart_changes_nothing(controller: Controller, settings: Settings) {
  require controller.has_settings(settings)

  claim if Controller.resume(
    settings,
    controller.accounts(),
    controller.counts(),
    controller.period(),
  ) returns resumed {
    identical(resumed, controller)
  }

  prove every other: Ledger {
    if identical(other.shares, controller.ledger.shares)
        and other.period == controller.period()
        and every group, account in controller.accounts() { other.accounts.get(group) == account } {
      identical(other, controller.ledger)
    }
  } by {
    ledger.same_accounts_same_ledger(other, controller.ledger)
  }
}
