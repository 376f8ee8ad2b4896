// Lemmas that carry what core/ordering.stet claims of indexes over to the placements, and the
// rules that span more than one call.
part of exposure

// Whether `order`, `contenders` and `shortfalls` describe these placements.
spec fn describes(
  controller: Controller,
  placements: [Placement],
  order: [Size],
  contenders: [Contender],
  shortfalls: [Balance],
) -> Bool {
  order.size == placements.size
    and contenders.size == placements.size
    and (every contender in contenders { contender.group < shortfalls.size })
    and every at, placement in placements {
      order[at] < contenders.size
        and placement.plain_position == order[at]
        and placement.item.score == contenders[order[at]].score
        and placement.item.no_boost == contenders[order[at]].no_boost
        and controller.accounts().position(placement.item.group) == contenders[order[at]].group
        and controller.shortfall_of(placement.item) == shortfalls[contenders[order[at]].group].units
    }
}

// If the indexes are in the right order, so are the placements.
proof fn rule_carries_over(
  controller: Controller,
  placements: [Placement],
  order: [Size],
  contenders: [Contender],
  shortfalls: [Balance],
) {
  spec slots = controller.attention.first_items(placements.size)

  require describes(controller, placements, order, contenders, shortfalls)
  require every index in 0..order.size { order.has(index) }
  require every at in 0..slots.size {
    ordering.is_rightly_filled(
      at, order, contenders, shortfalls, slots, controller.counts, controller.margin,
    )
  }

  require every j in slots.size..order.size {
    every i in slots.size..j { order[i] < order[j] }
  }

  claim every at in 0..placements.size { controller.is_rightly_filled(at, placements) }

  prove every at in 0..slots.size { controller.is_rightly_filled(at, placements) } by {
    slot_carries_over(controller, placements, order, contenders, shortfalls, at)
  }
}

// The same, for one position that has attention.
proof fn slot_carries_over(
  controller: Controller,
  placements: [Placement],
  order: [Size],
  contenders: [Contender],
  shortfalls: [Balance],
  at: Int,
) {
  spec slots = controller.attention.first_items(placements.size)

  require describes(controller, placements, order, contenders, shortfalls), 0 <= at < slots.size
  require every index in 0..order.size { order.has(index) }
  require ordering.is_rightly_filled(
    at, order, contenders, shortfalls, slots, controller.counts, controller.margin,
  )

  claim controller.is_rightly_filled(at, placements)

  owed = ordering.owed_after(order[..at], contenders, shortfalls, slots)
  margin = controller.margin
  prove every j in at..placements.size {
    controller.still_owed(placements[j].item, placements[..at]) == owed[contenders[order[j]].group]
  } by {
    given_carries_over(
      controller,
      placements,
      order,
      contenders,
      shortfalls,
      j,
      at,
      range_list(0, at),
    )
  }

  prove every f in at..placements.size {
    identical(
      controller.owed_in_reach(placements[f], placements[..at], placements[at..]),
      ordering.owed_in_reach(order[f], order[at..], contenders, owed, margin),
    )
  } by {
    reach_carries_over(
      controller, placements, order, contenders, shortfalls, owed, f, at, placements.size,
    )
  }

  prove every f in at..placements.size {
    every j in at..placements.size {
      if order[f] <= order[j] {
        ordering.is_held(order[j], order[f], contenders, shortfalls)
          == (controller.is_held(placements[j], placements[f], placements)
            or (order[j] != order[f] and placements[j].item.no_boost))
      }
    }
  }

  prove ordering.is_choice(
    order[at],
    order[at..],
    contenders,
    shortfalls,
    owed,
    slots[at..],
    controller.counts[at..],
    margin,
  )
}

// A group is given the same attention above `at`, whether it's known by its name or by its index.
proof fn given_carries_over(
  controller: Controller,
  placements: [Placement],
  order: [Size],
  contenders: [Contender],
  shortfalls: [Balance],
  own: Int,
  at: Int,
  seen: [Int],
) {
  spec slots = controller.attention.first_items(placements.size)

  require describes(controller, placements, order, contenders, shortfalls)
  require 0 <= own < placements.size, 0 <= at <= slots.size, every i in 0..at { seen.has(i) }

  claim earned_by(placements[own].item.group, placements[..at], controller.attention, seen)
    == ordering.given_to(contenders[order[own]].group, order[..at], contenders, slots)

  if at > 0 {
    given_carries_over(controller, placements, order, contenders, shortfalls, own, at - 1, seen)
  }
}

// The same amounts are owed to the items in reach, too.
proof fn reach_carries_over(
  controller: Controller,
  placements: [Placement],
  order: [Size],
  contenders: [Contender],
  shortfalls: [Balance],
  owed: [Int],
  first: Int,
  at: Int,
  end: Int,
) {
  require describes(controller, placements, order, contenders, shortfalls)
  require 0 <= first < placements.size,
    0 <= at <= end <= placements.size,
    owed.size == shortfalls.size
  require every j in at..placements.size {
    controller.still_owed(placements[j].item, placements[..at]) == owed[contenders[order[j]].group]
  }

  claim identical(
    controller.owed_in_reach(placements[first], placements[..at], placements[at..end]),
    ordering.owed_in_reach(order[first], order[at..end], contenders, owed, controller.margin),
  )

  if end > at {
    reach_carries_over(
      controller,
      placements,
      order,
      contenders,
      shortfalls,
      owed,
      first,
      at,
      end - 1,
    )
  }
}

// Only a mark in its own group keeps an item from the top, if that group is behind.
proof fn held_by_own_group(
  controller: Controller,
  items: [Item],
  by_score: [Item],
  contenders: [Contender],
  shortfalls: [Balance],
) {
  require is_permutation(by_score, items), contenders.size == by_score.size
  require ordering.is_best_first(contenders)
  require every at, item in by_score {
    contenders[at].score == item.score
      and contenders[at].no_boost == item.no_boost
      and contenders[at].group < shortfalls.size
      and controller.accounts().position(item.group) == contenders[at].group
  }

  claim every at, item in by_score {
    if shortfalls[contenders[at].group] > 0 and ordering.is_held(at, 0, contenders, shortfalls) {
      is_under_mark(item, items)
    }
  }
}

// If attention never rises, or whatever was shown was seen, attention alone says which positions
// are better. That's all that the order reads from the counts.
pub proof fn attention_alone_decides(controller: Controller, at: Int, later: Int) {
  spec attention = controller.attention
  spec counts = controller.counts

  require 0 <= at < later < attention.size
  require adjustments.never_rises(attention) or every own in counts { own.seen == own.shown }

  claim showings.is_better(attention[later], counts[later], attention[at], counts[at])
    == (attention[later] > attention[at])
}

// A restart with the same settings gives the very same controller, so no later answer changes.
pub proof fn restart_changes_nothing(controller: Controller, settings: Settings) {
  require controller.has_settings(settings)

  claim if Controller.resume(
    settings,
    controller.accounts(),
    controller.counts(),
    controller.period(),
  ) returns resumed {
    identical(resumed, controller)
  }

  prove every other: Ledger {
    if identical(other.shares, controller.ledger.shares)
        and other.period == controller.period()
        and every group, account in controller.accounts() { other.accounts.get(group) == account } {
      identical(other, controller.ledger)
    }
  } by {
    ledger.same_accounts_same_ledger(other, controller.ledger)
  }
}
