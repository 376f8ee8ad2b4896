// A slow model of the controller, written from README.md. It shares no logic with the package, so
// that one slip can't change both.
import exposure { Account, Attention, Balance, Item, Ranking, Settings, Statement, StatementLine }
import random

// What a report said of a ranking with this many items.
pub data Report { size: Size, seen: List<Int> }

// Returns how many of the reports saw the position, and how many had it.
pub fn model_counts(reports: [Report], position: Int) -> (Int, Int) {
  had = reports.filter(report => position < report.size)
  (had.count(report => report.seen.has(position)), had.size)
}

// Whether an item at position `at` may wait for `later`.
pub fn model_is_better(settings: Settings, reports: [Report], later: Int, at: Int) -> Bool {
  (later_worth, later_over) = model_worth(settings, reports, later)
  (worth, over) = model_worth(settings, reports, at)
  settings.attention[later] > settings.attention[at] and later_worth * over > worth * later_over
}

// Returns a position's worth as a fraction.
fn model_worth(settings: Settings, reports: [Report], position: Int) -> (Int, Int) {
  earns = settings.attention[position].units
  (seen, shown) = model_counts(reports, position)
  if shown == 0 { (earns, 1) } else { (earns * seen, shown) }
}

fn model_shortfall(account: Account) -> Balance {
  account.brought_forward + account.due - account.received
}

pub fn model_order(
  settings: Settings,
  reports: [Report],
  accounts: Map<Text, Account>,
  items: [Item],
  may_wait: Bool = true,
) -> List<Item> {
  var waiting = items.sorted_by(item => -item.score), shown = List<Item>()
  var owed = Map.of(accounts.entry_list(), entry => (entry.key, model_shortfall(entry.value)))
  slots = settings.attention.first_items(items.size)
  for position, earns in slots {
    in_reach = List.filled_by(waiting.size, at => at).filter(at => {
      waiting[0].score - waiting[at].score <= settings.margin
        and (at == 0 or not waiting[at].no_boost)
    })

    amounts = waiting.map(item => max(owed[item.group], 0))
    next = List.filled_by(slots.size, at => at)[position + 1..].first_items(in_reach.size - 1)
    better_slots =
      next.count(later => may_wait and model_is_better(settings, reports, later, position))
    free = in_reach
      .filter(at => in_reach.count(other => amounts[other] >= amounts[at]) > better_slots)
      .filter(at => {
        waiting[..at].all(passed => {
          not passed.no_boost
            or may_pass(settings, reports, accounts, position, slots.size, waiting[at], passed)
        })
      })

    var pick = free.first() else 0
    for at in free {
      if earns > 0 and amounts[at] > amounts[pick] { pick = at }
    }

    owed[waiting[pick].group] -= earns
    shown.push(waiting.remove(pick))
  }

  shown + waiting
}

// Whether rules 2 and 4 in NOTES.md let `upper` take this position from `lower`, in a list with
// this many slots.
fn may_pass(
  settings: Settings,
  reports: [Report],
  accounts: Map<Text, Account>,
  position: Int,
  slots: Int,
  upper: Item,
  lower: Item,
) -> Bool {
  if upper.group == lower.group { return false }
  if model_shortfall(accounts[upper.group]) > 0 { return true }
  model_shortfall(accounts[lower.group]) > 0
    and List
      .filled_by(slots - position, ahead => position + ahead)
      .any(later => model_is_better(settings, reports, later, position))
}

// Returns what a group's positions earn together, and what they're worth, in whole millionths.
fn model_takings(settings: Settings, reports: [Report], order: [Item], group: Text) -> (Int, Int) {
  var earned = 0, worth = 0
  for position, earns in settings.attention.first_items(order.size) {
    if order[position].group != group { continue }
    (exact, over) = model_worth(settings, reports, position)
    earned += earns.units
    worth += exact / over
  }

  (earned, worth)
}

pub fn model_serves_better(
  settings: Settings,
  reports: [Report],
  accounts: Map<Text, Account>,
  order: [Item],
  other: [Item],
) -> Bool {
  gains = accounts.keys().filter(group => model_shortfall(accounts[group]) > 0).map(group => {
    (earned, worth) = model_takings(settings, reports, order, group)
    (other_earned, other_worth) = model_takings(settings, reports, other, group)
    (earned - other_earned, worth - other_worth)
  })

  gains.any(((earned, worth)) => earned > 0 and worth > 0)
    and gains.all(((earned, worth)) => earned >= 0 and worth >= 0)
}

pub fn model_ranking(
  settings: Settings,
  reports: [Report],
  accounts: Map<Text, Account>,
  items: [Item],
) -> List<Item> {
  var in_hand = model_order(settings, reports, accounts, items)
  if not items.any(item => item.no_boost) { return in_hand }

  plain = items.sorted_by(item => -item.score)
  for other in [plain, model_order(settings, reports, accounts, items, may_wait: false)] {
    if model_serves_better(settings, reports, accounts, other, in_hand) { in_hand = other }
  }

  in_hand
}

fn model_lot(period: Int, accounts: Map<Text, Account>) -> i128 {
  seed = accounts.values().sum(account => account.received.units)

  // Period 1 has to round as the package did before it had periods.
  var rng = if period == 1 { random.new(seed) } else { random.stream(seed, period - 1) }
  i128(rng.next() / 2) * (1 << 64) + rng.next()
}

// The exact parts are laid end to end, from a start that's drawn by lot. Each gets the millionths
// that end in it.
fn model_part(total: Int, weights: [Int], at: Int, lot: i128) -> Attention {
  if total == 0 { return 0 }
  whole = weights.sum()
  from = lot % whole + i128(total) * weights[..at].sum()
  to = from + i128(total) * weights[at]
  Attention.units(Int(to / whole - from / whole))
}

// Enters one showing as README.md says. The dues are rounded in the order that the groups were
// ranked.
pub fn model_record(
  settings: Settings,
  period: Int,
  ranking: Ranking,
  seen: [Int],
  edit accounts: Map<Text, Account>,
) {
  var groups = List<Text>(), total = 0
  for placement in ranking.placements { groups.push_unique(placement.item.group) }
  groups.retain(group => settings.shares.has(group))

  lot = model_lot(period, accounts)
  weights = groups.map(group => settings.shares[group].units)
  for position, earns in settings.attention.first_items(ranking.placements.size) {
    if not seen.has(position) { continue }
    edit account = accounts.get(ranking.placements[position].item.group) else continue
    account.received += earns
    if weights.sum() == 0 { account.due += earns } else { total += earns.units }
  }

  for at, group in groups { accounts[group].due += model_part(total, weights, at, lot) }
}

pub fn model_statement(
  period: Int,
  accounts: Map<Text, Account>,
  limit: Attention?,
  retire: [Text],
) -> Statement {
  var claims = List.filled(accounts.size, 0), leads = List.filled(accounts.size, 0)
  for at, group in accounts.keys() {
    if retire.has(group) { continue }
    shortfall = model_shortfall(accounts[group])
    if shortfall < 0 {
      leads[at] = -shortfall.units
    } else if limit is some(most) and most < shortfall {
      claims[at] = most.units
    } else {
      claims[at] = shortfall.units
    }
  }

  total = min(claims.sum(), leads.sum())
  lot = model_lot(period, accounts)
  var groups = Map<Text, StatementLine>()
  for at, group in accounts.keys() {
    Account { brought_forward, due, received } = accounts[group]
    carried = model_part(total, claims, at, lot) - model_part(total, leads, at, lot)
    written_off = model_shortfall(accounts[group]) - carried
    groups[group] = StatementLine { brought_forward, due, received, carried, written_off }
  }

  Statement { period, groups }
}
