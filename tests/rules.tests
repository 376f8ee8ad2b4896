// Checks one answer against the rules in NOTES.md, and a ranking against the slow model too.
import exposure { Account, Attention, Controller, Item, Ranking, Settings, Statement }
import ./model { Report, model_is_better, model_order, model_ranking, model_serves_better }

// Checks the ranking of these items, and of the same ones with only the first few marks, or none.
pub fn check_ranking(
  controller: Controller,
  settings: Settings,
  reports: [Report],
  accounts: Map<Text, Account>,
  items: [Item],
) {
  for marks in [0, 2, items.size] {
    var offered = copy items
    for edit item in offered[min(marks, items.size)..] { item.no_boost = false }

    ranking = controller.rank(offered)
    expect ranking.placements.map(placement => placement.item)
      == model_ranking(settings, reports, accounts, offered)

    check_passing(settings, reports, offered, ranking)
    check_marks(ranking)
    check_service(settings, reports, offered, ranking)
    check_adjustments(settings, offered, ranking)
  }
}

// The ranking has the items supplied, and each passes another only as rules 2 to 4 allow.
fn check_passing(settings: Settings, reports: [Report], items: [Item], ranking: Ranking) {
  shown = ranking.placements.map(placement => placement.item)
  expect shown.sorted_by(item => item.id) == items.sorted_by(item => item.id)

  slots = List.filled_by(min(shown.size, settings.attention.size), position => position)
  for position, upper in shown {
    for lower in shown[position + 1..] {
      if lower.score <= upper.score { continue }
      expect lower.group != upper.group
      expect lower.score - upper.score <= settings.margin
      if ranking.accounts[upper.group].shortfall() > 0 { continue }
      expect ranking.accounts[lower.group].shortfall() > 0
      expect slots[position..].any(later => model_is_better(settings, reports, later, position))
    }
  }
}

fn check_marks(ranking: Ranking) {
  for position, upper in ranking.placements {
    if not upper.item.no_boost { continue }
    expect upper.boost == 0 and position >= upper.plain_position
    expect ranking.placements[position..].all(lower => lower.plain_position >= upper.plain_position)
  }
}

// However a list with a mark was ordered, neither simpler order may serve better.
fn check_service(settings: Settings, reports: [Report], items: [Item], ranking: Ranking) {
  if not items.any(item => item.no_boost) { return }

  shown = ranking.placements.map(placement => placement.item)
  plain = items.sorted_by(item => -item.score)
  without_waiting = model_order(settings, reports, ranking.accounts, items, may_wait: false)
  expect not model_serves_better(settings, reports, ranking.accounts, plain, shown)
  expect not model_serves_better(settings, reports, ranking.accounts, without_waiting, shown)
}

fn check_adjustments(settings: Settings, items: [Item], ranking: Ranking) {
  plain = items.sorted_by(item => -item.score)
  var lost = 0.0, weight = 0.0
  for position, placement in ranking.placements {
    expect plain[placement.plain_position] == placement.item
    boosted = placement.item.score + placement.boost
    expect ranking.placements[position..].map(lower => lower.item.score).max() == boosted

    if settings.attention.get(position) is some(earns) {
      lost += F64(earns) * F64(plain[position].score - placement.item.score)
      weight += F64(earns)
    }
  }

  expected = if weight == 0.0 { 0.0 } else { lost / weight }
  expect (F64(ranking.relevance_lost) - expected).abs() <= 1e-9
  expect ranking.relevance_lost <= settings.margin
}

pub fn check_accounts(
  settings: Settings,
  ranking: Ranking,
  seen: [Int],
  after: Map<Text, Account>,
) {
  groups = ranking.placements.map(placement => placement.item.group)
  earning = seen.filter(position => position < settings.attention.size)
  total = earning.sum(position => settings.attention[position].units)
  whole = settings.shares.filter((group, _) => groups.has(group)).values().sum(share => share.units)

  for group, before in ranking.accounts {
    received = (after[group].received - before.received).units
    due = (after[group].due - before.due).units
    own = earning.filter(position => groups[position] == group)
    expect received == own.sum(position => settings.attention[position].units)

    if not groups.has(group) {
      expect due == 0
    } else if whole == 0 {
      expect due == received
    } else {
      expect (i128(due) * whole - i128(total) * settings.shares[group].units).abs() < whole
    }
  }

  expect after.values().sum(account => account.shortfall()) == 0
}

pub fn check_statement(statement: Statement, limit: Attention?) {
  lines = statement.groups.values()
  for line in lines {
    shortfall = line.brought_forward + line.due - line.received
    expect min(shortfall, 0) <= line.carried <= max(shortfall, 0)
    expect line.carried + line.written_off == shortfall
    if limit is some(most) { expect line.carried <= most }
  }

  expect lines.sum(line => line.carried) == 0 and lines.sum(line => line.written_off) == 0
}
