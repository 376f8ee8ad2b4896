// Runs generated histories through the controller, and checks each round against a slow model that
// follows README.md, and against the rules in NOTES.md.
import exposure {
  Account, Attention, Balance, Controller, Counts, Item, Margin, Ranking, Score, Settings, Share,
  Statement, StatementLine,
}
import json
import random
import ./helpers { accounts_of, equal_shares, restart }

// There are few values of each thing, so that ties and gaps of exactly the margin are common.
type Small = Int where 0 <= it <= 5
type Group = a | b | c

data Setup { shares: [Small; 3], attention: List<Small>, margin: Small }
data Offer { group: Group, score: Small, is_seen: Bool, no_boost: Bool }

fn Setup.settings(self) -> Settings {
  Settings {
    shares: Map.of(Group.all, group => (Text(group.name), Share(@shares[Int(group)]))),
    attention: @attention.map(earns => Attention(earns)),
    margin: Margin(@margin),
  }
}

// What a report said of a ranking with this many items.
data Report { size: Size, seen: List<Int> }

// Returns how many of the reports saw the position, and how many had it.
fn model_counts(reports: [Report], position: Int) -> (Int, Int) {
  had = reports.filter(report => position < report.size)
  (had.count(report => report.seen.has(position)), had.size)
}

// Whether an item at position `at` may wait for `later`.
fn model_is_better(settings: Settings, reports: [Report], later: Int, at: Int) -> Bool {
  (later_worth, later_over) = model_worth(settings, reports, later)
  (worth, over) = model_worth(settings, reports, at)
  settings.attention[later] > settings.attention[at] and later_worth * over > worth * later_over
}

// Returns a position's worth as a fraction.
fn model_worth(settings: Settings, reports: [Report], position: Int) -> (Int, Int) {
  earns = settings.attention[position].units
  (seen, shown) = model_counts(reports, position)
  if shown == 0 { (earns, 1) } else { (earns * seen, shown) }
}

fn items_for(offers: [Offer]) -> List<Item> {
  List.filled_by(offers.size, at => {
    Offer { group, score, no_boost, .. } = offers[at]
    Item { id: "{at}", group: group.name, score: Score(score - 2), no_boost }
  })
}

fn seen_in(offers: [Offer]) -> List<Int> {
  List.filled_by(offers.size, at => at).filter(at => offers[at].is_seen)
}

fn model_shortfall(account: Account) -> Balance {
  account.brought_forward + account.due - account.received
}

fn model_order(
  settings: Settings,
  reports: [Report],
  accounts: Map<Text, Account>,
  items: [Item],
  may_wait: Bool = true,
) -> List<Item> {
  var waiting = items.sorted_by(item => -item.score), shown = List<Item>()
  var owed = Map.of(accounts.entry_list(), entry => (entry.key, model_shortfall(entry.value)))
  slots = settings.attention.first_items(items.size)
  for position, earns in slots {
    in_reach = List.filled_by(waiting.size, at => at).filter(at => {
      waiting[0].score - waiting[at].score <= settings.margin
        and (at == 0 or not waiting[at].no_boost)
    })

    amounts = waiting.map(item => max(owed[item.group], 0))
    next = List.filled_by(slots.size, at => at)[position + 1..].first_items(in_reach.size - 1)
    better_slots =
      next.count(later => may_wait and model_is_better(settings, reports, later, position))
    free = in_reach
      .filter(at => in_reach.count(other => amounts[other] >= amounts[at]) > better_slots)
      .filter(at => {
        waiting[..at].all(passed => {
          not passed.no_boost
            or may_pass(settings, reports, accounts, position, slots.size, waiting[at], passed)
        })
      })

    var pick = free.first() else 0
    for at in free {
      if earns > 0 and amounts[at] > amounts[pick] { pick = at }
    }

    owed[waiting[pick].group] -= earns
    shown.push(waiting.remove(pick))
  }

  shown + waiting
}

// Whether rules 2 and 4 in NOTES.md let `upper` take this position from `lower`, in a list with
// this many slots.
fn may_pass(
  settings: Settings,
  reports: [Report],
  accounts: Map<Text, Account>,
  position: Int,
  slots: Int,
  upper: Item,
  lower: Item,
) -> Bool {
  if upper.group == lower.group { return false }
  if model_shortfall(accounts[upper.group]) > 0 { return true }
  model_shortfall(accounts[lower.group]) > 0
    and List
      .filled_by(slots - position, ahead => position + ahead)
      .any(later => model_is_better(settings, reports, later, position))
}

// Returns what a group's positions earn together, and what they're worth, in whole millionths.
fn model_takings(settings: Settings, reports: [Report], order: [Item], group: Text) -> (Int, Int) {
  var earned = 0, worth = 0
  for position, earns in settings.attention.first_items(order.size) {
    if order[position].group != group { continue }
    (exact, over) = model_worth(settings, reports, position)
    earned += earns.units
    worth += exact / over
  }

  (earned, worth)
}

fn model_serves_better(
  settings: Settings,
  reports: [Report],
  accounts: Map<Text, Account>,
  order: [Item],
  other: [Item],
) -> Bool {
  gains = accounts.keys().filter(group => model_shortfall(accounts[group]) > 0).map(group => {
    (earned, worth) = model_takings(settings, reports, order, group)
    (other_earned, other_worth) = model_takings(settings, reports, other, group)
    (earned - other_earned, worth - other_worth)
  })

  gains.any(((earned, worth)) => earned > 0 and worth > 0)
    and gains.all(((earned, worth)) => earned >= 0 and worth >= 0)
}

fn model_ranking(
  settings: Settings,
  reports: [Report],
  accounts: Map<Text, Account>,
  items: [Item],
) -> List<Item> {
  var in_hand = model_order(settings, reports, accounts, items)
  if not items.any(item => item.no_boost) { return in_hand }

  plain = items.sorted_by(item => -item.score)
  for other in [plain, model_order(settings, reports, accounts, items, may_wait: false)] {
    if model_serves_better(settings, reports, accounts, other, in_hand) { in_hand = other }
  }

  in_hand
}

// However a list with a mark was ordered, neither simpler order may serve better.
fn check_service(settings: Settings, reports: [Report], items: [Item], ranking: Ranking) {
  if not items.any(item => item.no_boost) { return }

  shown = ranking.placements.map(placement => placement.item)
  plain = items.sorted_by(item => -item.score)
  without_waiting = model_order(settings, reports, ranking.accounts, items, may_wait: false)
  expect not model_serves_better(settings, reports, ranking.accounts, plain, shown)
  expect not model_serves_better(settings, reports, ranking.accounts, without_waiting, shown)
}

fn check_rules(settings: Settings, reports: [Report], items: [Item], ranking: Ranking) {
  shown = ranking.placements.map(placement => placement.item)
  expect shown.sorted_by(item => item.id) == items.sorted_by(item => item.id)

  slots = List.filled_by(min(shown.size, settings.attention.size), position => position)
  for position, upper in shown {
    for lower in shown[position + 1..] {
      if lower.score <= upper.score { continue }
      expect lower.group != upper.group
      expect lower.score - upper.score <= settings.margin
      if ranking.accounts[upper.group].shortfall() > 0 { continue }
      expect ranking.accounts[lower.group].shortfall() > 0
      expect slots[position..].any(later => model_is_better(settings, reports, later, position))
    }
  }
}

fn check_marks(ranking: Ranking) {
  for position, upper in ranking.placements {
    if not upper.item.no_boost { continue }
    expect upper.boost == 0 and position >= upper.plain_position
    expect ranking.placements[position..].all(lower => lower.plain_position >= upper.plain_position)
  }
}

fn check_adjustments(settings: Settings, items: [Item], ranking: Ranking) {
  plain = items.sorted_by(item => -item.score)
  var lost = 0.0, weight = 0.0
  for position, placement in ranking.placements {
    expect plain[placement.plain_position] == placement.item
    boosted = placement.item.score + placement.boost
    expect ranking.placements[position..].map(lower => lower.item.score).max() == boosted

    if settings.attention.get(position) is some(earns) {
      lost += F64(earns) * F64(plain[position].score - placement.item.score)
      weight += F64(earns)
    }
  }

  expected = if weight == 0.0 { 0.0 } else { lost / weight }
  expect (F64(ranking.relevance_lost) - expected).abs() <= 1e-9
  expect ranking.relevance_lost <= settings.margin
}

fn check_accounts(settings: Settings, ranking: Ranking, seen: [Int], after: Map<Text, Account>) {
  groups = ranking.placements.map(placement => placement.item.group)
  earning = seen.filter(position => position < settings.attention.size)
  total = earning.sum(position => settings.attention[position].units)
  whole = settings.shares.filter((group, _) => groups.has(group)).values().sum(share => share.units)

  for group, before in ranking.accounts {
    received = (after[group].received - before.received).units
    due = (after[group].due - before.due).units
    own = earning.filter(position => groups[position] == group)
    expect received == own.sum(position => settings.attention[position].units)

    if not groups.has(group) {
      expect due == 0
    } else if whole == 0 {
      expect due == received
    } else {
      expect (i128(due) * whole - i128(total) * settings.shares[group].units).abs() < whole
    }
  }

  expect after.values().sum(account => account.shortfall()) == 0
}

// Checks the ranking of these items, and of the same ones with only the first few marks, or none.
fn check_ranking(
  controller: Controller,
  settings: Settings,
  reports: [Report],
  accounts: Map<Text, Account>,
  items: [Item],
) {
  for marks in [0, 2, items.size] {
    var offered = copy items
    for edit item in offered[min(marks, items.size)..] { item.no_boost = false }

    ranking = controller.rank(offered)
    expect ranking.placements.map(placement => placement.item)
      == model_ranking(settings, reports, accounts, offered)

    check_rules(settings, reports, offered, ranking)
    check_marks(ranking)
    check_service(settings, reports, offered, ranking)
    check_adjustments(settings, offered, ranking)
  }
}

test "every round follows the model and keeps the rules" (setup: Setup, rounds: List<List<Offer>>) {
  check_rounds(setup, rounds)
}

// In short, full lists, items often wait, and worths often tie.
test "so does every round of a short list" (
  shares: [Small; 3],
  attention: [Small; 4],
  margin: Small,
  rounds: [[Offer; 4]; 8],
) {
  check_rounds(Setup { shares, attention, margin }, rounds.map(offers => copy offers[..]))
}

// With every item in the margin, it's mostly the marks that hold items back.
test "so does every round of close rivals" (
  shares: [Small; 3],
  attention: [Small; 6],
  rounds: [[Offer; 6]; 8],
) {
  check_rounds(Setup { shares, attention, margin: 5 }, rounds.map(offers => copy offers[..]))
}

// A mark seldom does harm, so this tries many lists, with the mark on each item in turn. Amounts
// are a few millionths, so that it matters how worths are rounded.
test "no simpler order serves better, wherever the mark is" (seed: Int) {
  var rng = random.new(seed)
  for _ in 0..20 {
    size = 3 + rng.below(4)
    attention = List.filled_by(size - rng.below(2), _ => Attention.units(rng.below(6)))
    settings = Settings { ..equal_shares(3, attention), margin: Margin(1 + rng.below(3)) }
    reports = List.filled_by(rng.below(4), _ => {
      Report { size, seen: List.filled_by(size, at => at).filter(_ => rng.below(4) > 0) }
    })

    counts = List.filled_by(size, position => {
      (seen, shown) = model_counts(reports, position)
      Counts.of(seen, shown) else panic("a position is only seen when it's shown")
    })

    b = Balance.units(rng.below(12))
    c = Balance.units(rng.below(12) - 6)
    accounts = accounts_of([(-b - c, 0, 0), (b, 0, 0), (c, 0, 0)])
    controller = Controller.resume(settings, accounts, counts)
    unmarked = List.filled_by(size, at => {
      Item { id: "{at}", group: Group.all[rng.below(3)].name, score: Score(rng.below(4)) }
    })

    for marked in 0..size {
      var items = copy unmarked
      items[marked].no_boost = true
      check_ranking(controller, settings, reports, accounts, items)
    }
  }
}

fn check_rounds(setup: Setup, rounds: [List<Offer>]) {
  settings = setup.settings()
  var controller = Controller(settings), reports = List<Report>()
  for offers in rounds {
    items = items_for(offers)
    ranking = controller.rank(items)
    expect ranking.accounts == controller.accounts()
    check_ranking(controller, settings, reports, ranking.accounts, items)

    controller.record(ranking, seen_in(offers))
    reports.push(Report { size: items.size, seen: seen_in(offers) })
    check_accounts(settings, ranking, seen_in(offers), controller.accounts())
  }
}

test "numbers of any size are ranked, or refused with nothing changed" (
  shares: [Share; 3],
  attention: List<Attention>,
  margin: Margin,
  offers: List<(Group, Score)>,
) {
  named = Map.of(Group.all, group => (Text(group.name), shares[Int(group)]))
  settings = Settings { shares: named, attention, margin }
  var controller = Controller(settings) catch :too_much_attention {
    expect attention.sum(earns => i128(earns.units)) > Int.max_value()
    return
  }

  items = offers.map(((group, score)) => Item { id: "", group: group.name, score })
  round = attention.first_items(items.size).sum(earns => i128(earns.units))
  for rounds in 1..=4 {
    ranking = controller.rank(items)
    expect ranking.placements.size == items.size and ranking.relevance_lost <= margin
    controller.record(ranking, List.filled_by(items.size, at => at)) catch :too_much_attention {
      expect round * rounds > Int.max_value() and controller.accounts() == ranking.accounts
    }
  }
}

fn model_lot(period: Int, accounts: Map<Text, Account>) -> i128 {
  seed = accounts.values().sum(account => account.received.units)

  // Period 1 has to round as the package did before it had periods.
  var rng = if period == 1 { random.new(seed) } else { random.stream(seed, period - 1) }
  i128(rng.next() / 2) * (1 << 64) + rng.next()
}

// The exact parts are laid end to end, from a start that's drawn by lot. Each gets the millionths
// that end in it.
fn model_part(total: Int, weights: [Int], at: Int, lot: i128) -> Attention {
  if total == 0 { return 0 }
  whole = weights.sum()
  from = lot % whole + i128(total) * weights[..at].sum()
  to = from + i128(total) * weights[at]
  Attention.units(Int(to / whole - from / whole))
}

// Enters one showing as NOTES.md says. The dues are rounded in the order that the groups were
// ranked.
fn model_record(
  settings: Settings,
  period: Int,
  ranking: Ranking,
  seen: [Int],
  edit accounts: Map<Text, Account>,
) {
  var groups = List<Text>(), total = 0
  for placement in ranking.placements { groups.push_unique(placement.item.group) }
  groups.retain(group => settings.shares.has(group))

  lot = model_lot(period, accounts)
  weights = groups.map(group => settings.shares[group].units)
  for position, earns in settings.attention.first_items(ranking.placements.size) {
    if not seen.has(position) { continue }
    edit account = accounts.get(ranking.placements[position].item.group) else continue
    account.received += earns
    if weights.sum() == 0 { account.due += earns } else { total += earns.units }
  }

  for at, group in groups { accounts[group].due += model_part(total, weights, at, lot) }
}

fn model_statement(
  period: Int,
  accounts: Map<Text, Account>,
  limit: Attention?,
  retire: [Text],
) -> Statement {
  var claims = List.filled(accounts.size, 0), leads = List.filled(accounts.size, 0)
  for at, group in accounts.keys() {
    if retire.has(group) { continue }
    shortfall = model_shortfall(accounts[group])
    if shortfall < 0 {
      leads[at] = -shortfall.units
    } else if limit is some(most) and most < shortfall {
      claims[at] = most.units
    } else {
      claims[at] = shortfall.units
    }
  }

  total = min(claims.sum(), leads.sum())
  lot = model_lot(period, accounts)
  var groups = Map<Text, StatementLine>()
  for at, group in accounts.keys() {
    Account { brought_forward, due, received } = accounts[group]
    carried = model_part(total, claims, at, lot) - model_part(total, leads, at, lot)
    written_off = model_shortfall(accounts[group]) - carried
    groups[group] = StatementLine { brought_forward, due, received, carried, written_off }
  }

  Statement { period, groups }
}

fn check_statement(statement: Statement, limit: Attention?) {
  lines = statement.groups.values()
  for line in lines {
    shortfall = line.brought_forward + line.due - line.received
    expect min(shortfall, 0) <= line.carried <= max(shortfall, 0)
    expect line.carried + line.written_off == shortfall
    if limit is some(most) { expect line.carried <= most }
  }

  expect lines.sum(line => line.carried) == 0 and lines.sum(line => line.written_off) == 0
}

// Each debt is attention that one of six groups received and another was due.
test "a close of accounts of any size follows the model" (
  debts: List<(Small, Small, Attention)>,
  limit: Attention?,
  leaving: List<Small>,
) {
  groups = List.filled_by(6, at => "{at}")
  var accounts = Map.of(groups, group => (group, Account { due: 0, received: 0 }))
  var room = Attention.units(Int.max_value())
  for (debtor, creditor, drawn) in debts {
    amount = min(drawn, room)
    accounts[groups[debtor]].received += amount
    accounts[groups[creditor]].due += amount
    room -= amount
  }

  shares = Map.of(groups, group => (group, Share(1)))
  var controller = Controller.resume(Settings { shares, attention: [], margin: 0 }, accounts)
  retire = leaving.map(at => groups[at])
  statement = controller.close(limit, retire)
  expect statement == model_statement(1, accounts, limit, retire)
  check_statement(statement, limit)
  expect restart(controller).accounts() == controller.accounts()
}

// A report is about any ranking so far, counted back from the latest.
type Step =
  | rank(List<Offer>)
  | report(Small, List<Small>)
  | resume(Setup)
  | lose_counts
  | close(Small?, Group?)
  | restart

test "late reports, repeated viewers, closes and new settings follow the model" (
  setup: Setup,
  first: List<Offer>,
  steps: List<Step>,
) {
  var settings = setup.settings(), controller = Controller(settings)
  var model = Map.of(Group.all, group => (Text(group.name), Account { due: 0, received: 0 }))
  var rankings: List<Ranking> = [controller.rank(items_for(first))]
  var reports = List<Report>(), period = 1
  for step in steps {
    match step {
      :rank(offers) => {
        offered = items_for(offers)
        items = offered.filter(item => model.has(item.group))
        if items.size < offered.size { expect controller.rank(offered) fails :unknown_group(_) }

        check_ranking(controller, settings, reports, model, items)
        rankings.insert(0, controller.rank(items))
      }
      :report(age, positions) => {
        ranking = rankings[age % rankings.size]
        size = ranking.placements.size
        seen = positions.map(position => Int(position))
        if seen.first_where(position => position >= size) is some(position) {
          expect controller.record(ranking, seen) fails :no_such_position(position)
          expect controller.accounts() == model
        }

        valid = seen.filter(position => position < size)
        controller.record(ranking, valid)
        model_record(settings, period, ranking, valid, edit model)
        reports.push(Report { size: min(size, settings.attention.size), seen: valid })
      }
      :resume(next) => {
        settings = next.settings()
        controller = Controller.resume(settings, controller.accounts(), controller.counts(), period)
        model = Map.of(
          settings.shares.keys(),
          group => (group, model.get(group) else Account { due: 0, received: 0 }),
        )
        for edit report in reports { report.size = min(report.size, settings.attention.size) }
      }
      :lose_counts => {
        controller = Controller.resume(settings, controller.accounts(), period: period)
        reports.clear()
      }
      :close(thirds, leaving) => {
        limit = thirds.map(count => Attention.units(count * 333_333))
        retire: List<Text> = if leaving is some(group) { [group.name] } else { [] }
        if retire.any(group => not model.has(group)) {
          expect controller.close(limit, retire) fails :unknown_group(_)
          expect controller.accounts() == model and controller.period() == period
          continue
        }

        statement = controller.close(limit, retire)
        expect statement == model_statement(period, model, limit, retire)
        check_statement(statement, limit)

        settings.shares.retain((group, _) => not retire.has(group))
        model = Map.of(settings.shares.keys(), group => {
          (group, Account { brought_forward: statement.groups[group].carried, due: 0, received: 0 })
        })

        period += 1
      }
      :restart => controller = restart(controller)
    }

    expect controller.settings() == settings and controller.period() == period
    expect controller.accounts() == model
    expect controller.counts().map(counts => (counts.seen, counts.shown))
      == List.filled_by(settings.attention.size, position => model_counts(reports, position))
  }
}

test "a restart from JSON before any round changes no later answer" (
  setup: Setup,
  rounds: List<(Bool, List<Offer>)>,
) {
  settings = setup.settings()
  var running = Controller(settings), restarted = Controller(settings)
  for (restarts, offers) in rounds {
    if restarts {
      accounts = json.decode<Map<Text, Account>>(json.encode(restarted.accounts()))
      counts = json.decode<List<Counts>>(json.encode(restarted.counts()))
      restarted = Controller.resume(settings, accounts, counts)
    }

    ranking = running.rank(items_for(offers))
    expect restarted.rank(items_for(offers)) == ranking
    running.record(ranking, seen_in(offers))
    restarted.record(ranking, seen_in(offers))
    expect restarted.accounts() == running.accounts() and restarted.counts() == running.counts()
  }
}
