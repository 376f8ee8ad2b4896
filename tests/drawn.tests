// Runs generated histories through the controller, and checks each step against the slow model and
// the rules.
import exposure {
  Account, Attention, Balance, Controller, Counts, Item, Margin, Ranking, Score, Settings, Share,
}
import json
import random
import ./helpers { accounts_of, equal_shares, restart }
import ./model { Report, model_counts, model_record, model_statement }
import ./rules { check_accounts, check_ranking, check_statement }

// There are few values of each thing, so that ties and gaps of exactly the margin are common.
type Small = Int where 0 <= it <= 5
type Group = a | b | c

data Setup { shares: [Small; 3], attention: List<Small>, margin: Small }
data Offer { group: Group, score: Small, is_seen: Bool, no_boost: Bool }

fn Setup.settings(self) -> Settings {
  Settings {
    shares: Map.of(Group.all, group => (Text(group.name), Share(@shares[Int(group)]))),
    attention: @attention.map(earns => Attention(earns)),
    margin: Margin(@margin),
  }
}

fn items_for(offers: [Offer]) -> List<Item> {
  List.filled_by(offers.size, at => {
    Offer { group, score, no_boost, .. } = offers[at]
    Item { id: "{at}", group: group.name, score: Score(score - 2), no_boost }
  })
}

fn seen_in(offers: [Offer]) -> List<Int> {
  List.filled_by(offers.size, at => at).filter(at => offers[at].is_seen)
}

test "every round follows the model and keeps the rules" (setup: Setup, rounds: List<List<Offer>>) {
  check_rounds(setup, rounds)
}

// In short, full lists, items often wait, and worths often tie.
test "so does every round of a short list" (
  shares: [Small; 3],
  attention: [Small; 4],
  margin: Small,
  rounds: [[Offer; 4]; 8],
) {
  check_rounds(Setup { shares, attention, margin }, rounds.map(offers => copy offers[..]))
}

// With every item in the margin, it's mostly the marks that hold items back.
test "so does every round of close rivals" (
  shares: [Small; 3],
  attention: [Small; 6],
  rounds: [[Offer; 6]; 8],
) {
  check_rounds(Setup { shares, attention, margin: 5 }, rounds.map(offers => copy offers[..]))
}

// A mark seldom does harm, so this tries many lists, with the mark on each item in turn. Amounts
// are a few millionths, so that it matters how worths are rounded.
test "no simpler order serves better, wherever the mark is" (seed: Int) {
  var rng = random.new(seed)
  for _ in 0..20 {
    size = 3 + rng.below(4)
    attention = List.filled_by(size - rng.below(2), _ => Attention.units(rng.below(6)))
    settings = Settings { ..equal_shares(3, attention), margin: Margin(1 + rng.below(3)) }
    reports = List.filled_by(rng.below(4), _ => {
      Report { size, seen: List.filled_by(size, at => at).filter(_ => rng.below(4) > 0) }
    })

    counts = List.filled_by(size, position => {
      (seen, shown) = model_counts(reports, position)
      Counts.of(seen, shown) else panic("a position is only seen when it's shown")
    })

    b = Balance.units(rng.below(12))
    c = Balance.units(rng.below(12) - 6)
    accounts = accounts_of([(-b - c, 0, 0), (b, 0, 0), (c, 0, 0)])
    controller = Controller.resume(settings, accounts, counts)
    unmarked = List.filled_by(size, at => {
      Item { id: "{at}", group: Group.all[rng.below(3)].name, score: Score(rng.below(4)) }
    })

    for marked in 0..size {
      var items = copy unmarked
      items[marked].no_boost = true
      check_ranking(controller, settings, reports, accounts, items)
    }
  }
}

fn check_rounds(setup: Setup, rounds: [List<Offer>]) {
  settings = setup.settings()
  var controller = Controller(settings), reports = List<Report>()
  for offers in rounds {
    items = items_for(offers)
    ranking = controller.rank(items)
    expect ranking.accounts == controller.accounts()
    check_ranking(controller, settings, reports, ranking.accounts, items)

    controller.record(ranking, seen_in(offers))
    reports.push(Report { size: items.size, seen: seen_in(offers) })
    check_accounts(settings, ranking, seen_in(offers), controller.accounts())
  }
}

test "numbers of any size are ranked, or refused with nothing changed" (
  shares: [Share; 3],
  attention: List<Attention>,
  margin: Margin,
  offers: List<(Group, Score)>,
) {
  named = Map.of(Group.all, group => (Text(group.name), shares[Int(group)]))
  settings = Settings { shares: named, attention, margin }
  var controller = Controller(settings) catch :too_much_attention {
    expect attention.sum(earns => i128(earns.units)) > Int.max_value()
    return
  }

  items = offers.map(((group, score)) => Item { id: "", group: group.name, score })
  round = attention.first_items(items.size).sum(earns => i128(earns.units))
  for rounds in 1..=4 {
    ranking = controller.rank(items)
    expect ranking.placements.size == items.size and ranking.relevance_lost <= margin
    controller.record(ranking, List.filled_by(items.size, at => at)) catch :too_much_attention {
      expect round * rounds > Int.max_value() and controller.accounts() == ranking.accounts
    }
  }
}

// Each debt is attention that one of six groups received and another was due.
test "a close of accounts of any size follows the model" (
  debts: List<(Small, Small, Attention)>,
  limit: Attention?,
  leaving: List<Small>,
) {
  groups = List.filled_by(6, at => "{at}")
  var accounts = Map.of(groups, group => (group, Account { due: 0, received: 0 }))
  var room = Attention.units(Int.max_value())
  for (debtor, creditor, drawn) in debts {
    amount = min(drawn, room)
    accounts[groups[debtor]].received += amount
    accounts[groups[creditor]].due += amount
    room -= amount
  }

  shares = Map.of(groups, group => (group, Share(1)))
  var controller = Controller.resume(Settings { shares, attention: [], margin: 0 }, accounts)
  retire = leaving.map(at => groups[at])
  statement = controller.close(limit, retire)
  expect statement == model_statement(1, accounts, limit, retire)
  check_statement(statement, limit)
  expect restart(controller).accounts() == controller.accounts()
}

// A report is about any ranking so far, counted back from the latest.
type Step =
  | rank(List<Offer>)
  | report(Small, List<Small>)
  | resume(Setup)
  | lose_counts
  | close(Small?, Group?)
  | restart

test "late reports, repeated viewers, closes and new settings follow the model" (
  setup: Setup,
  first: List<Offer>,
  steps: List<Step>,
) {
  var settings = setup.settings(), controller = Controller(settings)
  var accounts = Map.of(Group.all, group => (Text(group.name), Account { due: 0, received: 0 }))
  var rankings: List<Ranking> = [controller.rank(items_for(first))]
  var reports = List<Report>(), period = 1
  for step in steps {
    match step {
      :rank(offers) => {
        offered = items_for(offers)
        items = offered.filter(item => accounts.has(item.group))
        if items.size < offered.size { expect controller.rank(offered) fails :unknown_group(_) }

        check_ranking(controller, settings, reports, accounts, items)
        rankings.insert(0, controller.rank(items))
      }
      :report(age, positions) => {
        ranking = rankings[age % rankings.size]
        size = ranking.placements.size
        seen = positions.map(position => Int(position))
        if seen.first_where(position => position >= size) is some(position) {
          expect controller.record(ranking, seen) fails :no_such_position(position)
          expect controller.accounts() == accounts
        }

        valid = seen.filter(position => position < size)
        controller.record(ranking, valid)
        model_record(settings, period, ranking, valid, edit accounts)
        reports.push(Report { size: min(size, settings.attention.size), seen: valid })
      }
      :resume(next) => {
        settings = next.settings()
        controller = Controller.resume(settings, controller.accounts(), controller.counts(), period)
        accounts = Map.of(
          settings.shares.keys(),
          group => (group, accounts.get(group) else Account { due: 0, received: 0 }),
        )
        for edit report in reports { report.size = min(report.size, settings.attention.size) }
      }
      :lose_counts => {
        controller = Controller.resume(settings, controller.accounts(), period: period)
        reports.clear()
      }
      :close(thirds, leaving) => {
        limit = thirds.map(count => Attention.units(count * 333_333))
        retire: List<Text> = if leaving is some(group) { [group.name] } else { [] }
        if retire.any(group => not accounts.has(group)) {
          expect controller.close(limit, retire) fails :unknown_group(_)
          expect controller.accounts() == accounts and controller.period() == period
          continue
        }

        statement = controller.close(limit, retire)
        expect statement == model_statement(period, accounts, limit, retire)
        check_statement(statement, limit)

        settings.shares.retain((group, _) => not retire.has(group))
        accounts = Map.of(settings.shares.keys(), group => {
          (group, Account { brought_forward: statement.groups[group].carried, due: 0, received: 0 })
        })

        period += 1
      }
      :restart => controller = restart(controller)
    }

    expect controller.settings() == settings and controller.period() == period
    expect controller.accounts() == accounts
    expect controller.counts().map(counts => (counts.seen, counts.shown))
      == List.filled_by(settings.attention.size, position => model_counts(reports, position))
  }
}

test "a restart from JSON before any round changes no later answer" (
  setup: Setup,
  rounds: List<(Bool, List<Offer>)>,
) {
  settings = setup.settings()
  var running = Controller(settings), restarted = Controller(settings)
  for (restarts, offers) in rounds {
    if restarts {
      accounts = json.decode<Map<Text, Account>>(json.encode(restarted.accounts()))
      counts = json.decode<List<Counts>>(json.encode(restarted.counts()))
      restarted = Controller.resume(settings, accounts, counts)
    }

    ranking = running.rank(items_for(offers))
    expect restarted.rank(items_for(offers)) == ranking
    running.record(ranking, seen_in(offers))
    restarted.record(ranking, seen_in(offers))
    expect restarted.accounts() == running.accounts() and restarted.counts() == running.counts()
  }
}
