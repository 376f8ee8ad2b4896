import exposure { Account, Attention, Controller, Item, Ranking, Settings }
import json
import ./helpers { accounts_of, equal_shares, items_of, settings_of, shortfalls, show }

const first_settings = equal_shares(2, [1, 0.5], margin: 0.1)

fn after_one_round() -> Controller {
  var controller = Controller(first_settings)
  _ = show(edit controller, "a1=0.9 b1=0.85")
  controller
}

test "a restart loses nothing, even between a ranking and its feedback" {
  var running = after_one_round()
  items = items_of("a1=0.9 b1=0.85")
  ranking = running.rank(items)

  settings = json.decode<Settings>(json.encode(first_settings))
  accounts = json.decode<Map<Text, Account>>(json.encode(running.accounts()))
  var restarted = Controller.resume(settings, accounts)
  expect restarted.rank(items) == ranking

  running.record(ranking, seen: [0])
  restarted.record(json.decode<Ranking>(json.encode(ranking)), seen: [0])
  expect restarted.accounts() == running.accounts()
}

test "new shares apply from now on, and a new group starts at zero" {
  settings = settings_of([("c", 2), ("a", 1), ("b", 1)], [1])
  var controller = Controller.resume(settings, after_one_round().accounts())
  expect shortfalls(controller) == [0, -0.25, 0.25]
  _ = show(edit controller, "a1=9 b1=5 c1=1")
  expect shortfalls(controller) == [0.5, -1, 0.5]
}

test "a group's account can't be dropped" {
  accounts = after_one_round().accounts()
  expect Controller.resume(settings_of([("a", 1)], [1]), accounts) fails :unknown_group("b")
}

test "accounts that no controller could have kept are refused" {
  var accounts = copy after_one_round().accounts()
  accounts["b"].due += 1
  expect Controller.resume(first_settings, accounts) fails :unbalanced_accounts

  accounts["b"].received = Attention.units(Int.max_value())
  expect Controller.resume(first_settings, accounts) fails :too_much_attention
}

test "resuming is refused for the period, then an unknown group, then what's brought forward" {
  settings = equal_shares(2, [1])
  account = Account { brought_forward: 1, due: 1, received: 0 }
  of_z: Map<Text, Account> = Map.of_pairs([("z", account)])
  of_a: Map<Text, Account> = Map.of_pairs([("a", account)])
  expect Controller.resume(settings, of_z, period: 0) fails :no_such_period(0)
  expect Controller.resume(settings, of_z, period: 1) fails :unknown_group("z")
  expect Controller.resume(settings, of_a, period: 1) fails :unbalanced_brought_forward
}

test "JSON with a negative or missing number is refused" {
  expect json.try_decode<Account>(`{"due":1,"received":-1}`) is none
  expect json.try_decode<Account>(`{"due":1}`) is none
  expect json.try_decode<Settings>(`{"shares":{"a":1},"attention":[1],"margin":0.1}`) is not none
  expect json.try_decode<Settings>(`{"shares":{"a":-1},"attention":[1],"margin":0.1}`) is none
  expect json.try_decode<Settings>(`{"shares":{"a":1},"attention":[-1],"margin":0.1}`) is none
  expect json.try_decode<Settings>(`{"shares":{"a":1},"attention":[1],"margin":-0.1}`) is none
}

test "JSON with a score of more than nine places is refused" {
  expect json.try_decode<Item>(`{"id":"","group":"a","score":0.300000004}`) is not none
  expect json.try_decode<Item>(`{"id":"","group":"a","score":0.3000000004}`) is none
  expect json.try_decode<Item>(`{"id":"","group":"a","score":0.30000000000000004}`) is none
}

test "accounts and attention that only just fit are accepted" {
  most = Attention.units(Int.max_value())
  accounts: Map<Text, Account> = Map.of_pairs([
    ("b", Account { due: most, received: 0 }),
    ("a", Account { due: 0, received: most }),
  ])

  controller = Controller.resume(settings_of([("a", 1), ("b", 1)], [most - 1, 1]), accounts)
  expect controller.accounts() == accounts
}

test "a controller with no groups and no positions is accepted" {
  expect Controller(settings_of([], [], margin: 0)).rank([]).placements == []
}

test "a ranking that's recorded after the settings changed is valued by the new ones" {
  before = Controller(first_settings)
  ranking = before.rank(items_of("a1=0.9 b1=0.8 b2=0.7"))

  // The last position earned nothing when the ranking was made.
  settings = settings_of([("b", 3), ("a", 1), ("c", 4)], [5, 2, 1])
  var after = Controller.resume(settings, before.accounts())
  after.record(ranking, seen: [0, 1, 2])
  expect after.accounts()["a"] == Account { due: 2, received: 5 }
  expect after.accounts()["b"] == Account { due: 6, received: 3 }
  expect after.accounts()["c"] == Account { due: 0, received: 0 }
}

test "a position that the new settings dropped earns nothing" {
  before = after_one_round()
  ranking = before.rank(items_of("a1=9 b1=1"))
  var after = Controller.resume(settings_of([("a", 1), ("b", 1)], [1]), before.accounts())
  after.record(ranking, seen: [1])
  expect after.accounts() == before.accounts()
}

test "any settings, ranking and accounts read back from JSON exactly" (
  settings: Settings,
  ranking: Ranking,
) {
  read_settings = json.decode<Settings>(json.encode(settings))
  expect read_settings == settings and read_settings.shares.keys() == settings.shares.keys()
  expect json.decode<Ranking>(json.encode(ranking)) == ranking
}

// Callers keep these across upgrades, so a renamed field would lose their accounts.
test "a ranking and accounts that were saved earlier can still be read" {
  saved = concat([
    `{"placements":[{"item":{"id":"b1","group":"b","score":0.85},"plain_position":1,"boost":0.05},`,
    `{"item":{"id":"a1","group":"a","score":0.9},"plain_position":0,"boost":0}],`,
    `"relevance_lost":0.016666667,`,
    `"accounts":{"a":{"due":0.75,"received":1},"b":{"due":0.75,"received":0.5}}}`,
  ])

  expect json.decode<Ranking>(saved) == after_one_round().rank(items_of("a1=0.9 b1=0.85"))
}

test "what was saved before there were periods can be resumed and recorded" {
  accounts = `{"a":{"due":0.750000,"received":1.000000},"b":{"due":0.750000,"received":0.500000}}`
  ranking = concat([
    `{"placements":[{"item":{"id":"b1","group":"b","score":0.850000000},"plain_position":0,`,
    `"boost":0.000000000}],"relevance_lost":0.000000000,"accounts":`,
    accounts,
    `}`,
  ])

  var controller = Controller.resume(first_settings, json.decode<Map<Text, Account>>(accounts))
  controller.record(json.decode<Ranking>(ranking), seen: [0])
  expect controller.period() == 1
  expect controller.accounts() == accounts_of([(0, 0.75, 1), (0, 1.75, 1.5)])
}
