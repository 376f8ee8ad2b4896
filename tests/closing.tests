import exposure { Controller, Statement, StatementLine }
import json
import ./helpers {
  accounts_of, carried, counts_of, equal_shares, four_accounts, ids, items_of, restart, settings_of,
  shortfalls, show, written_off,
}

test "a statement has each group's account, and what's carried and written off" {
  var controller = four_accounts()
  statement = controller.close(limit: 30)
  expect statement.period == 1
  expect statement.groups.map(
    (group, line) => (group, line.brought_forward, line.due, line.received)
  ) == [("a", 0, 50, 110), ("b", 0, 30, 50), ("c", 0, 70, 0), ("d", 0, 20, 10)]
  expect carried(statement) == [-30, -10, 30, 10]
  expect written_off(statement) == [-30, -10, 40, 0]

  expect controller.period() == 2
  expect controller.accounts() == accounts_of([(-30, 0, 0), (-10, 0, 0), (30, 0, 0), (10, 0, 0)])
  expect controller.settings() == four_accounts().settings()
}

test "with no limit, everything is carried" {
  var controller = four_accounts()
  statement = controller.close()
  expect carried(statement) == [-60, -20, 70, 10] and written_off(statement) == [0, 0, 0, 0]
}

test "with a limit of 0, everything is written off" {
  var controller = four_accounts()
  statement = controller.close(limit: 0)
  expect carried(statement) == [0, 0, 0, 0] and written_off(statement) == [-60, -20, 70, 10]
}

test "a second close at once applies its own limit to what was brought forward" {
  var controller = four_accounts()
  _ = controller.close(limit: 30)
  statement = controller.close(limit: 5)
  expect statement.period == 2
  expect statement.groups.map((_, line) => line.brought_forward) == [-30, -10, 30, 10]
  expect carried(statement) == [-7.5, -2.5, 5, 5]
  expect written_off(statement) == [-22.5, -7.5, 25, 5]
}

test "a group is boosted for just what it carried, with or without a restart" {
  var controller = Controller(equal_shares(2, [1, 0.5]))
  for _ in 0..8 { _ = show(edit controller, "a1=0.9 b1=0.1") }
  expect controller.close(limit: 0.5).groups["b"]
    == StatementLine { brought_forward: 0, due: 6, received: 4, carried: 0.5, written_off: 1.5 }
  expect counts_of(controller) == "8 of 8, 8 of 8"

  if each(false, true) { controller = restart(controller) }
  for order in ["b1 a1", "b1 a1", "a1 b1"] {
    expect ids(show(edit controller, "a1=0.9 b1=0.89")) == order
  }

  statement = controller.close()
  expect statement.period == 2
  expect statement.groups["b"] == StatementLine {
    brought_forward: 0.5,
    due: 2.25,
    received: 2.5,
    carried: 0.25,
    written_off: 0,
  }
}

fn three_ahead(period: Int) -> Controller {
  accounts = accounts_of([(0, 0, 1), (0, 0, 1), (0, 0, 1), (0, 3, 0)])
  Controller.resume(equal_shares(4, [1]), accounts, period: period)
}

test "the parts are rounded to a millionth, and add up exactly" {
  var controller = three_ahead(period: 1)
  parts = carried(controller.close(limit: 1))
  expect parts[..3].sorted() == [-0.333334, -0.333333, -0.333333] and parts[3] == 1
}

fn expect_even_turns(turns: Map<Text, Int>) {
  expect turns.keys().sorted() == ["a", "b", "c"]
  expect turns.all((_, count) => 850 <= count <= 1150)
}

test "a close's rounding favors no group" {
  var turns = Map<Text, Int>()
  for period in 1..=3000 {
    var controller = three_ahead(period)
    for group, line in controller.close(limit: 1).groups {
      if line.carried == -0.333334 { turns.increment(group) }
    }
  }

  expect_even_turns(turns)
}

test "a report's rounding favors no group, even if each period has only one" {
  var controller = Controller(equal_shares(3, [1])), turns = Map<Text, Int>()
  for _ in 0..3000 {
    controller.record(controller.rank(items_of("a1=0.9 b1=0.5 c1=0.1")), seen: [0])
    groups = controller.close(limit: 0).groups
    expect groups.map((_, line) => line.due).sorted() == [0.333333, 0.333333, 0.333334]
    for group, line in groups {
      if line.due == 0.333334 { turns.increment(group) }
    }
  }

  expect_even_turns(turns)
}

test "what's carried still counts toward the ceiling" {
  accounts = accounts_of([(0, 0, 9_000_000_000_000), (0, 9_000_000_000_000, 0)])
  var controller = Controller.resume(equal_shares(2, [300_000_000_000]), accounts)
  ranking = controller.rank(items_of("a1=0.9"))
  expect controller.record(ranking, seen: [0]) fails :too_much_attention
  _ = controller.close()
  expect controller.record(ranking, seen: [0]) fails :too_much_attention
  _ = controller.close(limit: 1)
  controller.record(ranking, seen: [0])
  expect controller.accounts()["a"].received == 300_000_000_000
}

test "the last period that has a number can't be closed" {
  var controller = three_ahead(period: Int.max_value() - 1)
  expect controller.close().period == Int.max_value() - 1
  expect controller.close(limit: 0) fails :too_many_periods
  expect controller.period() == Int.max_value() and shortfalls(controller) == [-1, -1, -1, 3]
}

// Callers keep their statements, so a renamed field would lose them.
test "a statement's JSON has the groups in the order of the shares" {
  settings = settings_of([("b", 1), ("a", 1)], [1])
  var controller = Controller.resume(settings, accounts_of([(-1, 0, 2), (1, 2, 0)]))
  expect json.encode(controller.close(limit: 0.5))
    == [
      `{"period":1,"groups":{`,
      `"b":{"brought_forward":1.000000,"due":2.000000,"received":0.000000,`,
      `"carried":0.500000,"written_off":2.500000},`,
      `"a":{"brought_forward":-1.000000,"due":0.000000,"received":2.000000,`,
      `"carried":-0.500000,"written_off":-2.500000}}}`,
    ].join("")
}

test "any statement reads back from JSON exactly" (statement: Statement) {
  read_back = json.decode<Statement>(json.encode(statement))
  expect read_back == statement and read_back.groups.keys() == statement.groups.keys()
}

test "after a close with a limit, a group that was long out of reach takes only its share" {
  var controller = Controller(settings_of([("a", 0.5), ("b", 0.3), ("c", 0.2)], [1]))
  for _ in 0..2000 { _ = show(edit controller, "a1=0.9 b1=0.89 c1=0.1") }
  _ = controller.close(limit: 2)

  for _ in 0..400 { _ = show(edit controller, "a1=0.9 b1=0.89 c1=0.88") }
  for _, account in controller.accounts() { expect (account.received - account.due).abs() <= 3 }
}
