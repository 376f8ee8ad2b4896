import exposure { Controller, StatementLine }
import ./helpers {
  accounts_of, carried, counts_of, equal_shares, four_accounts, items_of, settings_of, shortfalls,
  show, written_off,
}

test "a retired group's lead is written off, so the others' claims shrink" {
  var controller = four_accounts()
  statement = controller.close(limit: 30, retire: ["a"])
  expect carried(statement) == [0, -20, 15, 5] and written_off(statement) == [-60, 0, 55, 5]
}

test "so is a retired group's claim, even if it's named twice" {
  var controller = four_accounts()
  statement = controller.close(limit: 30, retire: ["c", "c"])
  expect carried(statement) == [-7.5, -2.5, 0, 10]
  expect written_off(statement) == [-52.5, -17.5, 70, 0]
}

test "a retired group loses its share and account, and may be added again at zero" {
  var controller = four_accounts()
  _ = controller.close(limit: 30, retire: ["c", "c"])
  expect controller.settings().shares.keys() == ["a", "b", "d"]
  expect controller.accounts().keys() == ["a", "b", "d"]
  expect controller.rank(items_of("c1=0.9")) fails :unknown_group("c")

  again = Controller.resume(equal_shares(4, [1]), controller.accounts(), period: 2)
  expect shortfalls(again) == [-7.5, -2.5, 0, 10]
}

test "the other settings stay, in their order" {
  var controller = Controller(settings_of([("d", 4), ("c", 3), ("a", 1), ("b", 2)], [1, 0.5]))
  expect controller.close(retire: ["d"]).groups.keys() == ["d", "c", "a", "b"]
  expect controller.settings() == settings_of([("c", 3), ("a", 1), ("b", 2)], [1, 0.5])
  expect controller.settings().shares.keys() == ["c", "a", "b"]
}

test "every group can be retired" {
  var controller = four_accounts()
  expect written_off(controller.close(retire: ["d", "c", "b", "a"])) == [-60, -20, 70, 10]
  expect controller.accounts().is_empty() and controller.close().groups.is_empty()
}

test "a close that retires an unknown group is refused, and changes nothing" {
  var controller = Controller(equal_shares(2, [1, 0.5]))
  for _ in 0..8 { _ = show(edit controller, "a1=0.9 b1=0.1") }
  _ = controller.close(limit: 0.5)

  expect controller.close(retire: ["a", "z"]) fails :unknown_group("z")
  expect controller.period() == 2 and controller.settings() == equal_shares(2, [1, 0.5])
  expect controller.accounts() == accounts_of([(-0.5, 0, 0), (0.5, 0, 0)])
}

test "in a late report, a retired group's position is counted but earns nothing" {
  var controller = Controller(equal_shares(3, [1, 0.5, 0.25]))
  ranking = controller.rank(items_of("a1=0.9 c1=0.5 b1=0.1"))
  statement = controller.close(retire: ["c"])
  zero = StatementLine { brought_forward: 0, due: 0, received: 0, carried: 0, written_off: 0 }
  expect statement.groups.values() == [zero, zero, zero]

  controller.record(ranking, seen: [0, 1, 2])
  expect controller.period() == 2
  expect controller.accounts() == accounts_of([(0, 0.625, 1), (0, 0.625, 0.25)])
  expect counts_of(controller) == "1 of 1, 1 of 1, 1 of 1"

  // Here the ranking is from the open period.
  var fresh = Controller(equal_shares(2, [1, 0.5, 0.25]))
  expect fresh.record(ranking, seen: [0, 1, 2]) fails :unknown_group("c")
  expect fresh.record(controller.rank(items_of("a1=0.9 b1=0.1")), seen: [0]) fails :no_such_period(
    2
  )
}

test "a late report of only retired groups is just counted" {
  var controller = Controller(equal_shares(2, [1]))
  ranking = controller.rank(items_of("b1=0.9"))
  _ = controller.close(retire: ["b"])
  controller.record(ranking, seen: [0])
  expect controller.accounts() == accounts_of([(0, 0, 0)]) and counts_of(controller) == "1 of 1"
}

test "a group that was added again is eligible in a report from before it left" {
  var controller = Controller(equal_shares(2, [1]))
  ranking = controller.rank(items_of("b1=0.9 a1=0.1"))
  _ = controller.close(retire: ["b"])
  controller = Controller.resume(equal_shares(2, [1]), controller.accounts(), period: 2)
  controller.record(ranking, seen: [0])
  expect controller.accounts() == accounts_of([(0, 0.5, 0), (0, 0.5, 1)])
}
