import exposure { Account, Attention, Controller, Item, Problem, Share }
import ./helpers { equal_shares, ids, items_of, settings_of, shortfalls }

fn half_each() -> Controller {
  Controller(settings_of([("a", 0.5), ("b", 0.5)], [1, 0.5, 0.25]))
}

test "the first ranking is by score, and ties stay as they were supplied" {
  ranking = half_each().rank(items_of("b1=-2 b2=0.5 a1=0.9 a2=0.5 b3=0.5"))
  expect ids(ranking) == "a1 b2 a2 b3 b1"
}

test "only the positions that were seen count, and each counts once" {
  var controller = half_each()
  ranking = controller.rank(items_of("a1=4 a2=3 b1=2 b2=1"))
  expect shortfalls(controller) == [0, 0]

  // Position 3 is past those that earn attention.
  controller.record(ranking, seen: [2, 0, 2, 3])
  expect controller.accounts()["a"] == Account { due: 0.625, received: 1 }
  expect controller.accounts()["b"] == Account { due: 0.625, received: 0.25 }
}

test "a ranking comes with every group's account" {
  var controller = half_each()
  controller.record(controller.rank(items_of("a1=2 b1=1")), seen: [0])
  ranking = controller.rank(items_of("a1=2"))
  expect ranking.accounts.map((group, account) => (group, account.shortfall()))
    == [("a", -0.5), ("b", 0.5)]
}

test "a group with nothing eligible keeps its claim, and builds no more" {
  var controller = half_each()
  controller.record(controller.rank(items_of("a1=2 b1=1")), seen: [0])
  for _ in 0..10 {
    controller.record(controller.rank(items_of("a1=2 a2=1")), seen: [0, 1])
  }

  expect shortfalls(controller) == [-0.5, 0.5]
}

test "an empty list, or one that nobody looked at, changes nothing" {
  var controller = half_each()
  controller.record(controller.rank([]), seen: [])
  controller.record(controller.rank(items_of("a1=2 b1=1")), seen: [])
  expect controller.accounts() == half_each().accounts()
}

test "rankings may be recorded in any order, and for several viewers" {
  var forward = half_each(), backward = half_each()
  first = forward.rank(items_of("a1=2 b1=1"))
  second = forward.rank(items_of("b1=3 b2=2 a1=1"))
  for ranking in [first, first, second] { forward.record(ranking, seen: [0, 1]) }
  for ranking in [second, first, first] { backward.record(ranking, seen: [0, 1]) }
  expect forward.accounts() == backward.accounts()
  expect shortfalls(forward) == [0.25, -0.25]
}

test "an unknown group is refused" {
  var controller = half_each()
  expect controller.rank(items_of("a1=2 z1=1")) fails :unknown_group("z")

  foreign = Controller(settings_of([("a", 1), ("z", 1)], [1])).rank(items_of("a1=2 z1=1"))
  expect controller.record(foreign, seen: [0]) fails :unknown_group("z")
  expect controller.accounts() == half_each().accounts()
}

test "a position outside the ranking is refused" {
  var controller = half_each()
  position = each(-1, 2, Int.max_value())
  ranking = controller.rank(items_of("a1=2 b1=1"))
  expect controller.record(ranking, seen: [0, position]) fails :no_such_position(position)
  expect controller.accounts() == half_each().accounts()
}

test "a report is refused for its period, then its first bad position, then its first bad group" {
  var controller = Controller(equal_shares(2, [1]))
  other = settings_of([("a", 1), ("y", 1), ("z", 1)], [1])
  items = items_of("a1=0.9 z1=0.8 y1=0.7")
  later = Controller.resume(other, Map(), period: 2).rank(items)
  expect controller.record(later, seen: [5, -1]) fails :no_such_period(2)

  current = Controller(other).rank(items)
  expect controller.record(current, seen: [5, -1]) fails :no_such_position(5)
  expect controller.record(current, seen: []) fails :unknown_group("z")
}

test "a list is refused for the first unknown group in plain order" {
  expect Controller(equal_shares(2, [1])).rank(items_of("y1=0.7 z1=0.8")) fails :unknown_group("z")
}

test "more attention than an account can hold is refused" {
  var controller = Controller(settings_of([("a", 1)], [Attention.units(Int.max_value())]))
  ranking = controller.rank(items_of("a1=1"))
  controller.record(ranking, seen: [0])
  expect controller.record(ranking, seen: [0]) fails :too_much_attention
}

test "a group gets the last millionth as often as its remainder says, wherever it was ranked" {
  // The exact dues are 5.71, 2.86 and 1.43 millionths.
  var controller = Controller(settings_of([("a", 4), ("b", 2), ("c", 1)], [0.00001]))
  ranking = controller.rank(items_of(each("c1=3 a1=2 b1=1", "a1=3 b1=2 c1=1")))
  for _ in 0..7000 { controller.record(ranking, seen: [0]) }
  for (group, exact) in [("a", 40_000), ("b", 20_000), ("c", 10_000)] {
    expect (controller.accounts()[group].due.units - exact).abs() < 200
  }
}

test "a problem says what was wrong" {
  expect "{Problem.unknown_group("z")}" == `the group "z" has no share in the settings`
  expect "{Problem.no_such_position(-1)}" == "the ranking has no position -1"
  expect "{Problem.no_such_period(0)}" == "there has been no period 0"
  expect "{Problem.too_many_periods}" == "the next period's number would be too large"
  expect "{Problem.too_much_attention}" == "the attention adds up to more than an account can hold"
  expect "{Problem.unbalanced_accounts}" == "the saved accounts' shortfalls don't add up to zero"
  expect "{Problem.unbalanced_brought_forward}"
    == "the saved amounts brought forward don't add up to zero"
}

test "a group whose part of each round is under a millionth still gets its turn" {
  groups = List.filled_by(40, at => "g{at}")
  var controller = Controller(settings_of(groups.map(group => (group, Share(1))), [0.00002]))
  items = groups.map(group => Item { id: group, group, score: 0.9 })
  for _ in 0..400 { controller.record(controller.rank(items), seen: [0]) }
  expect controller.accounts().count((_, account) => account.received == 0) == 0
}
