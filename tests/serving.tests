// A list with a marked item gets plain order, or the one in which no item waits, if that serves the
// groups that are behind better.
import exposure { Account, Controller, Counts }
import ./helpers {
  accounts_of, after_1000_rounds, behind, boosts, ids, items_of, order_of, settings_of,
}

fn out_of(shown: Int, seen: [Int]) -> List<Counts> {
  seen.map(count => Counts.of(count, shown) else panic("more were seen than shown"))
}

test "an item doesn't give up the top for a position that a mark keeps it from" {
  controller = behind(b: 2, attention: [0.5, 0.1, 1, 0.1])
  items = "b1=0.9 a1=0.89 a2=0.88(m) a3=0.87"
  ranking = controller.rank(items_of(items))
  expect ids(ranking) == "b1 a1 a2 a3" and ranking.relevance_lost == 0
  expect ranking.placements.all(placement => placement.boost == 0)
  expect after_1000_rounds(controller, items).accounts()["b"]
    == Account { brought_forward: 2, due: 850, received: 500 }

  expect order_of(controller, "b1=0.9 a1=0.89 c1=0.88(m) a2=0.87") == "b1 a1 c1 a2"
}

test "an item is lifted to the top, if a mark keeps it from a better position" {
  ranking =
    behind(b: 2, attention: [0.5, 0.1, 1, 0.1]).rank(items_of("a1=0.9 b1=0.89 a2=0.88(m) a3=0.87"))
  expect ids(ranking) == "b1 a1 a2 a3" and ranking.relevance_lost == 0.002352941
  expect boosts(ranking) == [0.01, 0, 0, 0]
  expect ranking.placements.map(placement => placement.plain_position) == [1, 0, 2, 3]
}

test "an item isn't lifted out of a better position" {
  controller = behind(b: 2, attention: [0.6, 0.3, 1])
  items = "a1=0.9 a2=0.89(m) b1=0.88"
  expect order_of(controller, items) == "a1 a2 b1"
  expect after_1000_rounds(controller, items).accounts()["b"]
    == Account { brought_forward: 2, due: 950, received: 952.4 }
}

test "an item doesn't wait, if that costs the rest of its group more" {
  settings = settings_of([("a", 1), ("b", 3)], [0.5, 1, 0.2], margin: 0.05)
  controller = Controller.resume(settings, accounts_of([(-2, 0, 0), (2, 0, 0)]))
  items = "b1=0.9 b2=0.89(m) a1=0.88"
  expect order_of(controller, items) == "b1 b2 a1"
  expect after_1000_rounds(controller, items).accounts()["b"]
    == Account { brought_forward: 2, due: 1275, received: 1276.8 }
}

test "the order in which no item waits has to serve better than the one in hand" {
  items = "a1=0.9 b1=0.89 b2=0.88(m) c1=0.87"

  // Plain order gives b 0.7 in place of 0.6, and not waiting gives it no more.
  expect order_of(behind(b: 2, attention: [0.2, 0.2, 0.5, 0.1]), items) == "a1 b1 b2 c1"

  // Plain order gives b 1.2 in place of 1.1, and not waiting gives it 1.5.
  expect order_of(behind(b: 2, attention: [0.5, 0.2, 1, 0.1]), items) == "b1 a1 b2 c1"
}

test "another order has to be worth more, as well as earn more" {
  for (seen, order) in [(7, "a1 a2 b1"), (6, "b1 a1 a2")] {
    controller = behind(b: 2, attention: [0.6, 0.3, 1], counts: out_of(10, [10, 10, seen]))
    expect order_of(controller, "a1=0.9 a2=0.89(m) b1=0.88") == order
  }
}

test "a worth is rounded down to a millionth, however large its counts" {
  all = 9_000_000_000_000_000_000
  enough = all / 1_000_000 * 600_001
  for (seen, order) in [(enough, "a1 a2 b1"), (enough - 1, "b1 a1 a2")] {
    controller = behind(b: 2, attention: [0.6, 0.3, 1], counts: out_of(all, [all, all, seen]))
    expect order_of(controller, "a1=0.9 a2=0.89(m) b1=0.88") == order
  }
}

test "another order isn't taken if it gives any group that's behind less" {
  controller = behind(b: 1, c: 2, attention: [0.6, 0.3, 1, 0.1])
  expect order_of(controller, "a1=0.9 a2=0.89(m) b1=0.88 c1=0.87") == "b1 a1 c1 a2"
}

test "an item still waits where that pays, and a mark still holds others back" {
  expect order_of(behind(b: 2, attention: [0.5, 1, 0.2]), "b1=0.9 a1=0.89 a2=0.88(m)") == "a1 b1 a2"
  expect order_of(behind(b: 2, attention: [0.3, 0.7, 0.7]), "b1=0.9 c1=0.89(m) a1=0.88")
    == "b1 c1 a1"
}

test "a list with no mark keeps its order, even where a boost costs its group for a round" {
  expect order_of(behind(b: 0.05, attention: [0.1, 1]), "a1=0.9 b1=0.89 b2=0.88") == "b1 a1 b2"
}

test "any mark gets the orders compared, even one that's outside the margin and earns nothing" {
  controller = behind(b: 0.05, attention: [0.1, 1])
  expect order_of(controller, "a1=0.9 b1=0.89 b2=0.88 a2=0.1") == "b1 a1 b2 a2"
  expect order_of(controller, "a1=0.9 b1=0.89 b2=0.88 a2=0.1(m)") == "a1 b1 b2 a2"
}
