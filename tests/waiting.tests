// An item only waits for a later position that earns more, and is worth more by the reports.
import exposure { Account, Attention, Controller, Counts }
import json
import ./helpers { counts_of, equal_shares, ids, items_of, order_of, settings_of, shortfalls, show }

const close = "a1=0.9 b1=0.89"
const far = "a1=0.9 a2=0.8 b1=0.1"

// Returns a controller in which b is 1 behind, and both positions are worth 0.5.
fn with_equal_worths() -> Controller {
  var controller = Controller(equal_shares(2, [0.5, 1]))
  _ = show(edit controller, far, seen: [0, 1, 1])
  _ = show(edit controller, far, seen: [0])
  controller
}

test "the best item waits for a position that earns more, if its group is behind" {
  var controller = Controller(equal_shares(2, [each(0, 0.1), 1]))
  rounds = List.filled_by(4, _ => ids(show(edit controller, close)))
  expect rounds == ["a1 b1", "b1 a1", "a1 b1", "b1 a1"]
  expect shortfalls(controller) == [0, 0]
}

test "a group's only item is kept for a later position that earns more" {
  var controller = Controller(settings_of([("a", 1), ("b", 1)], [0.1, 1]))
  _ = show(edit controller, "a1=9 a2=8 b1=1")
  expect order_of(controller, "a1=0.99 b1=0.97") == "a1 b1"
  expect order_of(controller, "a1=0.99 a2=0.98 b1=0.97") == "a1 b1 a2"
}

test "a group with an item to spare takes the lesser position too" {
  var controller = Controller(settings_of([("a", 1), ("b", 1)], [0.9, 1]))
  _ = show(edit controller, "a1=9 a2=8 b1=1")
  expect order_of(controller, "a1=0.99 b1=0.98 b2=0.97") == "b1 b2 a1"
  expect order_of(controller, "a1=0.99 b1=0.98 b2=0.1") == "a1 b1 b2"
}

test "a position that one group waits out goes to the next that's behind" {
  var controller = Controller(settings_of([("a", 1), ("b", 1), ("c", 1)], [0.8, 1]))
  _ = show(edit controller, "a1=9 a2=8 b1=2 c1=1")
  expect order_of(controller, "a1=0.99 b1=0.98 c1=0.97") == "b1 c1 a1"
}

test "two close rivals take turns at the only position that's seen" {
  var controller = Controller(equal_shares(2, [0.9, 1]))
  for round in 0..1000 {
    ranking = controller.rank(items_of(close))
    expect ids(ranking) == if round % 2 == 0 { "a1 b1" } else { "b1 a1" }
    controller.record(ranking, seen: [0])
  }

  expect controller.accounts().values() == List.filled(2, Account { due: 450, received: 450 })
}

test "three close rivals share a carousel whose viewers stop early" {
  var controller = Controller(equal_shares(3, [0.8, 0.9, 1]))
  for round in 0..1000 {
    ranking = controller.rank(items_of("a1=0.9 b1=0.89 c1=0.88"))
    depth = [1, 2, 1, 3][round % 4]
    controller.record(ranking, seen: [0, 1, 2][..depth])
  }

  received = controller.accounts().map((_, account) => F64(account.received))
  for own in received { expect 0.33 < own / received.sum() < 0.34 }
}

test "a position has to be worth strictly more" {
  var controller = with_equal_worths()
  expect shortfalls(controller) == [-1, 1]
  expect order_of(controller, close) == "b1 a1"
  _ = show(edit controller, far, seen: [0, 1])
  expect order_of(controller, close) == "a1 b1"
}

test "a list that's too short to have a position doesn't lower its worth" {
  var controller = Controller(equal_shares(2, [0.5, 1]))
  _ = show(edit controller, far, seen: [0, 1])
  _ = show(edit controller, "a1=0.9", seen: [0])
  _ = show(edit controller, "a1=0.9", seen: [0])
  _ = show(edit controller, "a1=0.9", seen: [])
  expect counts_of(controller) == "3 of 4, 1 of 1"
  expect shortfalls(controller) == [-0.75, 0.75]
  expect order_of(controller, close) == "a1 b1"
}

test "a refused report changes no worth" {
  var controller = with_equal_worths()
  expect show(edit controller, far, seen: [1, 3]) fails :no_such_position(3)
  expect counts_of(controller) == "2 of 2, 1 of 2"
  expect order_of(controller, close) == "b1 a1"
}

test "a resumed controller goes by the saved counts and the new attention" {
  before = with_equal_worths()
  accounts = json.decode<Map<Text, Account>>(json.encode(before.accounts()))
  counts = json.decode<List<Counts>>(json.encode(before.counts()))
  expect order_of(Controller.resume(equal_shares(2, [0.5, 1]), accounts, counts), close) == "b1 a1"
  expect order_of(Controller.resume(equal_shares(2, [0.5, 1]), accounts), close) == "a1 b1"

  longer = Controller.resume(equal_shares(2, [0.4, 1, 0.2]), accounts, counts)
  expect order_of(longer, close) == "a1 b1"
  expect counts_of(longer) == "2 of 2, 1 of 2, 0 of 0"
  expect json.try_decode<List<Counts>>(`[{"seen":3,"shown":2}]`) is none
}

test "a position that earns less isn't waited for, however often it's seen" {
  var controller = Controller(equal_shares(2, [1, 0.5]))
  for _ in 0..2 { _ = show(edit controller, far, seen: [1]) }
  expect shortfalls(controller) == [-0.5, 0.5]
  expect order_of(controller, close) == "b1 a1"
}

// This pins a limit that README.md gives.
test "a waiting item stops at a skipped position, if no later one earns more" {
  var controller = Controller(equal_shares(2, [0.5, 1, 0.8]))
  _ = show(edit controller, "a1=9 b1=5 a2=1", seen: [0, 2])
  expect order_of(controller, "a1=0.9 a2=0.9 b1=0.89") == "a1 b1 a2"
}

// Returns whether b, which is behind, waits for position 1. Each pair is seen and shown.
fn b_waits(attention: [Attention], pairs: [(Int, Int)]) -> Bool {
  counts = pairs.map(((seen, shown)) => Counts.of(seen, shown) else panic("impossible counts"))
  controller = Controller.resume(equal_shares(2, attention), with_equal_worths().accounts(), counts)
  order_of(controller, close) == "a1 b1"
}

test "a position that has never been shown is worth its attention" {
  expect b_waits([0.9, 1], [(1, 1), (0, 0)])
  expect not b_waits([0.9, 1], [(0, 0), (9, 10)])
  expect b_waits([0.9, 1], [(0, 0), (10, 11)])
}

test "worths are compared exactly, however small or large the numbers" {
  expect b_waits([0.000001, 0.000002], [(1, 4), (1, 7)])
  expect not b_waits([0.1, 0.3], [(1, 1), (1, 3)])

  // Position 0 is worth n * (n - 1) / n millionths. Position 1 is worth the same, and then more by
  // a part in about 2^123.
  n = Int.max_value() / 2
  attention = [Attention.units(n), Attention.units(n + 1)]
  expect not b_waits(attention, [(n - 1, n), (n - 1, n + 1)])
  expect b_waits(attention, [(n - 1, n), (n, n + 2)])
}
