// Each limit that README.md's "What to expect" gives is as it says, and so is what to do about it.
import exposure { Account, Attention, Balance, Controller, Counts, Margin }
import ./helpers { equal_shares, items_of, settings_of, shortfalls }

const pair = "a1=0.9 b1=0.89"

fn repeat(edit controller: Controller, rounds: Size, items: Str, seen: [Int]) {
  offered = items_of(items)
  for _ in 0..rounds { controller.record(controller.rank(offered), seen) }
}

// Returns how far behind the worst-off group is after 1,000 rounds.
fn worst_shortfall(take controller: Controller, items: Str, seen: [Int]) -> Balance {
  repeat(edit controller, 1000, items, seen)
  shortfalls(controller).max() else panic("there's a group")
}

fn three_shares(margin: Margin) -> Controller {
  Controller(settings_of([("a", 35), ("b", 51), ("c", 14)], [1, 0.8], margin))
}

fn even(groups: Size, attention: [Attention]) -> Controller {
  Controller(equal_shares(groups, attention))
}

test "a narrow margin can cost a group its share, and a wider one mends that" {
  items = "a1=0.99 b1=0.97 b2=0.96 c1=0.95"
  expect worst_shortfall(three_shares(margin: 0.03), items, seen: [0, 1]) > 180
  expect worst_shortfall(three_shares(margin: 0.04), items, seen: [0, 1]) < 2
}

test "so can a position that's skipped, and giving it no attention mends that" {
  expect worst_shortfall(even(2, [1, 0.5]), pair, seen: [1]) > 200
  expect worst_shortfall(even(2, [0, 0.5]), pair, seen: [1]) < 1

  three = "a1=0.9 b1=0.89 c1=0.88"
  expect worst_shortfall(even(3, [0.5, 1, 0.8]), three, seen: [0, 2]) > 200
  expect worst_shortfall(even(3, [0.5, 0, 0.8]), three, seen: [0, 2]) < 1
}

test "so can a mark, and taking it off mends that" {
  controller = Controller(settings_of([("a", 3), ("b", 7), ("c", 7)], [0.3, 0.7, 0.7], 0.05))
  expect worst_shortfall(controller, "b1=0.9 c1=0.89(m) a1=0.88", seen: [0, 1, 2]) == 400
  expect worst_shortfall(controller, "b1=0.9 c1=0.89 a1=0.88", seen: [0, 1, 2]) < 1
}

test "so can another list's counts, and a controller for each list mends that" {
  var both = even(4, [0.5, 1]), own = even(4, [0.5, 1])
  for _ in 0..1000 {
    repeat(edit both, 1, pair, seen: [0])
    repeat(edit both, 2, "c1=0.9 d1=0.89", seen: [0, 1])
    repeat(edit own, 1, pair, seen: [0])
  }

  expect both.accounts()["b"] == Account { due: 250, received: 0 }
  expect own.accounts()["b"] == Account { due: 250, received: 250 }
}

test "so can old counts, and resuming without them mends that" {
  always_seen = Counts.of(100_000, 100_000) else panic("these counts are possible")
  var controller = Controller.resume(equal_shares(2, [0.9, 1]), Map(), [always_seen, always_seen])
  repeat(edit controller, 11_000, pair, seen: [0])
  expect controller.accounts()["b"] == Account { due: 4950, received: 0 }

  // One report is enough to learn that position 1 isn't seen, and b has the top from then on.
  controller =
    Controller.resume(controller.settings(), controller.accounts(), period: controller.period())
  repeat(edit controller, 11, pair, seen: [0])
  expect controller.accounts()["b"].received == 9
}

test "a group that a boost costs for a round catches up" {
  var controller = even(2, [0.1, 1])
  for _ in 0..1000 {
    repeat(edit controller, 1, "a1=0.9 b1=0.89 b2=0.88", seen: [0, 1])
    expect controller.accounts()["b"].shortfall() < 1
  }
}
