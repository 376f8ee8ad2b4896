// Each limit that README.md's "Known limits" gives is as it says, and so is what to do about it.
import exposure { Account, Balance, Controller, Counts, Margin }
import ./helpers { after_1000_rounds, equal_shares, settings_of, shortfalls, show }

const pair = "a1=0.9 b1=0.89"

// Returns how far behind the worst-off group is after 1,000 rounds.
fn final_shortfall(controller: Controller, items: Str, seen: [Int]) -> Balance {
  shortfalls(after_1000_rounds(controller, items, seen)).max() else panic("there's a group")
}

fn three_shares(margin: Margin) -> Controller {
  Controller(settings_of([("a", 35), ("b", 51), ("c", 14)], [1, 0.8], margin))
}

test "a narrow margin can cost a group its share, and a wider one mends that" {
  items = "a1=0.99 b1=0.97 b2=0.96 c1=0.95"
  expect final_shortfall(three_shares(margin: 0.03), items, seen: [0, 1]) > 180
  expect final_shortfall(three_shares(margin: 0.04), items, seen: [0, 1]) < 2
}

test "so can a position that's skipped, and giving it no attention mends that" {
  expect final_shortfall(Controller(equal_shares(2, [1, 0.5])), pair, seen: [1]) > 200
  expect final_shortfall(Controller(equal_shares(2, [0, 0.5])), pair, seen: [1]) < 1

  three = "a1=0.9 b1=0.89 c1=0.88"
  expect final_shortfall(Controller(equal_shares(3, [0.5, 1, 0.8])), three, seen: [0, 2]) > 200
  expect final_shortfall(Controller(equal_shares(3, [0.5, 0, 0.8])), three, seen: [0, 2]) < 1
}

test "so can a mark, and taking it off mends that" {
  controller = Controller(settings_of([("a", 3), ("b", 7), ("c", 7)], [0.3, 0.7, 0.7], 0.05))
  marked = after_1000_rounds(controller, "b1=0.9 c1=0.89(m) a1=0.88")
  expect marked.accounts()["b"] == Account { due: 700, received: 300 }
  expect shortfalls(marked).max() == 400
  expect final_shortfall(controller, "b1=0.9 c1=0.89 a1=0.88", seen: [0, 1, 2]) < 1
}

test "so can another list's counts, and a controller for each list mends that" {
  var both = Controller(equal_shares(4, [0.5, 1])), own = Controller(equal_shares(4, [0.5, 1]))
  for _ in 0..1000 {
    _ = show(edit both, pair, seen: [0])
    for _ in 0..2 { _ = show(edit both, "c1=0.9 d1=0.89", seen: [0, 1]) }
    _ = show(edit own, pair, seen: [0])
  }

  expect both.accounts()["b"] == Account { due: 250, received: 0 }
  expect own.accounts()["b"] == Account { due: 250, received: 250 }
}

test "so can old counts, and resuming without them mends that" {
  always_seen = Counts.of(100_000, 100_000) else panic("these counts are possible")
  var controller = Controller.resume(equal_shares(2, [0.9, 1]), Map(), [always_seen, always_seen])
  for _ in 0..11_000 { _ = show(edit controller, pair, seen: [0]) }
  expect controller.accounts()["b"] == Account { due: 4950, received: 0 }

  // One report is enough to learn that position 1 isn't seen, and b has the top from then on.
  controller =
    Controller.resume(controller.settings(), controller.accounts(), period: controller.period())
  for _ in 0..11 { _ = show(edit controller, pair, seen: [0]) }
  expect controller.accounts()["b"].received == 9
}

test "a group that a boost costs for a round catches up" {
  var controller = Controller(equal_shares(2, [0.1, 1]))
  for _ in 0..1000 {
    _ = show(edit controller, "a1=0.9 b1=0.89 b2=0.88", seen: [0, 1])
    expect controller.accounts()["b"].shortfall() < 1
  }
}
