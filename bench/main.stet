// Times a round of ranking and recording at several sizes. Every item is within the margin of every
// other, which is the slowest case.
import exposure { Attention, Controller, Item, Score, Settings, Share }
import random

fn time_rounds(items: Size, groups: Size, positions: Size, rounds: Size, rises: Bool = false) {
  require groups > 0, rounds > 0

  var attention = List.filled_by(positions, position => Attention.units(1_000_000 / (position + 1)))
  if rises { attention.reverse() }

  var controller = Controller(Settings {
    shares: Map.of_pairs(List.filled_by(groups, group => ("group {group}", Share(1 + group % 5)))),
    attention,
    margin: 1,
  })

  var rng = random.new(1)
  list = List.filled_by(items, at => {
    Item {
      id: "item {at}",
      group: "group {rng.below(groups)}",
      score: Score.units(rng.below(1_000_000_000)),
    }
  })

  seen = List.filled_by(positions, position => position)
  start = Clock.monotonic()
  for _ in 0..rounds { controller.record(controller.rank(list), seen) }
  each_round = (Clock.monotonic() - start) / rounds
  shape = if rises { "rising" } else { "falling" }
  Console.print(
    "{items} items, {groups} groups, {positions} {shape} positions: {each_round} a round"
  )
}

fn main() {
  for rises in [false, true] {
    time_rounds(items: 100, groups: 10, positions: 10, rounds: 10_000, rises)
    time_rounds(items: 10_000, groups: 1000, positions: 100, rounds: 100, rises)
    time_rounds(items: 10_000, groups: 1000, positions: 10_000, rounds: 5, rises)
    time_rounds(items: 1_000_000, groups: 100_000, positions: 100, rounds: 3, rises)
  }
}
