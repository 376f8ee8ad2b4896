// Times a round of ranking and recording at several sizes. Every item is within the margin of every
// other, which is the slowest case. The largest list is timed with marks too. Then it times closing
// a period.
import exposure { Account, Attention, Controller, Item, Score, Settings, Share }
import random

fn time_rounds(
  items: Size,
  groups: Size,
  positions: Size,
  rounds: Size,
  rises: Bool = false,
  marked: Size = 0,
) {
  require groups > 0, rounds > 0

  var attention = List.filled_by(positions, position => Attention.units(1_000_000 / (position + 1)))
  if rises { attention.reverse() }

  var controller = Controller(Settings {
    shares: Map.of_pairs(List.filled_by(groups, group => ("group {group}", Share(1 + group % 5)))),
    attention,
    margin: 1,
  })

  var rng = random.new(1)
  list = List.filled_by(items, at => {
    Item {
      id: "item {at}",
      group: "group {rng.below(groups)}",
      score: Score.units(rng.below(1_000_000_000)),
      no_boost: at < marked,
    }
  })

  seen = List.filled_by(positions, position => position)
  start = Clock.monotonic()
  for _ in 0..rounds { controller.record(controller.rank(list), seen) }
  each_round = (Clock.monotonic() - start) / rounds
  shape = if rises { "rising" } else { "falling" }
  size = "{items} items, {marked} marked, {groups} groups"
  Console.print("{size}, {positions} {shape} positions: {each_round} a round")
}

// Half of the groups are behind, and a tenth are retired.
fn time_close(groups: Size) {
  names = List.filled_by(groups, group => "group {group}")
  var accounts = Map<Text, Account>(), rng = random.new(1)
  for pair in 0..groups / 2 {
    amount = Attention.units(rng.below(2_000_000))
    accounts[names[2 * pair]] = Account { due: amount, received: 0 }
    accounts[names[2 * pair + 1]] = Account { due: 0, received: amount }
  }

  shares = Map.of(names, name => (name, Share(1)))
  var controller = Controller.resume(Settings { shares, attention: [1], margin: 1 }, accounts)
  start = Clock.monotonic()
  _ = controller.close(limit: 1, retire: names[..groups / 10])
  Console.print("{groups} groups: {Clock.monotonic() - start} to close")
}

fn main() {
  for rises in [false, true] {
    time_rounds(items: 100, groups: 10, positions: 10, rounds: 10_000, rises)
    time_rounds(items: 10_000, groups: 1000, positions: 100, rounds: 100, rises)
    time_rounds(items: 10_000, groups: 1000, positions: 10_000, rounds: 5, rises)
    time_rounds(items: 1_000_000, groups: 100_000, positions: 100, rounds: 3, rises)
    time_rounds(
      items: 1_000_000,
      groups: 100_000,
      positions: 100,
      rounds: 3,
      rises,
      marked: 100_000,
    )
  }

  time_close(groups: 1000)
  time_close(groups: 1_000_000)
}
