// An item only waits for a later position that earns more, and is worth more by the reports.
import exposure { Account, Attention, Controller, Settings, Share }
import ./helpers { ids, items_of, settings_of }

const close = "a1=0.9 b1=0.89"

fn even_pair(attention: [Attention]) -> Settings {
  settings_of([("a", 1), ("b", 1)], attention, margin: 0.05)
}

test "two close rivals take turns at the only position that's seen" {
  var controller = Controller(even_pair([0.9, 1]))
  for round in 0..1000 {
    ranking = controller.rank(items_of(close))
    expect ids(ranking) == if round % 2 == 0 { "a1 b1" } else { "b1 a1" }
    controller.record(ranking, seen: [0])
  }

  expect controller.accounts().values() == List.filled(2, Account { due: 450, received: 450 })
}

test "three close rivals share a carousel whose viewers stop early" {
  shares: List<(Text, Share)> = [("a", 1), ("b", 1), ("c", 1)]
  var controller = Controller(settings_of(shares, [0.8, 0.9, 1], margin: 0.05))
  for round in 0..1000 {
    ranking = controller.rank(items_of("a1=0.9 b1=0.89 c1=0.88"))
    depth = [1, 2, 1, 3][round % 4]
    controller.record(ranking, seen: [0, 1, 2][..depth])
  }

  received = controller.accounts().map((_, account) => F64(account.received))
  for own in received { expect 0.33 < own / received.sum() < 0.34 }
}
