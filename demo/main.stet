// A marketplace has promised three bakeries a share of its shoppers' attention. Their scores are
// close, but plain score order would give nearly all of it to one.
import exposure { Controller, Item, Margin, Ranking, Settings }
import random

const visits = 1000

fn settings(margin: Margin) -> Settings {
  Settings {
    shares: Map.of_pairs([("Alder", 0.5), ("Birch", 0.3), ("Cedar", 0.2)]),
    attention: [1, 0.6, 0.4, 0.25],
    margin,
  }
}

fn catalog() -> List<Item> {
  [
    Item { id: "sourdough", group: "Alder", score: 0.95 },
    Item { id: "baguette", group: "Alder", score: 0.94 },
    Item { id: "rye", group: "Alder", score: 0.93 },
    Item { id: "brioche", group: "Birch", score: 0.92 },
    Item { id: "focaccia", group: "Cedar", score: 0.9 },
    Item { id: "bagel", group: "Birch", score: 0.89 },
    Item { id: "crispbread", group: "Cedar", score: 0.6 },
  ]
}

// Serves all the visits, prints how the attention was divided, and returns the next ranking.
fn run_shop(margin: Margin) -> Ranking {
  var controller = Controller(settings(margin)), shoppers = random.new(1), lost = 0.0
  for _ in 0..visits {
    ranking = controller.rank(catalog())
    lost += F64(ranking.relevance_lost)

    // Each shopper reads the first one to four items.
    controller.record(ranking, seen: [0, 1, 2, 3][..=shoppers.below(4)])
  }

  Console.print(
    "With a margin of {F64(margin)}, a list loses {(lost / F64(visits)).to_fixed(3)} in score:"
  )
  total = controller.accounts().values().sum(account => F64(account.received))
  for group, account in controller.accounts() {
    promised = percent(F64(account.due), total)
    got = percent(F64(account.received), total)
    Console.print(
      "  {group} was promised {promised} and got {got}, a shortfall of {F64(account.shortfall()).to_fixed(2)}"
    )
  }

  controller.rank(catalog())
}

fn percent(part: F64, whole: F64) -> Text { "{(100.0 * part / whole).to_fixed(1)}%" }

fn main() {
  _ = run_shop(margin: 0)
  next = run_shop(margin: 0.05)

  Console.print("The next shopper sees:")
  for placement in next.placements {
    item = placement.item
    note = if placement.boost > 0 { ", boosted by {F64(placement.boost)}" } else { "" }
    Console.print("  {item.id} from {item.group}, scoring {F64(item.score)}{note}")
  }
}
