// Checks what the controller is for: that over many rounds, attention follows the shares.
import exposure { Balance, Controller, Item, Score, Share }
import random
import ./helpers { items_of, settings_of, shortfalls, show }

// One list's worth of attention, in these tests.
const whole_list: Balance = 2

fn market(shares: List<(Text, Share)>) -> Controller {
  Controller(settings_of(shares, [1, 0.5, 0.3, 0.2], margin: 0.1))
}

// Each group has four items, and is a little worse than the group before it.
fn close_offers(groups: [Str], edit rng: random.Rng) -> List<Item> {
  var items = List<Item>()
  for place, group in groups {
    for number in 0..4 {
      score = Score.units((900 - 25 * place - rng.below(25)) * 1_000_000)
      items.push(Item { id: "{group}{number}", group, score })
    }
  }

  items
}

type Weight = Int where 0 <= it <= 9

test "with close scores, nobody falls two lists behind" (weights: [Weight; 3], seed: u8) {
  groups = ["a", "b", "c"]
  var controller = market(List.filled_by(3, at => (Text(groups[at]), Share(weights[at]))))
  var rng = random.new(seed)
  for _ in 0..200 {
    // A viewer reads from the top, and stops anywhere.
    ranking = controller.rank(close_offers(groups, edit rng))
    controller.record(ranking, seen: List.filled_by(rng.below(6), position => position))
    expect shortfalls(controller).all(shortfall => shortfall < whole_list * 2)
  }
}

test "a group that's out of reach doesn't stop the others from getting their shares" {
  var controller = market([("a", 1), ("b", 1), ("z", 1)])
  for _ in 0..300 {
    _ = show(edit controller, "a1=0.99 a2=0.98 a3=0.97 a4=0.96 b1=0.95 z1=0.1")
  }

  expect controller.accounts()["b"].shortfall() < whole_list
  expect controller.accounts()["z"].received == 0
}

test "a group that was out of reach is paid back when its scores improve" {
  var controller = market([("a", 1), ("b", 1)])
  for _ in 0..50 {
    _ = show(edit controller, "a1=0.99 a2=0.98 a3=0.97 a4=0.96 b1=0.1")
  }

  expect shortfalls(controller) == [-50, 50]
  for _ in 0..100 {
    _ = show(edit controller, "a1=0.99 a2=0.98 a3=0.97 b1=0.95 b2=0.94")
  }

  expect controller.accounts()["b"].shortfall() < whole_list
}

test "a group that comes back from a long absence doesn't take over" {
  var controller = market([("a", 1), ("b", 1)])
  for _ in 0..500 { _ = show(edit controller, "a1=0.99 a2=0.98") }
  ranking = controller.rank(items_of("a1=0.99 a2=0.98 b1=0.95 b2=0.94"))
  expect ranking.placements.all(placement => placement.boost == 0)
}
