// Checks what the controller is for: that over many rounds, attention follows the shares.
import exposure { Attention, Balance, Controller, Item, Ranking, Score, Share }
import random
import ./helpers { items_of, settings_of, shortfalls, show }

// One list's worth of attention, in these tests.
const whole_list: Balance = 2
const falling: [Attention; 4] = [1, 0.5, 0.3, 0.2]

fn market(shares: List<(Text, Share)>) -> Controller {
  Controller(settings_of(shares, falling, margin: 0.1))
}

// Each group has four items, and is a little worse than the group before it.
fn close_offers(groups: [Str], edit rng: random.Rng) -> List<Item> {
  var items = List<Item>()
  for place, group in groups {
    for number in 0..4 {
      score = Score.units((900 - 25 * place - rng.below(25)) * 1_000_000)
      items.push(Item { id: "{group}{number}", group, score })
    }
  }

  items
}

type Weight = Int where 0 <= it <= 9

test "with close scores, nobody falls two lists behind" (weights: [Weight; 3], seed: u8) {
  groups = ["a", "b", "c"]
  var controller = market(List.filled_by(3, at => (Text(groups[at]), Share(weights[at]))))
  var rng = random.new(seed)
  for _ in 0..200 {
    // A viewer reads from the top, and stops anywhere.
    ranking = controller.rank(close_offers(groups, edit rng))
    controller.record(ranking, seen: List.filled_by(rng.below(6), position => position))
    expect shortfalls(controller).all(shortfall => shortfall < whole_list * 2)
  }
}

data Traffic {
  // How many more lists are ranked before a list's feedback arrives.
  delay: Size = 0,
  viewers: Size = 1,

  // If this is set, each group leaves or comes back about once in this many rounds.
  stay: Size? = none,
}

// The most attention that can be given out before a ranking takes any of it into account.
fn Traffic.in_flight(self) -> Balance { whole_list * ((@delay + 1) * @viewers) }

// Returns the furthest that any of four groups was ever behind. The run grows with the delay, so
// that a steady drift passes the limit whatever the traffic.
fn peak_shortfall(
  weights: [Weight; 4],
  traffic: Traffic,
  seed: u8,
  attention: [Attention] = falling,
  rounds: Size = 150,
) -> Balance {
  groups = ["a", "b", "c", "d"]
  shares = List.filled_by(4, at => (Text(groups[at]), Share(weights[at])))
  var controller = Controller(settings_of(shares, attention, margin: 0.1))
  var rng = random.new(seed), is_present = [true; 4]
  var unreported = Deque<Ranking>(), worst: Balance = 0
  for _ in 0..rounds * (traffic.delay + 1) {
    if traffic.stay is some(stay) {
      for edit is_here in is_present {
        if rng.below(stay) == 0 { is_here = not is_here }
      }
    }

    offers = close_offers(groups, edit rng).filter(item => is_present[item.group[0] - 'a'])
    unreported.push_back(controller.rank(offers))
    if unreported.size <= traffic.delay { continue }

    ranking = unreported.pop_front() else panic("a ranking was just added")
    for _ in 0..traffic.viewers {
      depth = min(rng.below(6), ranking.placements.size)
      controller.record(ranking, seen: List.filled_by(depth, position => position))
      for shortfall in shortfalls(controller) { worst = max(worst, shortfall) }
    }
  }

  worst
}

type Delay = Int where 1 <= it <= 5
type Viewers = Int where 2 <= it <= 8
type Stay = Int where 2 <= it <= 40

test "with late feedback, nobody falls behind by twice what's in flight" (
  weights: [Weight; 4],
  delay: Delay,
  seed: u8,
) {
  traffic = Traffic { delay }
  expect peak_shortfall(weights, traffic, seed) < traffic.in_flight() * 2
}

test "with several viewers of each list, nobody falls behind by twice what's in flight" (
  weights: [Weight; 4],
  viewers: Viewers,
  seed: u8,
) {
  traffic = Traffic { viewers }
  expect peak_shortfall(weights, traffic, seed) < traffic.in_flight() * 2
}

// The limit is wider, since a group can keep meeting a rival who's owed even more.
test "with four groups that come and go, nobody falls three lists behind" (
  weights: [Weight; 4],
  stay: Stay,
  seed: u8,
) {
  expect peak_shortfall(weights, Traffic { stay }, seed, rounds: 400) < whole_list * 3
}

test "with attention that rises or has gaps, nobody falls two lists behind" (
  weights: [Weight; 4],
  seed: u8,
) {
  attention: [Attention; 4] = each([0.2, 0.3, 0.5, 1], [0.7, 0.3, 0.2, 0.8], [0, 1, 0, 1])
  expect peak_shortfall(weights, Traffic {}, seed, attention) < whole_list * 2
}

test "nobody drifts behind in a long run with delays, crowds and absences" {
  traffic = Traffic { delay: 2, viewers: 3, stay: each(2, 50) }
  weights: [Weight; 4] = each([1, 1, 1, 1], [0, 1, 3, 9], [9, 3, 1, 0])
  expect peak_shortfall(weights, traffic, seed: 1, rounds: 10_000) < traffic.in_flight() * 3
}

test "a group that's out of reach doesn't stop the others from getting their shares" {
  var controller = market([("a", 1), ("b", 1), ("z", 1)])
  for _ in 0..300 {
    _ = show(edit controller, "a1=0.99 a2=0.98 a3=0.97 a4=0.96 b1=0.95 z1=0.1")
  }

  expect controller.accounts()["b"].shortfall() < whole_list
  expect controller.accounts()["z"].received == 0
}

test "a group that was out of reach is paid back when its scores improve" {
  var controller = market([("a", 1), ("b", 1)])
  for _ in 0..50 {
    _ = show(edit controller, "a1=0.99 a2=0.98 a3=0.97 a4=0.96 b1=0.1")
  }

  expect shortfalls(controller) == [-50, 50]
  for _ in 0..100 {
    _ = show(edit controller, "a1=0.99 a2=0.98 a3=0.97 b1=0.95 b2=0.94")
  }

  expect controller.accounts()["b"].shortfall() < whole_list
}

test "a group that comes back from a long absence doesn't take over" {
  var controller = market([("a", 1), ("b", 1)])
  for _ in 0..500 { _ = show(edit controller, "a1=0.99 a2=0.98") }
  ranking = controller.rank(items_of("a1=0.99 a2=0.98 b1=0.95 b2=0.94"))
  expect ranking.placements.all(placement => placement.boost == 0)
}

type Group = a | b | c | d
type Turns = Int where 1 <= it <= 3

// Returns the attention that each group would get from a few random orders of the items, in turn.
fn shares_of_a_rota(
  items: [Item],
  attention: [Attention],
  turns: Turns,
  seed: u8,
) -> List<(Text, Share)> {
  var shares = Map.of(Group.all, group => (Text(group.name), Share(0)))
  var rng = random.new(seed), order = copy items
  for _ in 0..turns {
    rng.shuffle(edit order)
    for position, earns in attention.first_items(order.size) {
      shares[order[position].group] += Share.units(earns.units)
    }
  }

  shares.map((group, share) => (group, share))
}

// This doesn't depend on the rule for the order: the shares are known to be possible, because some
// rota meets them. A group may have any number of items, and the attention may have any shape.
test "with close scores, any shares that a rota could meet are tracked" (
  groups: [Group; 6],
  earnings: [Weight; 6],
  turns: Turns,
  seed: u8,
) {
  size = each(2, 3, 6)
  items = List.filled_by(size, at => Item { id: "", group: groups[at].name, score: Score(-at) })
  attention = earnings[..size].map(earns => Attention(earns))
  shares = shares_of_a_rota(items, attention, turns, seed)
  var controller = Controller(settings_of(shares, attention, margin: 6))
  for _ in 0..100 {
    controller.record(controller.rank(items), seen: List.filled_by(size, position => position))
    expect shortfalls(controller).all(shortfall => shortfall <= attention.sum() * 2)
  }
}

type Depth = Int where 0 <= it <= 6

// Here each list is shown to the same three viewers, who read from the top to their own depths. So
// a position pays the same in every round, and again some rota meets the shares.
test "any shares that a rota could meet are tracked, however soon viewers stop" (
  groups: [Group; 6],
  earnings: [Weight; 6],
  depths: [Depth; 3],
  turns: Turns,
  seed: u8,
) {
  size = each(2, 3, 6)
  items = List.filled_by(size, at => Item { id: "", group: groups[at].name, score: Score(-at) })
  attention = earnings[..size].map(earns => Attention(earns))
  pays = List.filled_by(size, at => Attention(earnings[at] * depths.count(depth => at < depth)))
  shares = shares_of_a_rota(items, pays, turns, seed)
  var controller = Controller(settings_of(shares, attention, margin: 6))
  for _ in 0..100 {
    ranking = controller.rank(items)
    for depth in depths {
      controller.record(ranking, seen: List.filled_by(min(depth, size), position => position))
    }

    expect shortfalls(controller).all(shortfall => shortfall <= attention.sum() * 2 * depths.size)
  }
}

// The other tests trust the accounts, so this one works out the promises for itself. An error that
// leans one way grows with the rounds, and one that doesn't grows with their square root.
test "rounding favors no group, whichever lists are repeated" (
  shares: [Share; 4],
  millionths: u16,
  lists: [[Group; 3]; 2],
) {
  named = Group.all.map(group => (Text(group.name), shares[Int(group)]))
  var controller = Controller(settings_of(named, [Attention.units(millionths)], margin: 0))
  var promised = [0.0; 4]
  for round in 0..900 {
    groups = lists[round % 2]
    present = Set.of(groups).keys()
    whole = present.sum(group => F64(shares[Int(group)]))
    if whole == 0.0 { continue }

    items = groups.map(group => Item { id: "", group: group.name, score: Score(Int(group)) })
    controller.record(controller.rank(items), seen: [0])
    for group in present {
      promised[Int(group)] += F64(millionths) * F64(shares[Int(group)]) / whole
    }
  }

  for group in Group.all {
    due = F64(controller.accounts()[group.name].due.units)
    expect (due - promised[Int(group)]).abs() <= 4.0 * 900.0.sqrt()
  }
}
