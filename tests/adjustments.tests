import exposure { Attention, Controller, Item, Score }
import ./helpers { behind, boosts, ids, items_of, settings_of, show }

// Returns a controller in which b is owed half of the first position.
fn after_one_view_of_a(attention: [Attention]) -> Controller {
  var controller = Controller(settings_of([("a", 1), ("b", 1)], attention))
  controller.record(controller.rank(items_of("a1=9 b1=1")), seen: [0])
  controller
}

test "a ranking says what was moved, and what that cost" {
  ranking = after_one_view_of_a([1, 0.6, 0.4]).rank(items_of("b2=0.1 a1=0.9 b1=0.82 a2=0.85"))
  expect ids(ranking) == "b1 a1 a2 b2"
  expect ranking.placements.map(placement => placement.plain_position) == [2, 0, 1, 3]
  expect boosts(ranking) == [0.08, 0, 0, 0]

  // That's (0.08 * 1 - 0.05 * 0.6 - 0.03 * 0.4) / 2.
  expect ranking.relevance_lost == 0.019
}

test "positions that the list doesn't fill have no weight" {
  expect after_one_view_of_a([3, 1, 1]).rank(items_of("a1=0.9 b1=0.8")).relevance_lost == 0.05
}

test "a list in score order has no adjustments" {
  ranking = after_one_view_of_a([1, 0.5]).rank(items_of(each("", "b1=0.9 a1=0.85", "a1=5 b1=1")))
  expect ranking.relevance_lost == 0
  expect ranking.placements.all(placement => placement.boost == 0)
}

test "a list gains relevance if its best item waits for a position that earns more" {
  ranking = behind(b: 2, attention: [0.5, 1]).rank(items_of("b1=0.9 a1=0.88"))
  expect ids(ranking) == "a1 b1"
  expect boosts(ranking) == [0.02, 0]
  expect ranking.relevance_lost == -0.006666667
}

test "half a billionth of lost relevance is rounded to the even one" {
  controller = behind(b: 2, attention: [3, 1])
  for (items, lost) in [("a1=0.900000001 b1=0.9", 0), ("a1=0.900000003 b1=0.9", 2)] {
    ranking = controller.rank(items_of(items))
    expect ids(ranking) == "b1 a1" and ranking.relevance_lost == Score.units(lost)
  }
}

test "items with the same id each come back, with their own adjustments" {
  of_a = Item { id: "x", group: "a", score: 0.9 }
  of_b = Item { id: "x", group: "b", score: 0.88 }
  ranking = behind(b: 2, attention: [1, 0.5, 0.25]).rank([of_a, of_b, of_b])
  expect ranking.placements.map(placement => placement.item) == [of_b, of_b, of_a]
  expect ranking.placements.map(placement => placement.plain_position) == [1, 2, 0]
  expect boosts(ranking) == [0.02, 0.02, 0]
  expect ranking.relevance_lost == 0.008571429
}

test "the largest attention and margin are measured exactly" {
  most = Attention.units(Int.max_value())
  highest = Score.units(Int.max_value())
  var controller = Controller(settings_of([("a", 1), ("b", 1)], [most], margin: highest))
  _ = show(edit controller, "a1=2 b1=1")
  ranking = controller.rank(items_of("b1=0") + [Item { id: "a1", group: "a", score: highest }])
  expect ranking.placements[0].boost == highest and ranking.relevance_lost == highest
}

test "positions whose attention an account couldn't hold are refused" {
  most = Attention.units(Int.max_value())
  expect Controller(settings_of([("a", 1)], [most, 0.000001])) fails :too_much_attention
}
