// A group that's behind is lifted, as far as the margin allows and until it's paid back.
import exposure { Controller, Item, Margin, Score }
import ./helpers { ids, items_of, order_of, settings_of, shortfalls, show }

// Returns a controller in which b is 0.25 behind a for each of the rounds.
fn after_rounds_led_by_a(rounds: Int, margin: Margin = 0.1) -> Controller {
  var controller = Controller(settings_of([("a", 1), ("b", 1)], [1, 0.5, 0.25], margin))
  for _ in 0..rounds { _ = show(edit controller, "a1=9 b1=1") }
  controller
}

test "two close rivals take turns at the top" {
  var controller = after_rounds_led_by_a(0)
  rounds = List.filled_by(4, _ => ids(show(edit controller, "a1=0.9 b1=0.89")))
  expect rounds == ["a1 b1", "b1 a1", "a1 b1", "b1 a1"]
  expect shortfalls(controller) == [0, 0]
}

test "a boost reaches exactly as far as the margin" {
  controller = after_rounds_led_by_a(1)
  expect order_of(controller, "a1=0.8 b1=0.7") == "b1 a1"
  expect order_of(controller, "a1=0.800000001 b1=0.7") == "a1 b1"
}

test "small gaps don't add up to a large one" {
  expect order_of(after_rounds_led_by_a(20), "a1=0.9 a2=0.82 b1=0.74") == "a1 b1 a2"
}

test "a boost ends once this list would pay the group back" {
  items = items_of("a1=0.99 a2=0.98 b1=0.97 b2=0.96 b3=0.95")
  expect ids(after_rounds_led_by_a(4).rank(items)) == "b1 a1 a2 b2 b3"
  expect ids(after_rounds_led_by_a(5).rank(items)) == "b1 b2 a1 a2 b3"
}

test "items past the last position with attention stay in score order" {
  items = items_of("a1=0.99 b1=0.98 b2=0.97 b3=0.96 b4=0.95")
  expect ids(after_rounds_led_by_a(20).rank(items)) == "b1 b2 b3 a1 b4"
}

test "a margin of 0 only breaks ties" {
  expect order_of(after_rounds_led_by_a(20, margin: 0), "a1=5 b1=5 a2=4 b2=3") == "b1 a1 a2 b2"
}

test "the group that's furthest behind goes first" {
  var controller = Controller(settings_of([("a", 1), ("b", 1), ("c", 2)], [1, 0.1, 0.05]))
  _ = show(edit controller, "a1=9 b1=5 c1=1")
  expect order_of(controller, "a1=0.99 b1=0.98 c1=0.97") == "c1 b1 a1"
}

test "scores at the ends of their range are compared correctly" {
  highest = Score.units(Int.max_value())
  items = [
    Item { id: "b1", group: "b", score: Score.units(Int.min_value()) },
    Item { id: "a1", group: "a", score: highest },
  ]

  var controller = Controller(settings_of([("a", 1), ("b", 1)], [1], margin: highest))
  _ = show(edit controller, "a1=2 b1=1")
  expect ids(controller.rank(items)) == "a1 b1"
}

test "nobody is boosted into a position that earns nothing" {
  var controller = Controller(settings_of([("a", 1), ("b", 1)], [1, 0, 0]))
  for _ in 0..4 { _ = show(edit controller, "a1=9 b1=1") }
  expect order_of(controller, "a1=0.99 a2=0.98 b1=0.97 b2=0.96") == "b1 a1 a2 b2"
}
