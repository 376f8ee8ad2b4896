import exposure { Attention, Controller, Counts }
import json
import ./helpers { counts_of, items_of, settings_of, show }

fn three_positions() -> Controller { Controller(settings_of([("a", 1)], [1, 0, 0.5])) }

test "a position is counted once in each report, even if it earns nothing" {
  var controller = three_positions()
  ranking = controller.rank(items_of("a1=4 a2=3 a3=2 a4=1"))
  expect counts_of(controller) == "0 of 0, 0 of 0, 0 of 0"

  // Position 3 is past the attention list, so it has no counts.
  controller.record(ranking, seen: [1, 3, 1, 0])
  expect counts_of(controller) == "1 of 1, 1 of 1, 0 of 1"
  controller.record(ranking, seen: [])
  expect counts_of(controller) == "1 of 2, 1 of 2, 0 of 2"
}

test "a short ranking leaves the later positions' counts alone" {
  var controller = three_positions()
  for items in ["", "a1=1", "a1=2 a2=1"] { _ = show(edit controller, items) }
  expect counts_of(controller) == "2 of 2, 1 of 1, 0 of 0"
}

test "a refused report counts nothing, whatever the reason" {
  var controller = Controller(settings_of([("a", 1)], [Attention.units(Int.max_value())]))
  ranking = show(edit controller, "a1=1")
  foreign = Controller(settings_of([("z", 1)], [1])).rank(items_of("z1=1"))
  expect controller.record(ranking, seen: [0, 1]) fails :no_such_position(1)
  expect controller.record(foreign, seen: [0]) fails :unknown_group("z")
  expect controller.record(ranking, seen: [0]) fails :too_much_attention
  expect counts_of(controller) == "1 of 1"
}

test "counts that are negative, or have more seen than shown, are refused" {
  (seen, shown) = each((3, 2), (1, 0), (-1, 2), (0, -1), (-2, -1))
  expect Counts.of(seen, shown) is none
  expect json.try_decode<Counts>("\{\"seen\":{seen},\"shown\":{shown}}") is none
}

// Callers keep these across upgrades, so a renamed field would lose their counts.
const saved = `[{"seen":2,"shown":2},{"seen":1,"shown":3}]`

test "counts are saved as a list, from the top position" {
  counts = json.decode<List<Counts>>(saved)
  expect counts[1] == Counts.of(seen: 1, shown: 3)
  expect json.encode(counts) == saved
  expect json.try_decode<Counts>(each(`{"seen":0}`, `{"shown":2}`)) is none
}

fn resumed(attention: [Attention], counts: Str) -> Controller {
  Controller.resume(settings_of([("a", 1)], attention), Map(), json.decode<List<Counts>>(counts))
}

test "with new settings, counts stay with their positions" {
  expect counts_of(resumed([1], saved)) == "2 of 2"
  expect counts_of(resumed([0, 5], saved)) == "2 of 2, 1 of 3"
  expect counts_of(resumed([1, 1, 1], saved)) == "2 of 2, 1 of 3, 0 of 0"
}

test "counts that can't grow stay as they are, and the report is still accepted" {
  var controller = resumed([1, 1], `[{"seen":5,"shown":9223372036854775806}]`)
  for _ in 0..2 { _ = show(edit controller, "a1=2 a2=1") }
  expect counts_of(controller) == "6 of 9223372036854775807, 2 of 2"
  expect controller.accounts()["a"].received == 4
}
