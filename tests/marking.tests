// An item that's marked as not to be boosted never passes another.
import exposure { Account, Controller, Item, Ranking }
import json
import ./helpers {
  behind, boosts, counts_of, equal_shares, ids, items_of, order_of, shortfalls, show,
}

fn marked_in(ranking: Ranking) -> List<Text> {
  ranking.placements
    .filter(placement => placement.item.no_boost)
    .map(placement => placement.item.id)
}

test "a marked item isn't lifted for its group" {
  marked = behind(b: 2).rank(items_of("a1=0.9 b1=0.88(m)"))
  expect ids(marked) == "a1 b1" and boosts(marked) == [0, 0] and marked.relevance_lost == 0

  unmarked = behind(b: 2).rank(items_of("a1=0.9 b1=0.88"))
  expect ids(unmarked) == "b1 a1" and boosts(unmarked) == [0.02, 0]
}

test "another group's item may pass a marked one" {
  ranking = behind(b: 2, c: 1).rank(items_of("a1=0.9 b1=0.89(m) c1=0.88"))
  expect ids(ranking) == "c1 a1 b1" and boosts(ranking) == [0.02, 0, 0]
  expect ranking.relevance_lost == 0.007142857
}

test "a better item of the same group is still lifted" {
  expect order_of(behind(b: 2), "a1=0.9 b1=0.89 b2=0.88(m)") == "b1 a1 b2"
  expect order_of(behind(b: 2), "a1=0.9 b1=0.89 b2=0.88") == "b1 b2 a1"
}

test "a marked item competes once it's the first that's left" {
  expect order_of(behind(b: 2, c: 1), "a1=0.99 b1=0.89(m) c1=0.88") == "a1 b1 c1"
  expect order_of(behind(b: 1, c: 2), "a1=0.99 b1=0.89(m) c1=0.88") == "a1 c1 b1"
  expect order_of(behind(b: 2, attention: [0.5, 1]), "b1=0.9(m) a1=0.88") == "a1 b1"
}

test "a marked item stays below an equal one that was supplied before it" {
  expect order_of(behind(b: 2), "a1=0.9 b1=0.9(m)") == "a1 b1"
  expect order_of(behind(b: 2), "b1=0.9(m) a1=0.9") == "b1 a1"
}

test "a marked item doesn't pass one that's waiting" {
  expect order_of(behind(b: 2, attention: [0.5, 1]), "b1=0.9 a1=0.88(m)") == "b1 a1"
  expect order_of(behind(b: 2, attention: [0.5, 1]), "b1=0.9 a1=0.88") == "a1 b1"
}

test "a marked item isn't counted among those that could wait" {
  // If b1 counted, it would be the one to wait, and c1 would take the top.
  controller = behind(b: 2, c: 1, attention: [0.5, 1, 0.25])
  expect order_of(controller, "c1=0.9 a1=0.89 b1=0.88(m)") == "a1 c1 b1"
}

test "a marked item holds back the rest of its group, and no other that's behind" {
  expect order_of(behind(b: 2), "a1=0.9 b1=0.89(m) b2=0.88") == "a1 b1 b2"
  expect order_of(behind(b: 2), "a1=0.9 b1=0.89(m) b2=0.89") == "a1 b1 b2"
  expect order_of(behind(b: 2, c: 1), "a1=0.9 b1=0.89(m) b2=0.88 c1=0.87") == "c1 a1 b1 b2"
  expect order_of(behind(b: 2), "a1=0.9 b1=0.89(m) a2=0.88 b2=0.87") == "a1 b1 b2 a2"
}

test "a marked item is only passed if one of the two groups is behind" {
  items = "b1=0.9 c1=0.89(m) a1=0.88"
  expect order_of(behind(b: 2, attention: [0.5, 1, 1]), items) == "b1 c1 a1"
  expect order_of(behind(b: 2, c: 1, attention: [0.5, 1, 1]), items) == "a1 b1 c1"
}

test "an item that's held back still counts among those that could wait" {
  controller = behind(b: 2, c: 1, attention: [0.5, 1, 0.25, 0.25])
  expect order_of(controller, "c1=0.9 b1=0.89(m) b2=0.88 a1=0.87") == "c1 b1 b2 a1"
}

test "the accounts and the counts take no notice of a mark" {
  var controller = Controller(equal_shares(3, [1, 0.5, 0.25]))
  for _ in 0..4 {
    expect ids(show(edit controller, "a1=0.9 b1=0.88(m)")) == "a1 b1"
  }

  expect controller.accounts()["b"] == Account { due: 3, received: 2 }
  expect counts_of(controller) == "4 of 4, 4 of 4, 0 of 0"
  expect order_of(controller, "a1=0.9 b1=0.88") == "b1 a1"
}

test "a ranking gives each item back with its mark, which survives JSON" {
  ranking = behind(b: 2, c: 1).rank(items_of("a1=0.9 b1=0.89(m) c1=0.88"))
  read_back = json.decode<Ranking>(json.encode(ranking))
  expect read_back == ranking and marked_in(read_back) == ["b1"]

  saved = `{"id":"b1","group":"b","score":0.890000000,"no_boost":true}`
  expect json.encode(json.decode<Item>(saved)) == saved
}

test "strict reading refuses a misspelled mark, which ordinary reading skips" {
  misspelled = `{"id":"b1","group":"b","score":0.89,"noBoost":true}`
  expect json.decode_strict<Item>(misspelled) fails json.Error { .. }
  expect json.decode_strict<List<Item>>("[{misspelled}]") fails json.Error { .. }
  expect not json.decode<Item>(misspelled).no_boost

  marked = `{"id":"b1","group":"b","score":0.89,"no_boost":true}`
  unmarked = `{"id":"b1","group":"b","score":0.89}`
  expect json.decode_strict<Item>(marked).no_boost
  expect not json.decode_strict<Item>(unmarked).no_boost
  expect json.decode_strict<List<Item>>("[{marked},{unmarked}]") == items_of("b1=0.89(m) b1=0.89")
}

test "an item and a ranking that were saved before there were marks are unmarked" {
  item = json.decode<Item>(`{"id":"b1","group":"b","score":0.880000000}`)
  ranking = json.decode<Ranking>(concat([
    `{"placements":[{"item":{"id":"b1","group":"b","score":0.880000000},"plain_position":1,`,
    `"boost":0.020000000},{"item":{"id":"a1","group":"a","score":0.900000000},"plain_position":0,`,
    `"boost":0.000000000}],"relevance_lost":0.006666667,"accounts":{`,
    `"a":{"brought_forward":0.000000,"due":0.000000,"received":2.000000},`,
    `"b":{"brought_forward":0.000000,"due":2.000000,"received":0.000000}},"period":1}`,
  ]))

  expect not item.no_boost and marked_in(ranking).is_empty()

  var controller = behind(b: 2)
  expect controller.rank(items_of("a1=0.9") + [item]).placements == ranking.placements
  controller.record(ranking, seen: [0, 1])
  expect ids(ranking) == "b1 a1" and shortfalls(controller) == [-1.75, 1.75, 0]
}
