// An item that's marked as not to be boosted never passes another.
import exposure { Attention, Controller, Item, Ranking }
import json
import ./helpers { accounts_of, equal_shares, ids, items_of, shortfalls }

// Returns a controller in which b and c are this far behind, and a is ahead by their sum.
fn behind(b: Attention, c: Attention = 0, attention: [Attention] = [1, 0.5, 0.25]) -> Controller {
  Controller.resume(equal_shares(3, attention), accounts_of([(0, 0, b + c), (0, b, 0), (0, c, 0)]))
}

fn marked_in(ranking: Ranking) -> List<Text> {
  ranking.placements
    .filter(placement => placement.item.no_boost)
    .map(placement => placement.item.id)
}

test "a ranking gives each item back with its mark, which survives JSON" {
  ranking = behind(b: 2, c: 1).rank(items_of("a1=0.9 b1=0.89(m) c1=0.88"))
  read_back = json.decode<Ranking>(json.encode(ranking))
  expect read_back == ranking and marked_in(read_back) == ["b1"]

  saved = `{"id":"b1","group":"b","score":0.890000000,"no_boost":true}`
  expect json.encode(json.decode<Item>(saved)) == saved
}

test "an item and a ranking that were saved before there were marks are unmarked" {
  item = json.decode<Item>(`{"id":"b1","group":"b","score":0.880000000}`)
  ranking = json.decode<Ranking>(concat([
    `{"placements":[{"item":{"id":"b1","group":"b","score":0.880000000},"plain_position":1,`,
    `"boost":0.020000000},{"item":{"id":"a1","group":"a","score":0.900000000},"plain_position":0,`,
    `"boost":0.000000000}],"relevance_lost":0.006666667,"accounts":{`,
    `"a":{"brought_forward":0.000000,"due":0.000000,"received":2.000000},`,
    `"b":{"brought_forward":0.000000,"due":2.000000,"received":0.000000}},"period":1}`,
  ]))

  expect not item.no_boost and marked_in(ranking).is_empty()

  var controller = behind(b: 2)
  expect controller.rank(items_of("a1=0.9") + [item]).placements == ranking.placements
  controller.record(ranking, seen: [0, 1])
  expect ids(ranking) == "b1 a1" and shortfalls(controller) == [-1.75, 1.75, 0]
}
