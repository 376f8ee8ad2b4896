import exposure {
  Account, Attention, Balance, Controller, Counts, Item, Margin, Ranking, Score, Settings, Share,
  Statement,
}
import json

pub fn settings_of(
  shares: List<(Text, Share)>,
  attention: [Attention],
  margin: Margin = 0.1,
) -> Settings {
  Settings { shares: Map.of_pairs(shares), attention, margin }
}

const letters: List<Text> = ["a", "b", "c", "d", "e", "f"]

// Gives equal shares to this many groups, named a, b and so on.
pub fn equal_shares(groups: Size, attention: [Attention], margin: Margin = 0.05) -> Settings {
  settings_of(letters[..groups].map(group => (group, Share(1))), attention, margin)
}

// Makes accounts for a, b and so on, from each one's brought forward, due and received.
pub fn accounts_of(amounts: [(Balance, Attention, Attention)]) -> Map<Text, Account> {
  Map.of_pairs(List.filled_by(amounts.size, at => {
    (brought_forward, due, received) = amounts[at]
    (letters[at], Account { brought_forward, due, received })
  }))
}

// The shortfalls are -60, -20, 70 and 10.
pub fn four_accounts() -> Controller {
  Controller.resume(
    equal_shares(4, [1]),
    accounts_of([(0, 50, 110), (0, 30, 50), (0, 70, 0), (0, 20, 10)]),
  )
}

// Returns a controller in which b and c are this far behind, and a is ahead by their sum.
pub fn behind(
  b: Balance,
  c: Balance = 0,
  attention: [Attention] = [1, 0.5, 0.25],
  counts: [Counts] = [],
) -> Controller {
  accounts = accounts_of([(-b - c, 0, 0), (b, 0, 0), (c, 0, 0)])
  Controller.resume(equal_shares(3, attention), accounts, counts)
}

// Reads items written as "a1=0.9 b1=0.8(m)". The first letter of an item's id is its group, and
// "(m)" marks it as not to be boosted.
pub fn items_of(text: Str) -> List<Item> {
  text.words().map(word => {
    (id, score) = word.trim_suffix("(m)").cut('=')
    Item {
      id,
      group: id[..1],
      score: Score.read(score else "") else panic("an item needs a score"),
      no_boost: word.ends_with("(m)"),
    }
  })
}

pub fn ids(ranking: Ranking) -> Text {
  ranking.placements.map(placement => placement.item.id).join(" ")
}

pub fn order_of(controller: Controller, items: Str) -> Text {
  ids(controller.rank(items_of(items)))
}

pub fn boosts(ranking: Ranking) -> List<Margin> {
  ranking.placements.map(placement => placement.boost)
}

pub fn shortfalls(controller: Controller) -> List<Balance> {
  controller.accounts().map((_, account) => account.shortfall())
}

pub fn carried(statement: Statement) -> List<Balance> {
  statement.groups.map((_, line) => line.carried)
}

pub fn written_off(statement: Statement) -> List<Balance> {
  statement.groups.map((_, line) => line.written_off)
}

pub fn counts_of(controller: Controller) -> Text {
  controller.counts().map(counts => "{counts}").join(", ")
}

// Shows the list once, to a viewer who sees the positions in `seen`, or else all of it.
pub fn show(edit controller: Controller, items: Str, seen: [Int]? = none) -> Ranking {
  ranking = controller.rank(items_of(items))
  all = List.filled_by(ranking.placements.size, position => position)
  controller.record(ranking, seen else all)
  ranking
}

pub fn after_1000_rounds(
  take controller: Controller,
  items: Str,
  seen: [Int]? = none,
) -> Controller {
  for _ in 0..1000 { _ = show(edit controller, items, seen) }
  controller
}

// Saves all of the controller as JSON, and resumes from that.
pub fn restart(controller: Controller) -> Controller {
  Controller.resume(
    json.decode<Settings>(json.encode(controller.settings())),
    json.decode<Map<Text, Account>>(json.encode(controller.accounts())),
    json.decode<List<Counts>>(json.encode(controller.counts())),
    json.decode<Int>(json.encode(controller.period())),
  )
}
