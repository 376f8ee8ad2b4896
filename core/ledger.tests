fn ledger_of(shares: List<(Text, Share)>) -> Ledger { Ledger.new(Map.of_pairs(shares), Map()) }

fn Ledger.enter(edit self, earned: List<(Text, Attention)>) { @settle(Map.of_pairs(earned)) }

test "each group is due its share of what was seen" {
  var ledger = ledger_of([("a", 0.75), ("b", 0.25)])
  ledger.enter([("a", 1), ("b", 1)])
  ledger.enter([("b", 0), ("a", 4)])
  expect ledger.accounts["a"] == Account { due: 4.5, received: 5 }
  expect ledger.accounts["b"] == Account { due: 1.5, received: 1 }
  expect ledger.shortfalls() == [-0.5, 0.5]
}

test "the groups that are present divide an absent group's share" {
  var ledger = ledger_of([("a", 3), ("b", 1), ("away", 6)])
  ledger.enter([("a", 0), ("b", 2)])
  expect ledger.shortfalls() == [1.5, -1.5, 0]
}

test "rounding loses no attention" {
  var ledger = ledger_of([("a", 1), ("b", 1), ("c", 1)])
  ledger.enter([("a", 1), ("b", 0), ("c", 0)])
  expect ledger.accounts.map((_, account) => account.due).sorted() == [0.333333, 0.333333, 0.333334]
  expect ledger.shortfalls().sum() == 0
}

test "nobody falls behind when no eligible group was promised anything" {
  var ledger = ledger_of([("a", 0), ("b", 0), ("away", 1)])
  ledger.enter([("a", 2), ("b", 1)])
  expect ledger.accounts["a"] == Account { due: 2, received: 2 }
  expect ledger.shortfalls() == [0, 0, 0]
}

test "a round that the accounts can't hold changes nothing" {
  most = Attention.units(Int.max_value())
  var ledger = ledger_of([("a", 1), ("b", 1)])
  expect ledger.enter([("a", most), ("b", 1)]) fails Full {}
  ledger.enter([("a", most), ("b", 0)])
  before = ledger.accounts
  expect ledger.enter([("a", 0), ("b", 0.000001)]) fails Full {}
  expect ledger.accounts == before
}
