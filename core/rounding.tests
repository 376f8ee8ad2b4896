type Small = Int where 0 <= it <= 9

test "over all the possible draws, each part's mean is exact" (amount: u8, drawn: List<Small>) {
  weights = drawn.map(weight => Int(weight))
  whole = weights.sum()
  var totals = List.filled(weights.size, 0)
  for start in 0..whole {
    for at, part in split_from(start, amount, weights, whole) { totals[at] += part }
  }

  expect totals == weights.map(weight => weight * amount)
}

test "the largest amount and weights are split exactly" {
  most = Int.max_value()
  parts = split(most, [most, 0, most, most], seed: each(0..20)) else panic("there's a weight")
  expect parts.sorted() == [0, most / 3, most / 3, most / 3 + 1] and parts[1] == 0
}
