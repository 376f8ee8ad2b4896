import exposure { Attention, Balance, Margin, Score, Share, Weight }

fn attention_from(x: F64) -> Attention? { Attention.of(try Balance.from_float(x, :half_even)) }
fn share_from(x: F64) -> Share? { Share.of(try Weight.from_float(x, :half_even)) }
fn margin_from(x: F64) -> Margin? { Margin.of(try Score.from_float(x, :half_even)) }

test "a caller can make each kind of number from a float" {
  third = 1.0 / 3.0
  expect attention_from(third) == 0.333333
  expect share_from(third) == 0.333333
  expect margin_from(third) == 0.333333333
}

test "a float that's negative, too large or not a number gives none" {
  x = each(-0.5, 1e13, F64.infinity(), 0.0 / 0.0)
  expect attention_from(x) is none and share_from(x) is none and margin_from(x) is none
}
