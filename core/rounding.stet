// Divides an amount into whole parts, without favoring any of them.
//
// A fixed rule, such as the largest remainder, rounds the same parts down every time, so a group's
// error would grow with each round. Here a part is rounded up by lot, with its fraction as its
// chance.
import random

// Returns a part for each weight, or none if the weights are all 0. The same seed and stream give
// the same parts.
pub fn split(amount: Int, weights: [Int], seed: Int, stream: Int = 0) -> List<Int>? {
  proved require amount >= 0 and every weight in weights { weight >= 0 }

  claim (result is none) == (weights.sum() == 0)
  claim if result is some(parts) { is_split(parts, amount, weights) }

  var whole: i128 = 0
  for weight in weights { whole += weight }

  if whole == 0 { return none }

  // The weights may add up to more than one draw can cover.
  var rng = random.stream(seed, stream)
  draw = i128(rng.next() >> 1) * (1 << 64) + rng.next()
  split_from(draw % whole, amount, weights, whole)
}

// Rounds each part down, and carries what's left over into the next. The carry begins at `start`.
fn split_from(start: i128, amount: Int, weights: [Int], whole: i128) -> List<Int> {
  proved require amount >= 0 and every weight in weights { weight >= 0 }
  proved require whole == weights.sum() and 0 <= start < whole
  proved require whole <= weights.size * Int.max_value()

  claim is_split(result, amount, weights)

  var parts = List<Int>(), carry = start
  for at, weight in weights {
    invariant parts.size == at and 0 <= carry < whole
    invariant parts.sum() * whole + carry == start + amount * weights[..at].sum()

    exact = i128(amount) * weight + carry
    parts.push(Int(exact / whole))
    carry = exact % whole
  }

  parts
}

// Whether the parts add up to the amount, and each is its weight's part of it.
pub spec fn is_split(parts: [Int], amount: Int, weights: [Int]) -> Bool {
  parts.size == weights.size
    and parts.sum() == amount
    and every at, part in parts { is_rounded(part, amount, weights[at], weights.sum()) }
}

// Whether `part` is the amount times `weight` over `whole`, rounded up or down.
pub spec fn is_rounded(part: Int, amount: Int, weight: Int, whole: Int) -> Bool {
  part >= 0 and (part - 1) * whole < amount * weight < (part + 1) * whole
}
