// Counts how often each position is shown and seen, and compares positions by what they're worth.
import json { Json }
import ./ledger { Attention }

// How many recorded showings had an item at a position, and in how many of those it was seen.
pub type Counts { pub readonly seen: Int, pub readonly shown: Int }
  where 0 <= seen <= shown, "seen must be from 0 to shown"

pub Counts is Json
pub Counts is Equal

pub Counts is Shown {
  fn text(self) -> Text { "{@seen} of {@shown}" }
}

// Returns none if a count is negative, or if more were seen than shown.
pub fn Counts.of(seen: Int, shown: Int) -> Counts? {
  claim (result is not none) == (0 <= seen <= shown)
  claim if result is some(counts) { counts.seen == seen and counts.shown == shown }

  if 0 <= seen <= shown { Counts { seen, shown } } else { none }
}

pub const never_shown = Counts { seen: 0, shown: 0 }
pub const never_seen = Counts { seen: 0, shown: 1 }

// Among positions that are never seen, none is better than another.
claim every earns: Attention {
  every other_earns: Attention { not is_better(earns, never_seen, other_earns, never_seen) }
}

// Enters one showing of a list, which has an entry in `was_seen` for each of its positions.
pub fn enter(edit counts: [Counts], was_seen: [Bool]) {
  claim every at, after in counts {
    is_counted((old counts)[at], after, at < was_seen.size, was_seen.get(at) == true)
  }

  for at, is_seen in was_seen.first_items(counts.size) {
    Counts { seen, shown } = counts[at]

    // Saved counts may be as large as an Int goes. They stop there, so the report is still
    // accepted.
    if shown == Int.max_value() { continue }
    counts[at] = Counts { seen: if is_seen { seen + 1 } else { seen }, shown: shown + 1 }
  }
}

// Returns whether a position is better than another, so that an item may wait for it.
pub fn beats(earns: Attention, counts: Counts, other_earns: Attention, other: Counts) -> Bool {
  claim never panics
  claim result == is_better(earns, counts, other_earns, other)

  if earns <= other_earns { return false }
  (seen, shown) = counts.rate()
  (other_seen, other_shown) = other.rate()

  // These are the rates over one denominator. They often settle it, which spares the products.
  rate = i128(seen) * other_shown
  other_rate = i128(other_seen) * shown
  if rate >= other_rate { return seen > 0 }
  product(rate, earns.units) > product(other_rate, other_earns.units)
}

// Returns what a position is worth, rounded down to a millionth.
pub fn worth(earns: Attention, counts: Counts) -> Attention {
  claim never panics
  claim result <= earns
  claim result.units
    == if counts.shown == 0 { earns.units } else { earns.units * counts.seen / counts.shown }

  (seen, shown) = counts.rate()
  Attention.units(Int(i128(earns.units) * seen / shown))
}

// Returns how often the position is seen, as a fraction.
fn Counts.rate(self) -> (Int, Int) {
  if @shown == 0 { (1, 1) } else { (@seen, @shown) }
}

const base: i128 = 1 << 63

// The product may be too large for an i128, so this returns its quotient and remainder by `base`.
fn product(wide: i128, factor: Int) -> (i128, i128) {
  proved require 0 <= wide < base * base and factor >= 0

  claim never panics
  claim result.0 * base + result.1 == wide * factor and 0 <= result.1 < base

  high = wide / base * factor
  low = wide % base * factor
  (high + low / base, low % base)
}

// Made-up counts, for as many positions, under which no item waits. An item only waits for a
// position that's worth more, and one that's never seen is worth nothing. So the usual rule gives
// the order in which no item waits, if it's given these in place of the real counts.
pub spec fn counts_without_waiting(counts: [Counts]) -> [Counts] { counts.map(_ => never_seen) }

// Whether `after` is right for a position that had the counts `before` one showing.
pub spec fn is_counted(before: Counts, after: Counts, was_shown: Bool, was_seen: Bool) -> Bool {
  if was_shown and before.shown < Int.max_value() {
    after.shown == before.shown + 1 and after.seen == before.seen + if was_seen { 1 } else { 0 }
  } else {
    after == before
  }
}

// Whether a position earns more than another when it's seen, and is worth more too. Its worth is
// its attention times `seen` over `shown`, or just its attention if it has never been shown.
pub spec fn is_better(
  earns: Attention,
  counts: Counts,
  other_earns: Attention,
  other: Counts,
) -> Bool {
  (seen, shown) = if counts.shown == 0 { (1, 1) } else { (counts.seen, counts.shown) }
  (other_seen, other_shown) = if other.shown == 0 { (1, 1) } else { (other.seen, other.shown) }
  earns > other_earns and earns.units * seen * other_shown > other_earns.units * other_seen * shown
}
