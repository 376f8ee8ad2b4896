// Decides how much of each shortfall is carried into the next period.
import ./rounding

// Returns the part of each shortfall that's carried. The groups that are behind carry as much in
// all as those that are ahead, and none carries more than the limit. The same seed and stream give
// the same parts.
pub fn carry(shortfalls: [Int], limit: Int?, seed: Int, stream: Int) -> List<Int> {
  proved require (limit else 0) >= 0
  proved require shortfalls.sum(shortfall => max(shortfall, 0)) <= Int.max_value()
  proved require every shortfall in shortfalls { -shortfall <= Int.max_value() }

  claim result.size == shortfalls.size and result.sum() == 0
  claim every at, part in result { is_harmless(part, shortfalls[at], limit) }
  claim result.sum(part => max(part, 0)) <= Int.max_value()
  claim is_carried(result, shortfalls, limit)

  claims = shortfalls.map(shortfall => max(min(shortfall, limit else shortfall), 0))
  leads = shortfalls.map(shortfall => max(-shortfall, 0))
  prove identical(claims, shortfalls.map(shortfall => claim_of(shortfall, limit)))
  prove identical(leads, shortfalls.map(shortfall => max(-shortfall, 0)))
  proof sum_le(shortfalls, shortfall => claim_of(shortfall, limit), shortfall => max(shortfall, 0))
  total = Int(min(claims.sum(amount => i128(amount)), leads.sum(amount => i128(amount))))

  // If nobody has a claim, or nobody has a lead, nothing is carried.
  behind = rounding.split(total, claims, seed, stream) else return List.filled(shortfalls.size, 0)
  ahead = rounding.split(total, leads, seed, stream) else return List.filled(shortfalls.size, 0)
  prove every at, part in behind { 0 <= part <= claims[at] }
  prove every at, part in ahead { 0 <= part <= leads[at] }

  parts = List.filled_by(shortfalls.size, at => behind[at] - ahead[at])
  prove identical(parts.map(part => max(part, 0)), behind)
  prove identical(parts.map(part => max(-part, 0)), ahead)
  parts
}

// Whether `part` is between 0 and the shortfall, and no more than the limit.
pub spec fn is_harmless(part: Int, shortfall: Int, limit: Int?) -> Bool {
  min(shortfall, 0) <= part <= max(shortfall, 0) and part <= (limit else part)
}

// Whether each side carries the lesser of the claims and the leads, and divides that in proportion.
pub spec fn is_carried(parts: [Int], shortfalls: [Int], limit: Int?) -> Bool {
  claims = shortfalls.map(shortfall => claim_of(shortfall, limit))
  leads = shortfalls.map(shortfall => max(-shortfall, 0))
  total = min(claims.sum(), leads.sum())
  if total == 0 { return parts.all(part => part == 0) }
  rounding.is_split(parts.map(part => max(part, 0)), total, claims)
    and rounding.is_split(parts.map(part => max(-part, 0)), total, leads)
}

spec fn claim_of(shortfall: Int, limit: Int?) -> Int {
  if shortfall <= 0 { return 0 }
  if limit is some(most) and most < shortfall { most } else { shortfall }
}
