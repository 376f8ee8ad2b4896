// Decides how much of each shortfall is carried into the next period.
import ./rounding

// Returns the part of each shortfall that's carried. The groups that are behind carry as much in
// all as those that are ahead, and none carries more than the limit. The same seed and stream give
// the same parts.
pub fn carry(shortfalls: [Int], limit: Int?, seed: Int, stream: Int) -> List<Int> {
  proved require (limit else 0) >= 0
  proved require shortfalls.sum(shortfall => max(shortfall, 0)) <= Int.max_value()
  proved require shortfalls.sum(shortfall => max(-shortfall, 0)) <= Int.max_value()

  claims = shortfalls.map(shortfall => max(min(shortfall, limit else shortfall), 0))
  leads = shortfalls.map(shortfall => max(-shortfall, 0))
  total = min(claims.sum(), leads.sum())

  // If nobody has a claim, or nobody has a lead, nothing is carried.
  behind = rounding.split(total, claims, seed, stream) else return List.filled(shortfalls.size, 0)
  ahead = rounding.split(total, leads, seed, stream) else return List.filled(shortfalls.size, 0)
  List.filled_by(shortfalls.size, at => behind[at] - ahead[at])
}
