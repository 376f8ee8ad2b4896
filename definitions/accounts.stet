// The terms that the claims in exposure.stet use for the settings and the accounts.
part of exposure

// Whether the controller uses these settings, and has an account for each share and no other.
spec fn Controller.has_settings(self, settings: Settings) -> Bool {
  @margin == settings.margin
    and @attention == settings.attention
    and identical(@ledger.shares, settings.shares)
    and identical(@accounts().keys(), settings.shares.keys())
}

// Whether an account could hold all of this attention.
spec fn fits(attention: [Attention]) -> Bool {
  attention.sum(earns => earns.units) <= Int.max_value()
}

spec fn Controller.shortfall_of(self, item: Item) -> Int {
  account = @accounts().get(item.group) else return 0
  account.exact_shortfall()
}

spec fn Ranking.has_group(self, group: Text) -> Bool {
  @placements.any(placement => placement.item.group == group)
}

// The attention of the positions that were seen and that held an item of a group with a share.
spec fn seen_attention(
  placements: [Placement],
  shares: Map<Text, Share>,
  attention: [Attention],
  seen: [Int],
) -> Int {
  last = placements.last() else return 0
  at = placements.size - 1
  is_earned = shares.has(last.item.group) and seen.has(at) and at < attention.size
  seen_attention(placements[..at], shares, attention, seen)
    + if is_earned { attention[at].units } else { 0 }
}

// The attention of the positions that were seen and that held one of the group's items.
spec fn earned_by(
  group: Text,
  placements: [Placement],
  attention: [Attention],
  seen: [Int],
) -> Int {
  last = placements.last() else return 0
  at = placements.size - 1
  is_earned = last.item.group == group and seen.has(at) and at < attention.size
  earned_by(group, placements[..at], attention, seen)
    + if is_earned { attention[at].units } else { 0 }
}

// The sum of the shares of the groups that have an item in the list.
spec fn promised_to(placements: [Placement], shares: Map<Text, Share>) -> Int {
  last = placements.last() else return 0
  above = placements[..placements.size - 1]
  is_new = not above.any(placement => placement.item.group == last.item.group)
  promised_to(above, shares)
    + if is_new and shares.get(last.item.group) is some(share) { share.units } else { 0 }
}
