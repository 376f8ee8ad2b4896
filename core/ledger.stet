// Keeps the running account of the attention that each group was due, and that it received.
import json { Json }

// An amount of attention that may be negative, in whatever unit the user measures it in.
pub type Balance = Decimal(6)
pub type Attention = Balance where it >= 0

// A group's promise, relative to those of the other groups.
pub type Share = Decimal(6) where it >= 0

pub data Account is Json { due: Attention, received: Attention }

// Returns how far the group is behind its promise, which is negative if it's ahead.
pub fn Account.shortfall(self) -> Balance { @due - @received }

pub type Ledger {
  pub readonly shares: Map<Text, Share>,
  pub readonly accounts: Map<Text, Account>,

  // All the attention so far. While this fits in its type, so does every account.
  pub readonly total: Attention,
}

// The total would be more than an Attention can hold.
pub data Full {}

// Accounts in which the attention that was due isn't the attention that was received.
pub data Unbalanced {}

// Opens an account for each share. A group that's in `saved` carries on from there.
pub fn Ledger.new(take shares: Map<Text, Share>, saved: Map<Text, Account>) -> Ledger
    fails Full | Unbalanced {
  require every group, _ in saved { shares.has(group) }

  var accounts = Map<Text, Account>()
  for group, _ in shares {
    accounts[group] = saved.get(group) else Account { due: 0, received: 0 }
  }

  total = add_up(accounts.values().map(account => account.received)) else fail Full {}
  if add_up(accounts.values().map(account => account.due)) != total { fail Unbalanced {} }
  Ledger { shares, accounts, total }
}

// Enters one round. `earned` has the attention that each eligible group received, even if that's 0.
// The other groups are neither owed nor credited anything.
pub fn Ledger.settle(edit self, earned: Map<Text, Attention>) fails Full {
  require every group, _ in earned { @shares.has(group) }

  round = add_up(earned.values()) else fail Full {}
  total = @total.checked_add(round) else fail Full {}

  // If no eligible group was promised anything, each is due what it got, and none falls behind.
  weights = earned.map((group, _) => @shares[group].units)
  dues = Balance(round).split_by_weights(weights) else earned.map((_, got) => Balance(got))

  for at, due in dues {
    edit account = @accounts[earned.key_at(at)]
    account.due += due
    account.received += earned.value_at(at)
  }

  @total = total
}

// Returns none if the sum is more than an Attention can hold.
pub fn add_up(amounts: [Attention]) -> Attention? {
  var sum: Attention = 0
  for amount in amounts { sum = try sum.checked_add(amount) }
  sum
}
