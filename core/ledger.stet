// Keeps the running account of the attention that each group was due, and that it received.
part proofs/ledger

import json { Json }
import ./carrying
import ./rounding

// An amount of attention that may be negative, in whatever unit the user measures it in.
pub type Balance = Decimal(6)
pub type Attention = Balance where it >= 0

// A group's promise, relative to those of the other groups.
pub type Weight = Decimal(6)
pub type Share = Weight where it >= 0

pub type Period = Int where it >= 1

// What's due and received covers only the open period.
pub data Account is Json { brought_forward: Balance = 0, due: Attention, received: Attention }

// Returns how far the group is behind its promise, which is negative if it's ahead.
pub fn Account.shortfall(self) -> Balance {
  claim -Int.max_value() <= result.units
  claim if @has_shortfall_in_range() { result.units == @exact_shortfall() }

  // A ledger's accounts are always in range. But a caller can make up one that isn't, and even that
  // mustn't panic.
  exact = i128(@brought_forward.units) + @due.units - @received.units
  Balance.units(Int(max(min(exact, Int.max_value()), -Int.max_value())))
}

// Returns the amount brought forward if it's positive, and otherwise 0.
fn Account.brought_behind(self) -> Attention { max(@brought_forward, 0) }

// A group's account as its period closed, and what became of its shortfall.
pub data StatementLine is Json {
  brought_forward: Balance,
  due: Attention,
  received: Attention,
  carried: Balance,
  written_off: Balance,
}

pub data Statement is Json { period: Int, groups: Map<Text, StatementLine> }

pub type Ledger {
  pub readonly shares: Map<Text, Share>,
  pub readonly accounts: Map<Text, Account>,
  pub readonly period: Period,

  // The open period's attention, and the sum of the positive amounts brought forward. While the two
  // together fit in an Attention, so does every account and shortfall.
  pub readonly total: Attention,
  pub readonly brought_behind: Attention,
}
  claim every group: Text { @shares.has(group) == @accounts.has(group) }
  claim identical(@accounts.keys(), @shares.keys())
  claim @accounts.values().sum(account => account.received) == @total
  claim @accounts.values().sum(account => account.due) == @total
  claim @accounts.values().sum(account => account.brought_forward.units) == 0
  claim brought_behind_in(@accounts) == @brought_behind.units
  claim @total.units + @brought_behind.units <= Int.max_value()

// The total, with the positive amounts brought forward, would be more than an Attention can hold.
pub data Full {}

// Accounts in which the attention that was due isn't the attention that was received.
pub data Unbalanced {}

// Accounts whose amounts brought forward don't add up to zero.
pub data UnbalancedBroughtForward {}

// Opens an account for each share. A group that's in `saved` carries on from there.
pub fn Ledger.new(
  take shares: Map<Text, Share>,
  saved: Map<Text, Account>,
  period: Period = 1,
) -> Ledger fails Full | Unbalanced | UnbalancedBroughtForward {
  require every group, _ in saved { shares.has(group) }

  spec received = saved.values().sum(account => account.received.units)
  spec due = saved.values().sum(account => account.due.units)
  spec brought_forward = saved.values().sum(account => account.brought_forward.units)
  spec has_room = received + brought_behind_in(saved) <= Int.max_value()
  claim (fails Full) == not has_room
  claim (fails UnbalancedBroughtForward) == (has_room and brought_forward != 0)
  claim succeeds == (has_room and brought_forward == 0 and due == received)

  claim if succeeds {
    identical(result.shares, old shares) and result.period == period
  }

  claim if succeeds {
    every group, account in result.accounts {
      if saved.has(group) { account == saved[group] } else { account.is_zero() }
    }
  }

  var accounts = Map<Text, Account>()
  for group, _ in shares {
    accounts[group] = saved.get(group) else Account { due: 0, received: 0 }
  }

  proof saved_column_sum(accounts, saved, account => account.received.units)
  proof saved_column_sum(accounts, saved, account => account.due.units)
  proof saved_column_sum(accounts, saved, account => account.brought_forward.units)
  proof saved_column_sum(accounts, saved, account => max(account.brought_forward.units, 0))

  total = add_up(accounts.values().map(account => account.received)) else fail Full {}
  brought_behind = add_up(accounts.values().map(account => account.brought_behind()))
    else fail Full {}
  if total.checked_add(brought_behind) is none { fail Full {} }
  if accounts.values().sum(account => i128(account.brought_forward.units)) != 0 {
    fail UnbalancedBroughtForward {}
  }

  if add_up(accounts.values().map(account => account.due)) != total { fail Unbalanced {} }
  Ledger { shares, accounts, period, total, brought_behind }
}

// Returns each group's shortfall, in the order of the accounts.
pub fn Ledger.shortfalls(self) -> List<Balance> {
  claim result.size == @accounts.size
  claim every at, account in @accounts.values() { result[at].units == account.exact_shortfall() }

  // The ceiling keeps each shortfall in range, so none is cut off.
  proof shortfalls_fit(self)
  @accounts.map((_, account) => account.shortfall())
}

// Enters one round. `earned` has the attention that each eligible group received, even if that's 0.
// The other groups are neither owed nor credited anything.
pub fn Ledger.settle(edit self, earned: Map<Text, Attention>) fails Full {
  proved require every group, _ in earned { @shares.has(group) }

  claim never panics
  claim fails == (earned.values().sum(got => got.units) > (old self).room())
  claim if fails { identical(self, old self) }
  claim identical(@shares, old @shares) and @period == old @period
  claim every group: Text {
    earned.has(group) or @accounts.get(group) == (old @accounts).get(group)
  }

  claim if succeeds {
    every group, got in earned {
      @accounts[group].received == (old @accounts)[group].received + got
    }
  }

  claim every group, account in @accounts {
    account.brought_forward == (old @accounts)[group].brought_forward
  }

  spec promised = earned.keys().sum(group => (old @shares)[group].units)
  claim if succeeds { @total == old @total + earned.values().sum() }
  claim if succeeds {
    every group, got in earned {
      is_fair_due(
        @accounts[group].due.units - (old @accounts)[group].due.units,
        got.units,
        @total.units - old @total.units,
        @shares[group].units,
        promised,
      )
    }
  }

  round = add_up(earned.values()) else fail Full {}
  total = @total.checked_add(round) else fail Full {}
  if total.checked_add(@brought_behind) is none { fail Full {} }

  prove every at in 0..earned.size { @shares.has(earned.key_at(at)) }

  // The total is the seed, since it differs in every round that counts, and survives a restart.
  // Every period's total starts at 0, so each has a stream of its own.
  weights = List.filled_by(earned.size, at => @shares[earned.key_at(at)].units)
  parts = rounding.split(round.units, weights, seed: @total.units, stream: @period - 1)

  // If no eligible group was promised anything, each is due what it got, and none falls behind.
  dues = if parts is some(units) {
    units.map(part => Balance.units(part))
  } else {
    earned.map((_, got) => Balance(got))
  }

  prove weights.sum() == promised
  prove every at, due in dues {
    is_fair_due(due.units, earned.value_at(at).units, round.units, weights[at], promised)
  }

  prove dues.sum() == round and every due in dues { due >= 0 }

  for at, due in dues {
    invariant identical(@shares, old @shares) and @period == old @period
    invariant @total == old @total and @brought_behind == old @brought_behind
    invariant @accounts.values().sum(account => account.brought_forward.units) == 0
    invariant brought_behind_in(@accounts) == @brought_behind.units
    invariant every group: Text { @accounts.has(group) == (old @accounts).has(group) }
    invariant identical(@accounts.keys(), (old @accounts).keys())
    invariant @accounts.values().sum(account => account.due) == @total + dues[..at].sum()
    invariant @accounts.values().sum(account => account.received)
      == @total + earned.values()[..at].sum()
    invariant every group: Text {
      if earned.position(group) is some(i) and i < at {
        @accounts[group].due == (old @accounts)[group].due + dues[i]
          and @accounts[group].received == (old @accounts)[group].received + earned[group]
          and @accounts[group].brought_forward == (old @accounts)[group].brought_forward
      } else {
        @accounts.get(group) == (old @accounts).get(group)
      }
    }

    prove dues[at..].sum() >= due
    prove dues[..at].sum() + due <= round
    prove @accounts[earned.key_at(at)].due <= @accounts.values().sum(account => account.due)
    prove earned.values()[at..].sum() >= earned.value_at(at)
    prove earned.values()[..at].sum() + earned.value_at(at) <= round
    prove @accounts[earned.key_at(at)].received
      <= @accounts.values().sum(account => account.received)

    edit account = @accounts[earned.key_at(at)]
    account.due += due
    account.received += earned.value_at(at)
  }

  @total = total
}

// Closes the period, and opens the next with what's carried and without the retired groups.
pub fn Ledger.close(edit self, limit: Attention?, retire: [Text]) -> Statement {
  proved require @period < Int.max_value()

  claim (old self).closes_with(result, limit, retire)
  claim @follows(result)
  claim identical(
    @shares.entry_list(),
    (old @shares).entry_list().filter(entry => not retire.has(entry.key)),
  )

  statement = @statement(limit, retire)
  retired = Set.of(retire)
  self = Ledger.open_after(statement, @shares.filter((group, _) => not retired.has(group)))
  statement
}

// Returns the statement that closing the period would give.
fn Ledger.statement(self, limit: Attention?, retire: [Text]) -> Statement {
  claim @closes_with(result, limit, retire)
  claim result.groups.values().sum(line => max(line.carried.units, 0)) <= Int.max_value()

  proof shortfalls_fit(self)

  // A retired group has neither a claim nor a lead.
  retired = Set.of(retire)
  shortfalls = @accounts.map((group, account) => {
    if retired.has(group) { 0 } else { account.shortfall().units }
  })

  prove identical(shortfalls, @shortfalls_without(retire))
  proof sum_le(
    @accounts.entry_list(),
    entry => max(if retire.has(entry.key) { 0 } else { entry.value.exact_shortfall() }, 0),
    entry => max(entry.value.exact_shortfall(), 0),
  )

  // No report that earned anything has drawn this lot, since each was seeded by a smaller total.
  carried = carrying.carry(shortfalls, limit?.units, seed: @total.units, stream: @period - 1)

  var groups = Map<Text, StatementLine>()
  for at, amount in carried {
    invariant identical(groups.keys(), @accounts.keys()[..at])
    invariant every i in 0..at {
      groups.value_at(i).closes(@accounts.value_at(i))
        and groups.value_at(i).carried.units == carried[i]
    }

    groups[@accounts.key_at(at)] = @accounts.value_at(at).closed(Balance.units(amount))
  }

  proof line_sums(groups.values(), @accounts.values(), carried)
  prove every at in 0..groups.size { groups.key_at(at) == @accounts.key_at(at) }
  Statement { period: @period, groups }
}

fn Account.closed(self, carried: Balance) -> StatementLine {
  proved require @has_shortfall_in_range()
  proved require carrying.is_harmless(carried.units, @exact_shortfall(), none)

  claim result.closes(self) and result.carried == carried

  StatementLine {
    brought_forward: @brought_forward,
    due: @due,
    received: @received,
    carried,
    written_off: @shortfall() - carried,
  }
}

// Opens the period after a statement's, in which each share's account brings forward what it
// carried.
fn Ledger.open_after(statement: Statement, take shares: Map<Text, Share>) -> Ledger {
  spec lines = statement.groups.values()

  proved require 1 <= statement.period < Int.max_value()
  proved require every group, _ in shares { statement.groups.has(group) }
  proved require every group, line in statement.groups { shares.has(group) or line.carried == 0 }
  proved require lines.sum(line => line.carried.units) == 0
  proved require lines.sum(line => max(line.carried.units, 0)) <= Int.max_value()

  claim identical(result.shares, old shares) and result.follows(statement)

  var accounts = Map<Text, Account>()
  for group, _ in shares {
    accounts[group] = Account {
      brought_forward: statement.groups[group].carried,
      due: 0,
      received: 0,
    }
  }

  proof brought_sum(accounts, statement.groups, amount => amount)
  proof brought_sum(accounts, statement.groups, amount => max(amount, 0))

  brought_behind = accounts.values().sum(account => account.brought_behind())
  Ledger { shares, accounts, period: statement.period + 1, total: 0, brought_behind }
}

// Returns none if the sum is more than an Attention can hold.
pub fn add_up(amounts: [Attention]) -> Attention? {
  claim (result is none) == (amounts.sum(amount => amount.units) > Int.max_value())
  claim if result is some(sum) { sum == amounts.sum() }

  var sum: Attention = 0
  for amount in amounts { sum = try sum.checked_add(amount) }
  sum
}

pub spec fn Account.exact_shortfall(self) -> Int {
  @brought_forward.units + @due.units - @received.units
}

pub spec fn Account.has_shortfall_in_range(self) -> Bool {
  -Int.max_value() <= @exact_shortfall() <= Int.max_value()
}

pub spec fn Account.is_zero(self) -> Bool { @brought_forward == 0 and @due == 0 and @received == 0 }

// The sum of the positive amounts brought forward.
pub spec fn brought_behind_in(accounts: Map<Text, Account>) -> Int {
  accounts.values().sum(account => max(account.brought_forward.units, 0))
}

// How much more attention the open period can take.
pub spec fn Ledger.room(self) -> Int { Int.max_value() - @total.units - @brought_behind.units }

// Whether this is the statement of the ledger's open period.
pub spec fn Ledger.closes_with(
  self,
  statement: Statement,
  limit: Attention?,
  retire: [Text],
) -> Bool {
  lines = statement.groups.values()
  statement.period == @period
    and identical(statement.groups.keys(), @shares.keys())
    and lines.sum(line => line.carried.units) == 0
    and lines.sum(line => line.written_off.units) == 0
    and carrying.is_carried(
      lines.map(line => line.carried.units),
      @shortfalls_without(retire),
      limit?.units,
    )
    and every group, line in statement.groups {
      @accounts.get(group) is some(account)
        and line.closes(account)
        and carrying.is_harmless(line.carried.units, account.exact_shortfall(), limit?.units)
        and (line.carried == 0 or not retire.has(group))
    }
}

// Each group's shortfall, or 0 for one that's retired.
pub spec fn Ledger.shortfalls_without(self, retire: [Text]) -> [Int] {
  @accounts.entry_list()
    .map(entry => if retire.has(entry.key) { 0 } else { entry.value.exact_shortfall() })
}

// Whether the line shows the account as it stood, and accounts for all of its shortfall.
pub spec fn StatementLine.closes(self, account: Account) -> Bool {
  @brought_forward == account.brought_forward
    and @due == account.due
    and @received == account.received
    and @carried.units + @written_off.units == account.exact_shortfall()
}

// Whether the ledger is at the start of the period after the statement's.
pub spec fn Ledger.follows(self, statement: Statement) -> Bool {
  @period == statement.period + 1 and every group, account in @accounts {
    statement.groups.get(group) is some(line)
      and account.brought_forward == line.carried
      and account.due == 0
      and account.received == 0
  }
}

// Whether `due` is a group's part of the round's attention, rounded up or down to a whole unit.
// `promised` is the sum of the eligible groups' shares.
pub spec fn is_fair_due(due: Int, got: Int, round: Int, share: Int, promised: Int) -> Bool {
  if promised == 0 {
    due == got
  } else {
    (due - 1) * promised < round * share < (due + 1) * promised
  }
}
