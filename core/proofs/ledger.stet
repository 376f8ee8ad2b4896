// Lemmas for the ledger's claims.
part of ledger

// Looking up each key adds up the saved values that have one of those keys.
proof fn sum_by_keys<V: Copy>(keys: [Text], saved: Map<Text, V>, amount: fn(V) -> Int) {
  require keys.all_distinct(key => key)

  claim keys.sum(key => if saved.get(key) is some(value) { amount(value) } else { 0 })
    == saved.entry_list().sum(entry => if keys.has(entry.key) { amount(entry.value) } else { 0 })

  if keys.last() is some(last) {
    earlier = keys[..keys.size - 1]
    sum_by_keys(earlier, saved, amount)
  }
}

// Listing the saved accounts in another order, with empty ones among them, keeps the sum of any
// column.
proof fn saved_column_sum(
  accounts: Map<Text, Account>,
  saved: Map<Text, Account>,
  amount: fn(Account) -> Int,
) {
  require every group, _ in saved { accounts.has(group) }
  require every group, account in accounts {
    amount(account) == if saved.get(group) is some(was) { amount(was) } else { 0 }
  }

  claim accounts.values().sum(amount) == saved.values().sum(amount)

  keys = accounts.keys()
  sum_by_keys(keys, saved, amount)
  prove identical(
    accounts.values().map(amount),
    keys.map(key => if saved.get(key) is some(account) { amount(account) } else { 0 }),
  )
}

// A statement's columns add up as the amounts that its lines were made from do.
proof fn line_sums(lines: [StatementLine], accounts: [Account], carried: [Int]) {
  require lines.size == accounts.size and lines.size == carried.size
  require every at, line in lines {
    line.closes(accounts[at]) and line.carried.units == carried[at]
  }

  claim lines.sum(line => line.carried.units) == carried.sum()
  claim lines.sum(line => max(line.carried.units, 0)) == carried.sum(part => max(part, 0))
  claim lines.sum(line => line.written_off.units)
    == accounts.sum(account => account.exact_shortfall()) - carried.sum()

  if lines.size > 0 {
    last = lines.size - 1
    line_sums(lines[..last], accounts[..last], carried[..last])
  }
}

// Leaving out the groups that carry nothing keeps the sum of what's carried.
proof fn brought_sum(
  accounts: Map<Text, Account>,
  lines: Map<Text, StatementLine>,
  part: fn(Int) -> Int,
) {
  require every group, account in accounts {
    lines.get(group) is some(line) and account.brought_forward == line.carried
  }

  require every group, line in lines { accounts.has(group) or part(line.carried.units) == 0 }

  claim accounts.values().sum(account => part(account.brought_forward.units))
    == lines.values().sum(line => part(line.carried.units))

  keys = accounts.keys()
  sum_by_keys(keys, lines, line => part(line.carried.units))
  prove identical(
    accounts.values().map(account => part(account.brought_forward.units)),
    keys.map(key => if lines.get(key) is some(line) { part(line.carried.units) } else { 0 }),
  )
}

// A ledger's shortfalls add up to zero, and the ceiling keeps each in range, so `shortfall()` is
// exact.
pub proof fn shortfalls_fit(ledger: Ledger) {
  spec accounts = ledger.accounts.values()

  claim every _, account in ledger.accounts { account.has_shortfall_in_range() }
  claim accounts.sum(account => account.exact_shortfall()) == 0
  claim accounts.sum(account => max(account.exact_shortfall(), 0)) <= Int.max_value()

  prove accounts.sum(account => max(-account.brought_forward.units, 0))
    == ledger.brought_behind.units
  prove accounts.sum(account => max(account.brought_forward.units, 0) + account.due.units)
    <= Int.max_value()
  prove accounts.sum(account => max(-account.brought_forward.units, 0) + account.received.units)
    <= Int.max_value()
  sum_le(
    accounts,
    account => max(account.exact_shortfall(), 0),
    account => max(account.brought_forward.units, 0) + account.due.units,
  )
}

// A ledger holds nothing that its shares, accounts and period don't fix, such as their order or the
// total.
pub proof fn same_accounts_same_ledger(a: Ledger, b: Ledger) {
  require identical(a.shares, b.shares), a.period == b.period
  require every group, account in b.accounts { a.accounts.get(group) == account }

  claim identical(a, b)

  prove identical(a.accounts, b.accounts) by { maps_go_by_entries() }
}
