// Lemmas for the ledger's claims.
part of ledger

// Looking up each key adds up the saved accounts that have one of those keys.
proof fn sum_by_keys(keys: [Text], saved: Map<Text, Account>, amount: fn(Account) -> Int) {
  require keys.all_distinct(key => key)

  claim keys.sum(key => if saved.get(key) is some(account) { amount(account) } else { 0 })
    == saved.entry_list().sum(entry => if keys.has(entry.key) { amount(entry.value) } else { 0 })

  if keys.last() is some(last) {
    earlier = keys[..keys.size - 1]
    sum_by_keys(earlier, saved, amount)
  }
}

// Listing the saved accounts in another order, with empty ones among them, keeps their sum.
proof fn carried_sum(
  accounts: Map<Text, Account>,
  saved: Map<Text, Account>,
  amount: fn(Account) -> Int,
) {
  require every group, _ in saved { accounts.has(group) }
  require every group, account in accounts {
    amount(account) == if saved.get(group) is some(was) { amount(was) } else { 0 }
  }

  claim accounts.values().sum(amount) == saved.values().sum(amount)

  keys = accounts.keys()
  sum_by_keys(keys, saved, amount)
  prove identical(
    accounts.values().map(amount),
    keys.map(key => if saved.get(key) is some(account) { amount(account) } else { 0 }),
  )
}

// A ledger holds nothing that its shares, accounts and period don't fix, such as their order or the
// total.
pub proof fn same_accounts_same_ledger(a: Ledger, b: Ledger) {
  require identical(a.shares, b.shares), a.period == b.period
  require every group, account in b.accounts { a.accounts.get(group) == account }

  claim identical(a, b)

  prove identical(a.accounts, b.accounts) by { maps_go_by_entries() }
}
