// Lemmas for the ledger's claims.
part of ledger

// Listing the saved accounts under other keys, with empty ones among them, keeps their sum.
proof fn sum_by_keys(keys: [Text], saved: Map<Text, Account>, amount: fn(Account) -> Int) {
  require keys.all_distinct(key => key)

  claim keys.sum(key => if saved.get(key) is some(account) { amount(account) } else { 0 })
    == saved.entry_list().sum(entry => if keys.has(entry.key) { amount(entry.value) } else { 0 })

  if keys.last() is some(last) {
    earlier = keys[..keys.size - 1]
    sum_by_keys(earlier, saved, amount)
    prove not earlier.has(last)
    if saved.position(last) is some(at) {
      sum_differs_at(
        saved.entry_list(),
        at,
        entry => if keys.has(entry.key) { amount(entry.value) } else { 0 },
        entry => if earlier.has(entry.key) { amount(entry.value) } else { 0 },
      )
    } else {
      sum_same(
        saved.entry_list(),
        entry => if keys.has(entry.key) { amount(entry.value) } else { 0 },
        entry => if earlier.has(entry.key) { amount(entry.value) } else { 0 },
      )
    }
  }
}

proof fn carried_sum(
  accounts: Map<Text, Account>,
  saved: Map<Text, Account>,
  amount: fn(Account) -> Int,
) {
  require every group, _ in saved { accounts.has(group) }
  require every group, account in accounts {
    amount(account) == if saved.get(group) is some(was) { amount(was) } else { 0 }
  }

  claim accounts.values().sum(amount) == saved.values().sum(amount)

  keys = accounts.keys()
  sum_by_keys(keys, saved, amount)
  prove identical(
    accounts.values().map(amount),
    keys.map(key => if saved.get(key) is some(account) { amount(account) } else { 0 }),
  )

  prove every entry in saved.entry_list() { keys.has(entry.key) }
  prove saved.entry_list().sum(entry => if keys.has(entry.key) { amount(entry.value) } else { 0 })
    == saved.values().sum(amount)
}
