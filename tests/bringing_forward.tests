import exposure { Account, Attention, Controller }
import ./helpers { accounts_of, equal_shares, ids, items_of, shortfalls, show }

const most = Attention.units(Int.max_value())

test "the order goes by what's brought forward too, and a report leaves that alone" {
  var controller = Controller.resume(equal_shares(2, [1]), accounts_of([(-0.5, 0, 0), (0.5, 0, 0)]))
  expect shortfalls(controller) == [-0.5, 0.5]
  expect ids(show(edit controller, "a1=0.9 b1=0.89")) == "b1 a1"
  expect controller.accounts() == accounts_of([(-0.5, 0.5, 0), (0.5, 0.5, 1)])
  expect shortfalls(controller) == [0, 0]
  expect ids(show(edit controller, "a1=0.9 b1=0.89")) == "a1 b1"
}

test "what's brought forward has to balance by itself, as do due and received" {
  settings = equal_shares(2, [1])

  // These shortfalls do add up to zero.
  expect Controller.resume(settings, accounts_of([
    (0, 0, 0.5),
    (0.5, 0, 0),
  ])) fails :unbalanced_brought_forward
  expect Controller.resume(settings, accounts_of([
    (-1, 0, 0),
    (0.5, 0, 0),
  ])) fails :unbalanced_brought_forward
  expect Controller.resume(settings, accounts_of([
    (-1, 1, 0),
    (1, 0, 0),
  ])) fails :unbalanced_accounts
}

test "the positive amounts brought forward count toward the ceiling" {
  settings = equal_shares(2, [1, 0.000001])
  var controller = Controller.resume(settings, accounts_of([(1 - most, 0, 0), (most - 1, 0, 0)]))
  ranking = controller.rank(items_of("a1=0.9 b1=0.1"))
  expect controller.record(ranking, seen: [0, 1]) fails :too_much_attention
  controller.record(ranking, seen: [0])
  expect controller.record(ranking, seen: [1]) fails :too_much_attention

  full = Controller.resume(settings, accounts_of([(1 - most, 0, 1), (most - 1, 1, 0)]))
  expect shortfalls(full) == [-most, most]
  expect Controller.resume(settings, accounts_of([
    (-most, 0, 1),
    (most, 1, 0),
  ])) fails :too_much_attention
}

test "a made-up account's shortfall stops at the largest amount" {
  expect Account { brought_forward: most, due: most, received: 0 }.shortfall() == most
  expect Account { brought_forward: -most, due: 0, received: most }.shortfall() == -most
  expect Account { brought_forward: most, due: 1, received: 2 }.shortfall() == most - 1
}
