import exposure { Controller, Ranking }
import ./helpers { accounts_of, counts_of, equal_shares, items_of, restart, settings_of, show }

fn pair_in(period: Int) -> Controller {
  Controller.resume(equal_shares(2, [1]), Map(), period: period)
}

test "periods are numbered from 1" {
  expect Controller(equal_shares(2, [1])).period() == 1
  expect Controller.resume(equal_shares(2, [1]), Map()).period() == 1

  period = each(0, -1, Int.min_value())
  expect pair_in(period) fails :no_such_period(period)
}

test "the period and the settings can be read, and survive a restart" {
  settings = settings_of([("b", 3), ("a", 1)], [1, 0.5])
  controller = restart(Controller.resume(settings, Map(), period: 7))
  expect controller.settings() == settings and controller.settings().shares.keys() == ["b", "a"]
  expect controller.period() == 7 and controller.rank([]).period == 7
}

test "an earlier period's ranking is entered in the open period" {
  var controller = pair_in(3)
  controller.record(pair_in(1).rank(items_of("a1=0.9 b1=0.1")), seen: [0])
  expect controller.accounts() == accounts_of([(0, 0.5, 1), (0, 0.5, 0)])
  expect controller.period() == 3
}

test "a ranking from a later period, or from before the first, is refused" {
  var controller = pair_in(1)
  later = pair_in(2).rank(items_of("a1=0.9 b1=0.1"))
  expect controller.record(later, seen: [0]) fails :no_such_period(2)
  expect controller.record(Ranking { ..later, period: 0 }, seen: [0]) fails :no_such_period(0)
  expect controller.accounts() == pair_in(1).accounts() and counts_of(controller) == "0 of 0"
}

test "each period's first report has a lot of its own" {
  var rounded_up = Set<Text>()
  for period in 1..=30 {
    var controller = Controller.resume(equal_shares(3, [1]), Map(), period: period)
    _ = show(edit controller, "a1=0.9 b1=0.5 c1=0.1")
    rounded_up.extend(controller.accounts().filter((_, account) => account.due == 0.333334).keys())
  }

  expect rounded_up.size == 3
}
