# exposure
A list that always puts the top score first gives nearly all the attention to a few suppliers, even when the rest are almost as good. This Stet package adjusts successive rankings, so that the attention each group accumulates tracks the share that you promised it.

You supply scored items, and report which positions were seen. The package boosts the groups that have fallen behind, but never past an item whose score is higher by more than your margin.

It's proved that each ranking has exactly your items, keeps score order within a group and respects the margin, and that the accounts add up. That attention really tracks the shares over many rounds is only tested, and there are known cases in which it doesn't.

To begin, read [Getting started](#getting-started) and [Using it](#using-it). The rest is for reference: [The exact rules](#the-exact-rules), [Known limits](#known-limits), [Speed](#speed), [What's proved](#whats-proved), [What's only tested](#whats-only-tested) and [Working on the package](#working-on-the-package).

## Getting started
Make a program, and add this package to it.

```sh
stet new shop tool empty
cd shop
stet add PATH_TO_THIS_FOLDER local/exposure
```

Put this in src/main.stet. It promises two groups half of the attention each, and shows the same list three times.

```stet
import local/exposure { Controller, Item, Settings }

fn main() {
  var controller = Controller(Settings {
    shares: Map.of_pairs([("north", 0.5), ("south", 0.5)]),
    attention: [1, 0.5],  // What each position earns when it's seen.
    margin: 0.05,
  })

  items = [
    Item { id: "kettle", group: "north", score: 0.92 },
    Item { id: "teapot", group: "south", score: 0.9 },
  ]

  for _ in 0..3 {
    ranking = controller.rank(items)
    top = ranking.placements[0]
    behind = ranking.accounts["south"].shortfall()
    Console.print("south is {F64(behind)} behind: {top.item.id} leads, boosted by {F64(top.boost)}")
    controller.record(ranking, seen: [0, 1])  // Positions count from 0.
  }
}
```

`stet run` then prints these lines. South falls behind in the first round, so its teapot is boosted in the second, which pays it back.

```
south is 0 behind: kettle leads, boosted by 0
south is 0.25 behind: teapot leads, boosted by 0.02
south is 0 behind: kettle leads, boosted by 0
```

For a longer example, run `stet run demo/main.stet` in this folder.

## Using it
The main job is a loop of two calls: `rank` a list, and `record` what was seen. You can also `close` a period to cap what's owed, and `resume` after a restart. The package uses no files, clock or network.

### Make a controller
`Controller(settings)` starts in period 1, with every account and count at zero. It takes three settings.
- `shares` gives each group's promise. Shares are relative, so they needn't add up to 1.
- `attention` says what each position earns when it's seen, from the top.
- `margin` is the largest gap in score that an item may be lifted across.

### Rank a list
`controller.rank(items)` returns a Ranking, and changes nothing.
- `placements` lists the items in the order to show them. Each has the `item`, its `plain_position` by score alone, and its `boost`, which is the gap up to the best score below it.
- `relevance_lost` is how much the list's mean score fell, with each position weighted by its attention.
- `accounts` has every group's account as it stood, and `period` is the period that the ranking was made in.

### Record what was seen
`controller.record(ranking, seen)` enters one showing of a ranking, where `seen` lists the positions that were seen. Call it once for each viewer, as late as you like, and in any order. It can't tell a repeated report from another viewer, so drop duplicates first.

### See where each group stands
`controller.accounts()` returns what each group has `brought_forward`, and the attention that it has been `due` and has `received` in the open period. An account's `shortfall()` is brought forward plus due minus received. It's positive for a group that's *behind*, and negative for one that's *ahead*.

`controller.counts()` returns a `Counts` for each position in the attention list. That says how many recorded rankings have `shown` an item there, and in how many of those it was `seen`. `controller.settings()` returns the current settings, and `controller.period()` returns the open period's number.

### Keep an item from being boosted
To keep an item in the list without promoting it, *mark* it, as in `Item { id: "teapot", group: "south", score: 0.9, no_boost: true }`. An item is unmarked unless you say so, and a ranking gives it back with its mark. Marking a group's best item also stops the rest of that group from being lifted, as [Marks](#marks) explains.

### Close a period
`controller.close(limit: 30, retire: ["south"])` closes the period and opens the next. No group is left further behind than the limit, and the retired groups are removed. You can leave out either argument.

It returns a Statement, which has the closed `period` and its `groups`. They're in the order of the shares, and include the retired ones. Each has its `brought_forward`, `due` and `received`, and how much of its shortfall was `carried` and `written_off`.

### Restart, or change the settings
Save the controller's settings, accounts, counts and period. `Controller.resume(settings, accounts, counts, period)` carries on from them, with the same settings or with new ones.

Counts stay with their positions, so those past the end of the attention list are dropped, and added positions start at zero. If you leave out `counts`, they all start at zero, and if you leave out `period`, it's 1.

### Save and read JSON
Settings, items, rankings, accounts, counts and statements can be written and read as JSON. What was saved before there were periods is read as period 1, with nothing brought forward. The mark is spelled `"no_boost":true`, and an item without that field, such as one saved before there were marks, is unmarked.

**A misspelled mark is lost without a word.** `json.decode` skips fields that it doesn't know, so an item with `"noBoost":true` is read as unmarked, and may be boosted. Read items with `json.decode_strict`, which refuses any field that an Item doesn't have.

```stet
import json
import local/exposure { Item }

fn read_item(text: Str) -> Item { json.decode_strict<Item>(text) }
fn read_items(text: Str) -> List<Item> { json.decode_strict<List<Item>>(text) }
```

Counts that are negative, or have more seen than shown, are refused as they're read. If you store them another way, rebuild each with `Counts.of(seen, shown)`, which returns none for those.

### Numbers
All numbers are exact decimals. Scores have nine places and reach about ±9.2 billion, and attention and shares have six places. A close's limit is an `Attention`. JSON with a score of more than nine places, such as 0.30000000000000004, is refused, so round it first.

To convert a float, write `Score.from_float(x, :half_even)`, which returns none if it isn't finite or doesn't fit. Attention, shares and margins can't be negative, so convert to a `Balance`, a `Weight` or a `Score`, and check that with `Attention.of`, `Share.of` or `Margin.of`.

### Refusals
A call that's refused changes nothing, and fails with one of these cases of `Problem`.
- `unknown_group` means that a group has no share.
- `no_such_position` means that a seen position isn't in the ranking.
- `no_such_period` means that the period given to `resume`, or a ranking's, is below 1, or that a ranking is from a later period.
- `unbalanced_brought_forward` means that the saved amounts brought forward don't add up to zero.
- `unbalanced_accounts` means that the saved accounts' total due isn't their total received.
- `too_much_attention` means that the open period's attention plus the positive amounts brought forward would pass about 9.2 trillion, after a report or in saved accounts. The attention list can't add up to more than that either.
- `too_many_periods` means that you tried to close period 2^63 − 1, after which the next would have no number.

A program that says `must only panic explicitly` can use the package, but Stet refuses a call of `rank`, `record` or `close` under `must not panic`.

## The exact rules
### The account
A group is *eligible* in a round if it has an item in the list, even one that's out of the margin's reach. A position that was seen earns the attention that you gave it. That's due to the eligible groups in proportion to their shares, so they divide an absent group's share. If every eligible group has a share of 0, each is due just what it received.

Each group's part is rounded to a millionth, up or down by lot, so that rounding favors nobody however small the parts are. The lot is seeded from the accounts and the period, so the same calls always give the same answers. The same reports in another order can differ by that rounding.

### The counts
Every accepted report is one showing, even if nothing was seen. A ranking that's too short to have a position leaves that position's counts alone. A position's counts stop once it has been shown 2^63 − 1 times, though later reports are still entered in the accounts.

A position's *worth* is its attention, times the count seen, over the count shown. One that has never been shown is worth its attention. Worths only decide which positions are waited for, and which order a list with a mark gets.

### The order
*Plain order* goes by score alone, with equal scores in the order supplied.

Positions are filled from the top. An item is *in reach* if it's within the margin of the best item that's left. Each position goes to the group that's owed the most, among those with an item in reach. If none of them is owed anything, or there's a tie, it goes by plain order. So does a position that earns nothing. The position's attention comes off what its group is owed, so a boost ends once this list would pay the group back.

A later position is *better* than this one if it both earns more when it's seen, and is worth strictly more, with worths compared exactly. The neediest items *wait* for the better positions. Say that *n* items are in reach, and that *k* of the next *n* − 1 positions are better than this one. An item waits if at most *k* of the *n*, itself included, are in groups that are owed as much as its own or more. The position goes to one of the others, by the rule above. So a group that isn't behind may pass a better item that's waiting, and that's reported as its `boost`.

### Marks
A marked item is out of reach until it's the first item left in plain order, so it can't be chosen and isn't one of the *n*. From then on it competes like any item, and may wait. The accounts and the counts take no notice of marks.

Another item may pass a marked one, but only if they're in different groups and one of the two groups is behind. Otherwise it's *held back* for as long as the marked one is out of reach: it's still one of the *n*, but can't be chosen. If every item is either waiting or held back, the position goes to the first in plain order. So marking a group's best item also stops the rest of that group from being lifted until that item is the first that's left. The group still builds its claim, and is paid back when it can be.

### Comparing orders
If a list has a marked item, the order above is only where it starts. Plain order is taken instead if it serves better. Then the order in which no item waits is taken, if that serves better than the one in hand. That order follows the rules above as if no later position were better. The boosts and the relevance lost describe the order that you get.

One order *serves better* than another if some group that's behind has positions that together both earn more and are worth more, and no group that's behind gets less of either. Here, each position's worth is rounded down to a millionth. If attention never rises down the list, neither of the two can serve better, so they aren't tried.

### Closing
A retired group carries nothing. Any other that's behind has a *claim*: its shortfall, or the limit if that's less. Any other that's ahead has a *lead*: how far ahead it is, whatever the limit. The total carried is the sum of the claims or of the leads, whichever is less. The groups behind divide it in proportion to their claims, and those ahead divide it too, as negative amounts, in proportion to their leads. Parts are rounded to a millionth by lot, and the rest of each shortfall is written off. So retiring a group that's ahead can shrink what the others carry.

The next period brings forward what was carried, and keeps the counts. A retired group loses its share and account, so its items are refused, until new settings add it again at zero.

### Late reports
A report of an earlier period's ranking is entered in the open period. If one of its groups no longer has a share, that group isn't eligible and its positions earn nothing, though they still count as shown and seen.

## Known limits
The package corrects after the fact, so a group usually trails its promise by a small, steady amount. That grows with late feedback and with the viewers of each list, since a ranking only knows what's been recorded.

The margin always wins over a share. A group with too few items, or with items that are marked or out of reach, falls further behind, and is paid back when it can be. Within a period, shortfalls have no cap and don't fade, so a new group can get nothing until it's as far behind as a rival with an old one. To cap them, close the period with a limit.

In a list with no mark, a boost can also cost its own group for a round. With attention `[0.1, 1]`, scores a 0.9, b 0.89 and b 0.88, and b 0.05 behind, b's better item is lifted to the top, where it earns 0.1 in place of 1. The group catches up in later rounds.

### Ways of missing shares
The package can miss shares that some other order would meet. These are the known cases, and there may be others, so watch for a shortfall that keeps growing.
- **The margin keeps some items out of reach of the top.** The choice doesn't look ahead, so one group's boost can block a needier group below it. With attention `[1, 0.8]`, a margin of 0.03 and scores a 0.99, b 0.97, b 0.96 and c 0.95, shares of 35, 51 and 14 are possible, but c gets under 4%. Widen the margin if you can: 0.04 is enough there.
- **Viewers skip a position, and see a later one that earns no more.** That one is never waited for, however often it's seen. With attention `[1, 0.5]` and viewers who only see position 1, a group that's behind is put at the top, and falls further behind. A skipped position can also catch an item that's waiting: with `[0.5, 1, 0.8]` and viewers who skip position 1, the neediest of three items gives up the top for position 2, and is then put at position 1. Give a position that's always skipped an attention of 0.
- **Something is marked.** Marks can still cost a group its share, even one with no marked item, since only three orders are compared. With attention `[0.3, 0.7, 0.7]`, shares of 3, 7 and 7, a margin of 0.05 and scores b 0.9, c 0.89 (marked) and a 0.88, b is due 700 after 1,000 rounds, and has 300. Take a mark off once it isn't needed. Until then, closing with a limit caps the claim that builds up.
- **Lists whose viewers read to different depths share a controller.** They share its counts too, so where attention rises, an item can wait for a position that only another list's viewers reach. Say that attention is `[0.5, 1]`, and that each round shows a 0.9 and b 0.89 once with only position 0 seen, and c 0.9 and d 0.89 twice with both seen. After 1,000 rounds b is due 250, and has nothing. Give each such list a controller of its own, and b gets all 250.
- **Viewers change their habits.** Counts never fade, and closing keeps them, so where attention rises, an item can go on waiting for a position that's no longer seen. Say that attention is `[0.9, 1]`, and that both positions have been seen in 100,000 showings. If viewers then see only position 0, b 0.89 gets nothing beside a 0.9 for 11,000 rounds. Resume without the counts, as in `Controller.resume(controller.settings(), controller.accounts(), period: controller.period())`, and the next report mends it.

## Speed
A round costs a sort, a copy of the accounts, and up to a pass over the list for each position with attention, or a sort if a later position is better. So giving attention to all of a long list makes the time grow with the square of its length. bench/main.stet measured these times for a round.

| Items | Positions | Falling attention | Rising attention |
|-|-|-|-|
| 100 | 10 | 8 µs | 14 µs |
| 10,000 | 100 | 1.5 ms | 6 ms |
| 10,000 | 10,000 | 42 ms | 0.3 s |
| 1,000,000 | 100 | 0.6 s | 0.8 s |

A list that has both a mark and rising attention is ordered twice, so it takes up to about twice as long. A close takes a few passes over the accounts, which took 0.2 ms for 1,000 groups and 0.8 s for a million.

## What's proved
These hold for every input. The proofs rely on the claims of Stet's standard library, such as those of its sorts, and on its model of Maps.

### Proved of every call
- It never panics or loops forever, unless memory runs out.
- It's accepted if it's valid, and a refusal names something that's really wrong and changes nothing. "Refusals" lists the reasons.
- It never changes a controller's shares, attention or margin, except that `close` removes the shares that you retire.

### Proved of a ranking
- It has exactly the items supplied, with their marks, every group's account as it stood, and the open period's number.
- An item is above a better one only if they're in different groups, their scores are within the margin, and one of the two groups is behind. If that's only the better item's group, the list also has a better position further down. Equal scores stay in the order supplied, except for the same reasons.
- If nothing is marked, or attention never rises down the list, every position is filled as "The order" says. So if the top position earns attention and no other is better, no group that could reach it is owed more than the group that gets it, unless a mark holds it back.
- Any other list gets that order, plain order or the order in which no item waits, chosen as "Comparing orders" says. Neither of the last two serves better than the one that you get.
- Where attention never rises, plain order doesn't serve a list with a mark better either, and there's no better position to wait for.
- A marked item is never above a better one, nor above an equal one that was supplied before it. Its boost is 0, and it's never higher than its plain position.
- Each position's score is within the margin of what score order would put there, and the list never loses more relevance than the margin.
- `relevance_lost` is the mean loss in score, weighted by attention, to the nearest billionth. It's only negative if attention rises further down.
- An item's `plain_position` is its place in score order, with equal scores as they were supplied. Its `boost` is the gap up to the best score below it, or 0, and is never more than the margin.

### Proved of the accounts
- Recording a ranking leaves the account of a group with nothing in it exactly as it was.
- A group is credited with exactly the attention of its positions that were seen. An eligible group is due its share of what was seen, leaving out the positions of groups with no share, to within a millionth each time, or just what it got if all the eligible shares are 0. Both go by the settings of the controller that records it. A report leaves what was brought forward alone. A controller's shortfalls are exact, and add up to zero.
- `Controller(settings)` and `resume` use the settings and the period that they're given. Every saved account is kept as it was, and any other starts at zero.

### Proved of a close
- It never makes a group further behind or further ahead, nor turns one into the other, and no group is left further behind than the limit.
- Each shortfall is exactly what's carried plus what's written off, and each of those adds up to zero over the groups.
- Each side carries exactly the total that "Closing" gives, and each group's part is within a millionth of its proportion. A retired group carries nothing.
- The statement has the closed period's number, and every group's account as it stood, in the order of the shares.
- The next period has the next number, the same counts, and all but the retired groups, in their order. Each brings forward what it carried, with nothing due or received.

### Proved of the counts
- An accepted report adds one showing to each position that its ranking has, and one to the count seen if it listed that position. It leaves the others alone. The one exception is a position that has been shown 2^63 − 1 times, whose counts stop there.
- `resume` keeps each position's saved counts, and any other starts at zero. With a controller's own settings, accounts, counts and period, it gives the very same controller, so no later answer or statement changes. The trip through JSON is only tested.
- If attention never rises, or every position shown has always been seen, a later position is better just when it earns more. In the second case, each position is worth just its attention.

### What the proofs leave out
- They don't say that the order leads to the promised shares, or that moving an item helps the group that's behind. An item that waits for a better position may not get it, and can end up in a worse one than it gave up. A list with a mark is only compared with two other orders, and an unmarked list with none. "Known limits" lists the known cases.
- `record` takes your word that a ranking was shown, and doesn't check that `rank` made it.

### What's checked at run time
A negative attention, limit, share or margin is refused as it's converted or read from JSON, and so are impossible counts. The package's own indexes and sums are all proved, so any check that's left on them can't fail.

## What's only tested
The tests check each of these, and no proof covers them.
- That attention tracks the shares over many rounds. In these tests, nothing is marked, up to four groups have enough items within the margin to fill the list, and viewers read from the top. A *list* is all the positions' attention.

  | Traffic | No group falls this far behind |
  |-|-|
  | Feedback at once, with attention that falls, rises or has gaps | 2 lists |
  | Feedback that's 1 to 5 rankings late | 2 lists, and 2 more for each ranking of delay |
  | 2 to 8 viewers of each ranking | 2 lists for each viewer |
  | Groups that come and go | 3 lists |
  | 3 viewers, 2 rankings late, and groups that come and go, for 30,000 rounds | 27 lists |

- That any shares which a rota of up to three orders could meet are tracked to within 2 lists. There, up to six items are all within the margin and all seen, a group may have any number of them, and attention has any shape.
- That the same holds when viewers stop early, to within 2 lists for each viewer. There, three viewers see each ranking, and each always reads to the same depth.
- That rounding favors no group: after 900 rounds, each group's due is within 120 millionths of its exact promise. Over 3,000 short periods, each of three groups gets a report's leftover millionth 850 to 1,150 times, and the same goes for a close's. Who gets each one is compared with a slow model, through late reports, closes and restarts.
- That the cases in "Known limits" and their remedies are as described, on the examples there.
- That JSON is written and read correctly, including strict reading and what was saved before there were periods or marks.
- That each problem's message says what was wrong.

## Working on the package
`stet prove` proves the claims, and `stet test` runs the tests. After you change a proof, run slow/import.sh too, which checks that a caller's build can repeat it. NOTES.md lists the rules that must always hold.
- exposure.stet has the types and the calls, with what each call promises.
- steps/ has the private steps of `rank` and `record`.
- definitions/ has the terms that the promises use, and proofs/ has their lemmas.
- core/ has the private modules, which order a list and keep the accounts and the counts.
- tests/ has a file for each subject. Among them, drawn.tests runs generated histories against the slow model in model.tests and the checks in rules.tests.

The rule for the order is stated separately in definitions/, in core/ordering.stet and in the slow model. Keep those apart, so that one slip can't change them all.
