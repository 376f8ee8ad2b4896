# exposure
A Stet package that adjusts successive rankings, so that the attention each group accumulates tracks its promised share. You supply scored items and report which positions were seen. It boosts the groups that have fallen behind, but never past an item whose score is higher by more than your margin.

Add it to a program with `stet add PATH_TO_THIS_FOLDER local/exposure`. It uses no files, clock or network.

```stet
import local/exposure { Controller, Item, Settings }

fn main() {
  var controller = Controller(Settings {
    shares: Map.of_pairs([("north", 0.5), ("south", 0.5)]),
    attention: [1, 0.5],  // What each position earns when it's seen.
    margin: 0.05,
  })

  items = [
    Item { id: "kettle", group: "north", score: 0.92 },
    Item { id: "teapot", group: "south", score: 0.9 },
  ]

  for _ in 0..3 {
    ranking = controller.rank(items)
    top = ranking.placements[0]
    behind = ranking.accounts["south"].shortfall()
    Console.print("south is {F64(behind)} behind: {top.item.id} leads, boosted by {F64(top.boost)}")
    controller.record(ranking, seen: [0, 1])  // Positions count from 0.
  }
}
```
```
south is 0 behind: kettle leads, boosted by 0
south is 0.25 behind: teapot leads, boosted by 0.02
south is 0 behind: kettle leads, boosted by 0
```
demo/main.stet is a longer example, which `stet run demo/main.stet` builds and runs.

## Calls
| Call | What it does |
|-|-|
| `Controller(settings)` | Starts with every account at zero. |
| `rank(items)` | Returns a Ranking, and changes nothing. Its `placements` each have an `item`, its `boost` and its `plain_position` by score alone. It also has the list's `relevance_lost`, and every group's `accounts`. |
| `record(ranking, seen)` | Enters one showing of a ranking. Call it once for each viewer, as late as you like, and in any order. It can't tell a repeated report from another viewer, so drop duplicates first. |
| `accounts()` | Returns the attention that each group has been `due` and has `received`. An account's `shortfall()` is the difference, and is negative for a group that's ahead. |
| `Controller.resume(settings, accounts)` | Carries on from saved accounts, after a restart or with new settings. |

Settings, rankings and accounts can be written and read as JSON. A call fails with a `Problem` if a group has no share, a seen position isn't in the ranking, saved accounts don't balance, or the total attention would pass about 9.2 trillion.

Numbers are exact decimals: scores have nine places and reach about ±9.2 billion, and attention and shares have six places. To convert a float, write `Score.from_float(x, :half_even)`, which returns none if it isn't finite or doesn't fit. Attention, shares and margins can't be negative, so convert to a `Balance`, a `Weight` or a `Score`, and check that with `Attention.of`, `Share.of` or `Margin.of`.

## How it decides
**The account.** A group is eligible in a round if it has an item in the list. The attention that was seen is due to the eligible groups in proportion to their shares, so shares needn't add up to 1.

**The order.** Positions are filled from the top. Each goes to the group that's owed the most, among those with an item within the margin of the best item that's left. If none of them is owed anything, or there's a tie, it goes by score. The position's attention comes off what its group is owed, so a boost ends once this list would pay the group back. No boost is given for a position that earns nothing, or one that would use up an item that the group needs for a better position further down.

**What to expect.** It corrects after the fact, so a group usually trails its promise by a small, steady amount. The margin always wins over a share: a group with too few items, or with scores out of reach, falls further behind, and is paid back when it can be. The choice is greedy, so if the shares can only just be met within the margin, it may miss them slightly.

A round costs a sort, a copy of the accounts, and up to a pass over the list for each position with attention. bench/main.stet measured 8 µs for 100 items and 10 positions, 2.5 ms for 10,000 items and 100 positions, and 0.8 s for a million items.

## What's proved
- No call panics or loops forever, whatever it's given, unless memory runs out.
- A ranking has exactly the items supplied, and `rank` fails only for an unknown group.
- An item is above a better one only if they're in different groups, their scores are within the margin, and its own group is behind.
- Every position is filled as "The order" says above. Equal scores stay in the order supplied, unless another group that's behind is boosted past them.
- If the top position earns attention and no other earns more, no group that could reach it is owed more than the group that gets it.
- An item's `plain_position` is its place in score order, with equal scores as they were supplied. Its `boost` is the gap to the best score below it, or 0, and is never more than the margin.
- A list never loses more relevance than the margin, and each position's score is within the margin of what score order would put there. `relevance_lost` is that loss, weighted by attention, to the nearest billionth. It's only negative if attention rises further down.
- Recording a ranking leaves the account of a group with nothing in it exactly as it was.
- A group is credited with exactly the attention of its positions that were seen. An eligible group is due its share of what was seen, to within a millionth, or just what it got if all the eligible shares are 0. The shortfalls add up to zero.
- Valid feedback is accepted while the accounts have room for what was seen, and refused feedback changes nothing. Every refusal names something that's really wrong.
- No call changes a controller's shares, attention or margin.
- `Controller(settings)` and `resume` accept all valid settings and accounts, and use those settings. Every saved account is kept as it was, and any other starts at zero.

## What's only tested
- That attention tracks the shares over many rounds.
- JSON.
