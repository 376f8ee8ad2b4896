# Notes

## Open questions about the spec
- **Should a group give up its share, to bring a needier one within reach?** Taken to be no: each position goes to the neediest group that can reach it now. So a group just outside the margin can miss most of a share that was possible, as README.md's example shows. The alternative is to place the items that block the neediest group first. That meets more shares, but if that group's share is impossible, groups that now get theirs would fall behind too.
- **What makes a group eligible?** Taken to be: it has at least one item in that round's list. So a group whose items are too few, or too far below the margin, to reach its share keeps building a claim, and the account shows that. Nothing caps a claim or makes it fade, so a new group can get nothing until it's as far behind as a rival with an old claim. The alternative is that only an item within the margin makes its group eligible.
- **Who is owed an absent group's share?** The groups that are present, in proportion to their shares. So shares are relative weights, and needn't add up to 1.
- **What does a seen position earn?** The attention that the user gave for that position. One that wasn't seen earns nothing, and isn't owed to anyone. How often each position is seen isn't tracked, so a position that earns more counts as better even if nobody looks at it. The alternative is to learn those rates, and save them with the accounts.
- **May a group that's behind be moved down, to a position that earns more?** Taken to be yes, within the margin, since it can't be paid otherwise. A group that isn't behind then passes it. This only arises if attention rises down the list.

## Rules that must always hold
1. A ranking has exactly the items that I supplied: none lost, added or changed.
2. Within a group, a better item is never below a worse one.
3. No item is above one whose score is higher by more than my margin.
4. A group builds no claim in a round in which it had nothing eligible.
5. An item is only moved above a better one for the sake of a group that has fallen behind: its own, or the better item's, which is waiting for a position that earns more.
6. The account is honest: a group is credited with just the attention that it was seen to get, is owed its share of what was seen, and the shortfalls add up to zero.
7. A call that's refused changes nothing.
8. My shares, attention and margin stay as I gave them, however much is recorded.
9. Valid settings, saved accounts, items and feedback are accepted, and a refusal names something that's really wrong.
10. No list gives up more relevance than my margin, at any one position or as a mean weighted by attention.
11. A ranking's `boost`, `plain_position` and `relevance_lost` are true of that ranking.
12. Every position is filled as README.md's "The order" says, so a group that's behind does get its boost.
13. No input makes a call panic.
14. Rounding favors no group, however many groups there are and however small their parts.

## Other rules
- If every eligible group has a share of 0, each is due just what it received, so none falls behind.
- Items with equal scores stay in the order supplied, unless they're moved for a group that's behind. So a margin of 0 still breaks ties.
- Ids are never read, so repeated ones are passed through.
- A position that's reported twice in one call counts once. One past the end of the attention list earns nothing.
- A round's attention is divided in whole millionths. A group's chance of being rounded up is its fraction of a millionth, in a lot that's seeded by the total attention so far.
- A ranking that's recorded after the settings have changed is valued by the new shares and attention.
- New settings can't leave out a group that has an account. To retire one, keep it listed and stop supplying its items.
