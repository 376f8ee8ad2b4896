# Notes

## Open questions about the spec
- **Should an item that's waiting keep waiting, past a position that earns more but is worth less?** Taken to be no, since a later position that earns no more is never waited for. So with attention [0.5, 1, 0.8], three close items and viewers who skip position 1, one group gives up the top for position 2, lands at position 1, and never gets anything. The alternative is to compare positions by worth alone, which would also change rankings where attention never rises.

## Rules that must always hold
1. A ranking has exactly the items that I supplied: none lost, added or changed.
2. Within a group, a better item is never below a worse one.
3. No item is above one whose score is higher by more than my margin.
4. A group builds no claim in a round in which it had no item in the list.
5. An item is only moved above a better one for the sake of a group that has fallen behind: its own, or the better item's, which is waiting for a later position in that list that both earns more and is worth strictly more, going by what I've reported.
6. The account is honest: a group is credited with just the attention that I gave the positions where it was seen, is owed its share of what was seen, and the shortfalls add up to zero.
7. A call that's refused changes nothing.
8. My shares, attention and margin stay as I gave them, however much is recorded.
9. Valid settings, saved accounts and counts, items and feedback are accepted, and a refusal names something that's really wrong.
10. No list gives up more relevance than my margin, at any one position or as a mean weighted by attention.
11. A ranking's `boost`, `plain_position` and `relevance_lost` are true of that ranking.
12. Every position is filled as README.md's "The order" says, so a group that's behind does get its boost.
13. No input makes a call panic.
14. Rounding favors no group, however many groups there are and however small their parts.
15. Each accepted report counts as one showing of the positions that its ranking has. Nothing else counts.
16. A restart from the saved accounts and counts, with the same settings, changes no later answer.
17. If attention never rises down the list, or every position shown has always been seen, the counts change no ranking. The accounts and the relevance lost always go by attention, and never by worth.

## Other rules
- If every eligible group has a share of 0, each is due just what it received, so none falls behind.
- Items with equal scores stay in the order supplied, unless they're moved for a group that's behind. So a margin of 0 still breaks ties.
- Ids are never read, so repeated ones are passed through.
- A position that's reported twice in one call counts once. One past the end of the attention list earns nothing.
- A position's counts stop once it has been shown 2^63 − 1 times. Later reports are still accepted, and entered in the accounts.
- A round's attention is divided in whole millionths. A group's chance of being rounded up is its fraction of a millionth, in a lot that's seeded by the total attention so far.
- A ranking that's recorded after the settings have changed is valued by the new shares and attention, and counted at the positions of the new attention list.
- New settings can't leave out a group that has an account. To retire one, keep it listed and stop supplying its items.
