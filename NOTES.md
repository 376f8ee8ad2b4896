# Notes

## Open questions about the spec
None.

## Rules that must always hold
1. A ranking has exactly the items that I supplied: none lost, added or changed.
2. Within a group, a better item is never below a worse one.
3. No item is above one whose score is higher by more than my margin.
4. A group builds no claim in a round in which it had no item in the list.
5. An item is only moved above a better one for the sake of a group that has fallen behind: its own, or the better item's, which is waiting for a later position in that list that both earns more and is worth strictly more, going by what I've reported.
6. The account is honest: a group is credited with just the attention that I gave the positions where it was seen, is owed its share of what was seen, and the shortfalls add up to zero. Due and received cover only the open period, and a shortfall is brought forward plus due minus received.
7. A call that's refused changes nothing.
8. My shares, attention and margin stay as I gave them, however much is recorded. Closing only removes the shares of the groups that I retire, along with their accounts.
9. Valid settings, saved accounts, counts and periods, items, feedback and closes are accepted, and a refusal names something that's really wrong.
10. No list gives up more relevance than my margin, at any one position or as a mean weighted by attention.
11. A ranking's `boost`, `plain_position` and `relevance_lost` are true of that ranking.
12. Every position is filled as README.md's "The order" says, so a group that's behind does get its boost. The one exception is a list with a marked item, which starts with that order. It takes plain order instead if that serves better, and then the order in which no item waits, if that serves better than the one in hand. Every other rule holds of the order that I get.
13. No input makes a call panic.
14. Neither a report's rounding nor a close's favors any group, however many groups there are, however small their parts and however short the periods.
15. Each accepted report counts as one showing of the positions that its ranking has. Nothing else counts, and closing keeps the counts.
16. A restart from the saved settings, accounts, counts and period changes no later answer, statements included.
17. If attention never rises down the list, or every position shown has always been seen, the counts change no ranking. The accounts and the relevance lost always go by attention, and never by worth.
18. Closing never makes a group further behind or further ahead, nor turns one into the other, and no group is left further behind than the limit.
19. Nothing vanishes unrecorded: each shortfall is exactly what's carried plus what's written off, and each of those adds up to zero over the groups.
20. A close carries the sum of the claims or the sum of the leads, whichever is less, and each side divides that in proportion. A retired group carries nothing.
21. A report of an earlier period's ranking is entered in the open period. A group in it that no longer has a share isn't eligible, and its positions earn nothing, though they're counted. A ranking from a later period is refused.
22. An item that's marked as not to be boosted is never above a better one, nor above an equal one that was supplied before it. So its boost is 0, and it's never higher in the list than its plain position.
23. If I mark nothing, marks change no answer. The accounts and the counts take no notice of them.
24. Rules 2 and 5 win around a mark: a marked item holds back the rest of its group, equal items included, and nothing passes it for a third group's sake.
25. In a list with a marked item, neither plain order nor the order in which no item waits serves better than the one that I get. One order *serves better* than another if some group that's behind has positions that together both earn more and are worth more, and no group that's behind gets less of either. Here, each position's worth is rounded down to a millionth.
26. If I mark nothing, or attention never rises down the list, no other order is tried, so rule 25 changes no answer and costs no time. An unmarked list keeps its order even where a boost costs its group for a round.
27. A late report is valued by the current shares and attention, and counted at the positions of the current attention list, even if the settings have changed since its ranking was made.

## Other rules
- If every eligible group has a share of 0, each is due just what it received, so none falls behind.
- Items with equal scores stay in the order supplied, unless they're moved for a group that's behind. So a margin of 0 still breaks ties.
- For rule 5, a marked item whose group is behind counts as waiting if a later position is better, so a group that isn't behind may pass it.
- An item or a ranking that was saved without marks is read as unmarked. An unmarked item is written with `"no_boost":false`.
- A program that takes a record apart by listing every field may stop building when that record gains one. Ending the pattern with `..` mends it.
- Ids are never read, so repeated ones are passed through.
- A position that's reported twice in one call counts once. One past the end of the attention list earns nothing.
- A position's counts stop once it has been shown 2^63 − 1 times. Later reports are still accepted, and entered in the accounts.
- A round's attention is divided in whole millionths. A group's chance of being rounded up is its fraction of a millionth, in a lot that's seeded by the period's number and its attention so far. A close's parts are rounded the same way.
- New settings can't leave out a group that has an account. Retire it in a close first.
- A group that was retired and then added again has a share, so it's eligible in a late report of a ranking from before it left.
- A ranking that says it's from a period below 1 is refused.
- Period 2^63 − 1 can't be closed, since the next would have no number.
- Saved accounts are held to the ceiling on attention too, counting their positive amounts brought forward.
- `shortfall()` stops at about ±9.2 trillion. Only a made-up account goes past that, and `resume` refuses it.
