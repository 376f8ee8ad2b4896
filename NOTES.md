# Notes

## Open questions about the spec
None.

## Rules that must always hold
README.md defines the words that these use.

**A ranking**

1. It has exactly the items that I supplied: none lost, added or changed.
2. Within a group, a better item is never below a worse one.
3. No item is above one whose score is higher by more than my margin. So no list gives up more relevance than that, at any one position or as a mean weighted by attention.
4. An item is only moved above a better one for the sake of a group that has fallen behind: its own, or the better item's, which is waiting for a later position in that list that both earns more and is worth strictly more, going by what I've reported.
5. A marked item is never above a better one, nor above an equal one that was supplied before it. So its boost is 0, and it's never higher than its plain position. Rules 2 and 4 hold around it: it holds back the rest of its group, equal items included, and nothing passes it for a third group's sake.
6. Every position is filled as README.md's "The order" says, so a group that's behind does get its boost. The one exception is a list that has both a mark and rising attention, which takes plain order or the order in which no item waits if that serves better, as "Comparing orders" says. No other list spends time on those two. Neither of them serves any list with a mark better than the order that I get, and every other rule holds of that order.
7. Its `boost`, `plain_position` and `relevance_lost` are true of that ranking.

**The accounts and the counts**

8. A group builds no claim in a round in which it had no item in the list.
9. The account is honest: a group is credited with just the attention that I gave the positions where it was seen, is owed its share of what was seen, and the shortfalls add up to zero. Due and received cover only the open period, and a shortfall is brought forward plus due minus received.
10. Each accepted report counts as one showing of the positions that its ranking has. Nothing else counts, and closing keeps the counts.
11. The accounts and the relevance lost go by attention, and never by worth, and neither the accounts nor the counts take notice of marks. If attention never rises down the list, or every position shown has always been seen, the counts change no ranking.
12. A late report is entered in the open period, valued by the current shares and attention, and counted at the positions of the current attention list. If it's from an earlier period, a group in it that no longer has a share isn't eligible, and its positions earn nothing, though they're counted. A ranking from a later period is refused.
13. Neither a report's rounding nor a close's favors any group, however many groups there are, however small their parts and however short the periods.

**A close**

14. It never makes a group further behind or further ahead, nor turns one into the other, and no group is left further behind than the limit.
15. It carries the sum of the claims or the sum of the leads, whichever is less, and each side divides that in proportion. A retired group carries nothing.
16. Nothing vanishes unrecorded: each shortfall is exactly what's carried plus what's written off, and each of those adds up to zero over the groups.

**Every call**

17. No input makes it panic. Whatever is valid is accepted, and a refusal names something that's really wrong and changes nothing.
18. My shares, attention and margin stay as I gave them, however much is recorded. Closing only removes the shares of the groups that I retire, along with their accounts.
19. A restart from the saved settings, accounts, counts and period changes no later answer, statements included.

## Other rules
- A margin of 0 still lets a group that's behind win a tie.
- For rule 4, a marked item whose group is behind counts as waiting if a later position is better, so a group that isn't behind may pass it.
- An unmarked item is written with `"no_boost":false`.
- A program that takes a record apart by listing every field may stop building when that record gains one. Ending the pattern with `..` mends it.
- Ids are never read, so repeated ones are passed through.
- A position that's reported twice in one call counts once. One past the end of the attention list earns nothing.
- A part's chance of being rounded up, in a report or a close, is its fraction of a millionth. The lot is seeded by the period's number and its attention so far.
- New settings can't leave out a group that has an account. Retire it in a close first.
- A group that was retired and then added again has a share, so it's eligible in a late report of a ranking from before it left.
- `shortfall()` stops at about ±9.2 trillion. Only a made-up account goes past that, and `resume` refuses it.
