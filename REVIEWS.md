# Reviews

## 2027-01-08, of d84dd5f
One bug was found. Below, an item's group is its letter, and (m) means that it's marked. Unless a case says otherwise, shares are equal, the margin is 0.05 and every position is seen. "b is 2 behind" means resumed accounts in which a is 2 ahead.

### Bug: a group that's behind is pushed down to wait for a position that a mark keeps it from getting
**Input.** Attention is `[0.5, 0.1, 1, 0.1]`, and b is 2 behind. Rank b1=0.9, a1=0.89, a2=0.88 (m), a3=0.87.

**The right answer** is b1, a1, a2, a3, with no boost. b1 can't get position 2, since a2 is marked and a3 can't pass a2. So the top is the best that it can have, and the top is its own by score. NOTES.md's rule 5 only lets a1 pass it for b's sake, and SPEC.md has the controller boost the groups that have fallen behind.

**What it did.** It gave a1, b1, a2, a3, with a boost of 0.01 for a1 and 0.002352941 of relevance lost. The group that's ahead is boosted, and the one that's behind drops from 0.5 to 0.1. It never recovers, although nothing of b's is marked. After 1,000 rounds from a fresh start:

| | b is due | b has received |
|-|-|-|
| As above | 850 | 100.4 |
| With a margin of 0, which is plain order | 850 | 500 |
| Without the mark | 850 | 850.1 |

The order does follow README.md's "If every item is either waiting or held back…", but TICKET.md doesn't ask for that. It happens too if the marked item is in a third group that's level: b1=0.9, a1=0.89, c1=0.88 (m), a2=0.87 gives a1, b1, c1, a2, where the ticket's "filled from the other items" gives a1, a2, b1, c1.

### For the owner to decide
These follow the ticket, or README.md or NOTES.md names them, but each can hurt a group for good.
1. **Should a marked item count among the *n* items in reach?** The ticket says that it's out of reach, so it doesn't, and a group that's behind can then get less than plain order would give it.
   - With attention `[0.6, 0.3, 1]` and b 2 behind, a1=0.9, a2=0.89 (m), b1=0.88 gives b1, a1, a2. The boost takes b from 1 to 0.6, and 1,000 rounds later it's 352 behind. Without the mark it catches up.
   - With `[0.5, 1, 0.2]` and shares of 1 and 3, b1=0.9, b2=0.89 (m), a1=0.88 settles on a1, b1, b2. That gives b 1.2 a round, where it's due 1.275 and plain order gives it 1.5.
2. **May an item pass a marked one for a third group's sake?** This is NOTES.md's open question, and "no" has a cost. With `[0.3, 0.7, 0.7]` and shares of 3, 7 and 7, b1=0.9, c1=0.89 (m), a1=0.88 stays in that order, and after 1,000 rounds b has 300 of the 700 that it's due. The ticket's words give a1, b1, c1, which meets every share.
3. **Should a mark hold back an equal item of its own group?** With `[1, 0.5, 0.25]` and b 2 behind, a1=0.9, b1=0.89 (m), b2=0.89 gives a1, b1, b2. The ticket's words give b2, a1, b1, which doesn't break rule 2.
4. **Are README.md's two ways of missing shares without marks acceptable?** Both happen as it says. In its first example, c gets 65.6 of the 252 that it's due in 1,000 rounds. With `[1, 0.5]` and viewers who only see position 1, one of two close rivals gets nothing at all.
5. **Should a misspelled mark be refused?** `json.decode` skips unknown fields, so an item with `"noBoost":true` is read as unmarked, and is boosted. A caller has to choose `json.decode_strict` to be told.

### What else was tried
All of this went through a separate program that added the package and spoke JSON, and found nothing more.
- 90,000 random steps of ranking, late reports, closes, retiring, adding groups again and restarts, against a model written from README.md. They had many ties, marks, empty lists, and zero shares and attention.
- Shares built from a known rota, for 1,000 rounds each, with up to eight items within the margin and falling, rising or uneven attention. All 7,500 without marks were tracked. Of 7,500 with marks, 182 drifted.
- Whether the only group that's behind ever gets less than in plain order. It never did in 45,000 unmarked lists, nor in 15,000 with marks and falling attention. It did in 249 of 30,000 with marks and other attention.
- JSON with exponents, the largest scores and margin, repeated keys, null marks and odd group names. README.md's example and the demo run as described.
- Long lists. 200,000 items with 100 positions took under a second a round. Attention for all of 100,000 positions took 8 s, or 56 s if it rises, which is the square law that README.md gives.

## 2027-01-08, a second review, of c046230
No new bug was found. The code hasn't changed since the review above, so its bug is still open. This one looked at several lists sharing a controller, viewers who change, small shortfalls and many groups. The notation is the same.

### For the owner to decide
These follow the rules in README.md and NOTES.md, but can hurt a group. Nothing is marked in any of them.
1. **Should lists whose viewers behave differently share their counts?** They do, so if attention rises, the fault that the counts were added to mend comes back: a group waits for a position that its own viewers don't reach. Every item here is within the margin, and nobody skips a position, so it's none of README.md's "three cases" of missing shares. **That list is incomplete**, and doesn't say that such lists need a controller each.
   - Attention is `[0.5, 1]`. In each round, a1=0.9, b1=0.89 is shown once with only position 0 seen, and c1=0.9, d1=0.89 twice with both seen. After 1,000 rounds b is due 250 and **has received nothing**. Without c and d's list, it gets all 250. Closing every 100 rounds with a limit of 0 doesn't help.
   - Short lists that go unseen do it too. Attention is `[0.9, 1]`. In each round, a1=0.9, b1=0.89 is shown once with both seen and once with only position 0 seen, and c1=0.9 alone twice with nothing seen. b1 ends up boosted every time, although b is ahead. After 1,000 rounds a has 999.9 of the 1,400 that it's due. Without c's list, it gets 1,399.9.
2. **Should old counts fade?** They don't, and a close keeps them, so the longer a controller has run, the longer it takes to notice a change. With `[0.9, 1]`, show a1=0.9, b1=0.89 100,000 times with both seen. If viewers then see only position 0, b gets nothing for the next 11,000 rounds, and falls about 5,000 behind before it recovers. README.md's list doesn't have this either.
3. **May a boost leave its own group with less than plain order would give it?** With `[0.1, 1]` and b 0.05 behind, a1=0.9, b1=0.89, b2=0.88 gives b1, a1, b2. The boost takes b from 1 to 0.1, so it ends the round 0.5 behind, where plain order leaves it 0.4 ahead. It does catch up later. The review above never saw this without marks. Here, with shortfalls from 0.05 to 50, it happened in 2,896 of 150,000 lists, though b always got at least its shortfall.
4. **Should a late report be valued by the settings that its ranking was made with?** It goes by the new ones, with no warning, as NOTES.md says. A ranking of a1, b1 that was made under `[1, 0.5]` and recorded under `[100, 50]` puts b 25 behind, and not 0.25. If b was retired and added again in between, that report gives its new account a claim from before it left.

### What else was tried
All of this went through separate programs that added the package, and found nothing more.
- 20,000 random unmarked histories with ties, skipped positions and closes, against the package as it was before marks. Every answer compared was the same. That version's tests, demo and benchmark still pass `stet check` against this one.
- Shares built from a known rota over two to four different lists, for 1,000 rounds each, with viewers who read from the top. Of 3,000 with uneven attention and viewers who differ by list, as in question 1, 22 drifted. None of the other 15,000 did.
- 24,000 unmarked runs with any shares, and scores that are in and out of the margin. None left the worst shortfall more than 15 above plain order's after 500 rounds. Of 24,000 with marks, 267 did, which README.md warns of.
- The lot, with the smallest and largest shares, and up to 30 million periods of one report. No group's error grew faster than chance.
- 200 tasks that ranked and recorded through one shared controller, in a release that says `must only panic explicitly`. All 20,000 reports were in the statement.
- Saved JSON with repeated groups, missing counts, overflowing numbers, and the largest amounts brought forward and counts.
- A million groups, where a restart through JSON and retiring all but one each took about a second. Ranking ten items took 44 ms there, and the ranking is 82 MB as JSON, since it has every account. A million items that were tied, sorted, reversed or marked took about 0.3 s a round.
