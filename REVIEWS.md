# Reviews

## 2027-01-08, at 5a697ea: no bug found

### What I tried, on the built server
- **800 random audits**, against a model of my own in exact fractions. They had local contests, several seats, ties, overvotes, strays, missing ballots, boxes of one ballot, risk limits from 1% to 99%, and `max_draws` from 1. Boards were dismissed and reappointed during rounds, and each round got three closes at once. Every pull list, error count, verdict, `differs` and `look_alikes` agreed.
- **Odd input:** about 400 box names and 40 account names in paths, pieces that are empty or hold newlines or a NUL, repeated and unknown JSON fields, odd numbers and queries, and another audit's `from`. Each worked or was refused.
- **Size:** five million ballots in 50 samples, with a round of 345,000. It took 4 s to lock and open, 2 s to close and 0.4 s to search for discrepancies, or up to 2.5 s with 40 other searches running. A full request of the densest records loaded in under 2 s.
- **Storage:** after a kill, the audits were all there. A second server on the same folder, and a data file cut in half, both stop the start with a clear message.
- README.md's example runs as written.

### For the owner to decide
README.md or NOTES.md allows each of these, so none is a bug, but each could hurt. The worst is first.

1. **Should a late stray undo a confirmation?** Mayor was local to `town`, and was confirmed in round 1. In round 2, all four ballots from `east` were read with a vote for Mayor's loser. The close said `confirm`, with `strays` of `{"Mayor": 4}`, and `GET /audits/ID` showed everything as `confirmed`, with no warning. The same strays in round 1 would have forced a full count.
2. **Should a box that's in no contest be refused?** The only contest was local to `town` (60 ballots), and `east` (140) was listed with blank records. No sample could draw from `east`, so the audit was confirmed though its paper could have reversed the result.
3. **Should changes of board be approved, or at least stay on view?** In mid-round the official appointed their own account, `bоard0` with a Cyrillic о, and dismissed `board0`. They entered the records as readings, swapped the two back, and closed with `confirm`. `GET /people`, which observers are told to check, was then just as before. The only trace was each ballot's `board`, which looks like the real one's name.
4. **Should one seal be allowed in two locked audits?** The official locked two audits of one election with the same seals, and one box named differently. Both took the reveals, and gave different samples to choose from.
5. **Should a round list the earlier ballots that it draws again?** A missing ballot from round 1 was drawn again in round 2. Eve's `two_over` rose from 1 to 2, but round 2's `only=discrepancies` was empty, and no route shows that draw. Whoever has to explain the new error must redo the draw by hand.
6. **May observers see every look-alike?** This is the open question in NOTES.md. Today they and the boards get `[]` for a miscount, unless a closed round has also pulled the neighbor.
7. **Should a piece that's too long be revealable?** One of 70,000 bytes was sealed and locked, and its reveal got 413. That leaves only a full count.
8. **Should names that differ only invisibly be refused?** One contest took both `Ada` and `Ada` followed by U+200D, which a board can't tell apart.
9. **Should a thief be able to hold up a change of password?** While another token of the account kept sending wrong passwords, the owner's right one got 429 five times. The sixth try went through.
