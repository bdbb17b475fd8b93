# Reviews

The owner has since settled all 14 questions, and README.md and NOTES.md have the answers.

## 2027-01-08, at 5a697ea: no bug found

### What I tried, on the built server
- **800 random audits**, against a model of my own in exact fractions. They had local contests, several seats, ties, overvotes, strays, missing ballots, boxes of one ballot, risk limits from 1% to 99%, and `max_draws` from 1. Boards were dismissed and reappointed during rounds, and each round got three closes at once. Every pull list, error count, verdict, `differs` and `look_alikes` agreed.
- **Odd input:** about 400 box names and 40 account names in paths, pieces that are empty or hold newlines or a NUL, repeated and unknown JSON fields, odd numbers and queries, and another audit's `from`. Each worked or was refused.
- **Size:** five million ballots in 50 samples, with a round of 345,000. It took 4 s to lock and open, 2 s to close and 0.4 s to search for discrepancies, or up to 2.5 s with 40 other searches running. A full request of the densest records loaded in under 2 s.
- **Storage:** after a kill, the audits were all there. A second server on the same folder, and a data file cut in half, both stop the start with a clear message.
- README.md's example runs as written.

### For the owner to decide
README.md or NOTES.md allows each of these, so none is a bug, but each could hurt. The worst is first.

1. **Should a late stray undo a confirmation?** Mayor was local to `town`, and was confirmed in round 1. In round 2, all four ballots from `east` were read with a vote for Mayor's loser. The close said `confirm`, with `strays` of `{"Mayor": 4}`, and `GET /audits/ID` showed everything as `confirmed`, with no warning. The same strays in round 1 would have forced a full count.
2. **Should a box that's in no contest be refused?** The only contest was local to `town` (60 ballots), and `east` (140) was listed with blank records. No sample could draw from `east`, so the audit was confirmed though its paper could have reversed the result.
3. **Should changes of board be approved, or at least stay on view?** In mid-round the official appointed their own account, `bоard0` with a Cyrillic о, and dismissed `board0`. They entered the records as readings, swapped the two back, and closed with `confirm`. `GET /people`, which observers are told to check, was then just as before. The only trace was each ballot's `board`, which looks like the real one's name.
4. **Should one seal be allowed in two locked audits?** The official locked two audits of one election with the same seals, and one box named differently. Both took the reveals, and gave different samples to choose from.
5. **Should a round list the earlier ballots that it draws again?** A missing ballot from round 1 was drawn again in round 2. Eve's `two_over` rose from 1 to 2, but round 2's `only=discrepancies` was empty, and no route shows that draw. Whoever has to explain the new error must redo the draw by hand.
6. **May observers see every look-alike?** This is the open question in NOTES.md. Today they and the boards get `[]` for a miscount, unless a closed round has also pulled the neighbor.
7. **Should a piece that's too long be revealable?** One of 70,000 bytes was sealed and locked, and its reveal got 413. That leaves only a full count.
8. **Should names that differ only invisibly be refused?** One contest took both `Ada` and `Ada` followed by U+200D, which a board can't tell apart.
9. **Should a thief be able to hold up a change of password?** While another token of the account kept sending wrong passwords, the owner's right one got 429 five times. The sixth try went through.

## 2027-01-08, at d4b95d6: no bug found

This review looked where the one above didn't. Its nine questions still stand.

### What I tried, on the built server
- **Upgrades:** 300 random audits, saved in every phase by the builds at de8c61c and 1505ff5. This build showed all that they had shown, and finished those under way. Its 766 decisions on contests agreed with a model in exact fractions.
- **Races and restarts:** a lock against new records, a lock against a reveal in another audit, and a close against a correction, 175 times or more each. None of 14,000 accepted readings was lost in 25 kills and stops. Three kills during the largest close each left the round open.
- **Storage:** a full disk, full memory, a linked folder, a flipped bit, a removed data file, a data file or folder replaced while in use, and an older build on newer data. Each worked, or was refused with an error.
- **Pages:** records of up to 1 MB, and a list of 451 audits, with some deleted between pages. Nothing was skipped or repeated. Long entries make a page much shorter than `limit`, so callers have to follow `next`.
- **Odd input:** 23,000 box names and 226 account names in paths, 18 odd passwords, malformed readings, and repeats with an `Idempotency-Key`. Each worked or was refused, and no repeat brought back an old password or token.

### For the owner to decide
None of these is a bug, but each could hurt. The worst is first.

10. **Should README.md warn that restoring a backup can undo a lock?** I took a backup after the seals, locked and revealed, and then restored it. The official, who now knew the draws, loaded records that matched the paper wherever it would be drawn, and the lock took the same seals. The audit confirmed Ada, though the paper had Ben ahead by 600 to 400. The observers saw the same terms, boxes, people and seed as before, and their only sign was having to reveal again. README.md advises a backup, but doesn't say to make new pieces after a restore.
11. **Should a missing ballot count against a contest that isn't in its box?** Mayor was local to `town`. When east 25 was read with a vote for Mayor's loser, Mayor went to a full count. With the same seed and that ballot entered as missing, Mayor was confirmed, and so was the audit a round later. NOTES.md allows this, but it means that losing a ballot can help a winner, where SPEC.md asks for the worst case.
12. **Should it be possible to remove an admin?** After a thief changed the admin's password, a restart with a new `ADMIN_NAME` added a second admin. Their `DELETE /officials/NAME` on the first got 403 `outranked`, and the thief went on making and removing officials. "A lost password" doesn't cover the admin.
13. **Should a round's readings be shown once a full count cuts it short?** Every ballot of round 1 was read for the loser, and the official ordered a full count instead of closing. The comparisons then got 409, even for the official, and observers saw only `is_read`. Only each board can still see what it found.
14. **Should README.md ask for more memory?** It says about 2 GB for the largest audit, and up to 4 GB. But loading stops with 507 well short of the limit: with `STET_MEMORY=1G`, at 1.6 million ballots of 50 contests. And in a round of 460,000 ballots with only 20 unread, each dismissal of a board held up other writes for about 10 s, and the server reached 4.6 GB.
