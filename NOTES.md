# Notes

## Open questions
The spec is silent on these. Each says what the service does until the owner decides.

1. **Which sequential test?** Kaplan-Markov on a ballot-by-ballot comparison, run once for each winner. README.md states it. Check that the law where it's used allows it.
2. **What if an observer never reveals their piece?** The audit waits, and the official can only order a full count. Going on without the piece would let the last observer choose between two samples. The price is that one observer can force a full count.
3. **How bad is "the worst case"?** A missing ballot counts as a two-vote overstatement for every winner, even if the scanner recorded it for a loser. Some tools count less there.
4. **Does "compares the readings" mean two boards to a ballot?** It's taken to mean one board's reading against the scanner's record.
5. **May an election be audited twice?** The service can't tell that two audits are of one election, so an official could start over to get another sample. A locked audit can't be deleted, and its observers keep their view of it.
7. **Who vouches for the observers and boards?** The official alone appoints and dismisses them, and anyone may make accounts, even with names that look like someone else's. So an official can fill both roles themselves, or take over the unread ballots in the middle of a round. The admin could have to approve each appointment.
8. **How does a board enter a write-in?** It can't, unless the terms list a candidate for write-ins. A board that leaves one out may turn an overvote into a vote.
9. **Should one close contest send every contest to a full count?** It does, even for a tie with no votes, and if that happens before round 1, no reply says which contest it was. The official can give such a contest an audit of its own.
10. **What if a password is lost or stolen?** It can't be changed or reset. A board can be replaced, but nobody else can finish an official's audit.
11. **May names differ only by characters that can't be seen?** Two boxes or candidates may, as by a zero-width space. Some scripts need such characters, so they aren't refused.

## Rules that must always hold
1. A board never sees the scanner's record of a ballot before the round that drew it has closed.
2. A ballot that can't be found counts as the worst case for every reported winner.
3. The same seed and box list always give the same pull list.
4. Nobody can steer the sample, as long as one observer's piece is secret and can't be guessed: the boxes, the records and the seals are fixed before any piece is revealed, and the seed takes every piece, exactly as it was sealed.
5. An election is confirmed only when every winner passes the stated test. Otherwise the sample grows, or a full count is ordered.
6. Only the board that was given a ballot can enter its reading, and nothing that a closed round found ever changes.
7. Only the people of an audit can see it or act in it.
8. No audit is locked with the seal of a piece that has already been revealed on this service.

## Other rules
- A ballot with more marks than seats is an overvote, and counts for nobody in that contest. A contest that's left out of a record or a reading is blank.
- By the lock, a box has one record for each of its ballots, and `has_records` is false until it does. Load a blank record for a ballot that wasn't scanned.
- A new box list drops the records of any box that's gone or has changed its size.
- Names have 1 to 100 printable characters, and two in one list can't differ only in case. A box's name has no slash or backslash, doesn't begin with a dot, and has no `.` or `..` as a part between semicolons or after the last.
- The lock needs records for every box that add up to the reported votes, a board, and at least two observers, each with a seal.
- Until the lock, an observer may replace their seal. Two observers can't have the same one.
- A known piece is the last thing that a seal or a lock is refused for. The refusal says nothing of the other audit or its people, though it does tell the caller that the piece was revealed somewhere.
- Nobody has two roles in one audit, and its only official is the one who started it.
- Within a round, a box goes to one board. Boards may be appointed until the audit ends.
- A dismissed board's readings stand, and its unread ballots go to the others. A locked audit's last board can't be dismissed.
- Until its round closes, a reading is shown only to its board, which may correct it.
- A round can't close while a ballot has no reading. A ballot that was entered as missing stays so once its round has closed.
- A ballot that's drawn again isn't read again, and its reading counts once for each draw. So a round may have no new ballots, and the official just closes it.
- If the official orders a full count during a round, that round's records are never shown to boards or observers. The count itself is done outside the service.
- Nobody can join under an email address, or any name with an @ after its first character, since the service can't check whose it is.
- Someone who is no longer an official keeps the audits that they started. Accounts can't be deleted.
