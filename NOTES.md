# Notes

## Open questions
None.

## Rules that must always hold
1. A board never sees the scanner's record of a ballot before the round that drew it has closed, even as another ballot's look-alike.
2. A ballot that can't be found counts as the worst case for every reported winner whose contest's sample drew it.
3. No contest's boxes change after the lock, and the same seed and box list always give each sample the same draws. A round's pulls and repeats together show each of its draws for each open contest exactly once.
4. Nobody can steer the sample, as long as one observer's piece is secret and can't be guessed. The boxes, the records and the seals are fixed before any piece is revealed, no audit is locked with the seal of a piece that has already been revealed on this service, and the seed takes every piece, exactly as it was sealed.
5. A contest is confirmed only when all its winners pass the stated test at one close, on draws from all of its boxes and no others. It goes to a full count only by its own test, its own stray or the official's order. Otherwise its sample grows. Once it ends, its status and results never change. An audit is confirmed only when every contest is.
6. Only the board that was given a ballot can enter its reading. A reading that got 204 is saved, and counts at the close unless that board corrects it. Nothing that a closed round found ever changes.
7. Only the people of an audit can see it or act in it, and replacing the admin gives nobody a place in one.
8. Nobody changes a password but its owner, even by replacing the admin. After a change, neither the old password nor an old token works.
9. A ballot is left out of its round's discrepancies only if it was found, and its marks are its record's in every contest.
10. After the lock, no board is appointed or dismissed without an entry in `board_changes`, and no entry ever changes or goes.
11. No valid write within the limits fails for lack of time because of how much is stored. It waits its turn, and then gets its usual answer.

## Other rules
- The test is Kaplan-Markov on a ballot-by-ballot comparison, run once for each winner.
- There's no seed without every piece. If an observer never reveals theirs, the official can only order a full count, since going on would let the last observer choose between two samples.
- A missing ballot is a two-vote overstatement for every winner, even if the scanner recorded it for a loser. It doesn't count against a contest that isn't in its box, or one lost ballot would force many full counts.
- One board reads a ballot, and its reading is compared with the scanner's record.
- Observers get only the look-alikes that boards get, since they could pass a record on to a board.
- The service doesn't detect a second audit of one election, and one seal may be in two audits if both are locked before it's revealed. A locked audit can't be deleted, and its observers keep their view of it.
- The official alone appoints and dismisses an audit's observers and boards, and nobody has to approve them.
- Write-ins are listed in the terms as a candidate.
- A contest that's too close for any sample, even a tie with no votes, ends at the last reveal. If they all are, there's no round 1.
- Any mark outside a contest's boxes is a stray, even an overvote. A missing ballot has none, and a ballot's stray counts once, in the round that pulled it.
- A box may be in no contest, and is then never drawn.
- `local_contests` has to spell a contest or a box exactly as it's listed. A contest that's local to every box shares the sample of those that aren't local.
- The names of two boxes or candidates may differ only by invisible characters, which some scripts need.
- A ballot with more marks than seats is an overvote, and counts for nobody in that contest. A contest that's left out of a record or a reading is blank.
- By the lock, a box has one record for each of its ballots, and `has_records` is false until it does. Load a blank record for a ballot that wasn't scanned.
- A new box list drops the records of any box that's gone, has changed its size or has lost a contest, even if they had no mark in it.
- Names have 1 to 100 printable characters, and two in one list can't differ only in case. A box's name has no slash or backslash, doesn't begin with a dot, and has no `.` or `..` as a part between semicolons or after the last.
- The lock needs records for every box that add up to the reported votes, a board, and at least two observers, each with a seal.
- Restoring a backup undoes all that came after it, even a lock or a reveal, and the service can't tell. Every unlocked audit then needs new pieces.
- Until the lock, an observer may replace their seal. Two observers can't have the same one. A piece that's too long for a request can be sealed, but never revealed.
- A known piece is the last thing that a seal or a lock is refused for. The refusal says nothing of the other audit or its people, though it does tell the caller that the piece was revealed somewhere.
- Nobody has two roles in one audit, and its only official is the one who started it.
- Within a round, a box goes to one board, whichever samples drew from it. Boards may be appointed until the audit ends, or has had 1,000 board changes.
- A dismissed board's readings stand, and its unread ballots go to the others. A locked audit's last board can't be dismissed.
- Until its round closes, a reading is shown only to its board, which may correct it.
- A round can't close while a ballot has no reading. A ballot that was entered as missing stays so once its round has closed.
- A ballot that's drawn again isn't read again, and its reading counts once for each draw. So a round may have no new ballots, and the official just closes it.
- An empty `only=` gets 400, as any other value but `discrepancies` does.
- If the official orders a full count during a round, that round's records are never shown to boards or observers, and a reading is still shown only to its board. The count itself is done outside the service.
- Nobody can join under an email address, or any name with an @ after its first character, since the service can't check whose it is.
- A password has 8 characters to 4,096 bytes, and can't be a common one or the account's own name, in any case. `POST /password` checks the new one first, and it may be the same as the old. All of an account's sessions share its tries there, so a thief's wrong ones can hold up the owner.
- Someone who is no longer an official keeps the audits that they started. Accounts can't be deleted.
