# Notes

## Open questions
None.

## Rules that must always hold
1. A board never sees the scanner's record of a ballot before the round that drew it has closed, even as another ballot's look-alike.
2. A ballot that can't be found counts as the worst case for every reported winner whose contest's sample drew it.
3. No contest's boxes change after the lock, and the same seed and box list always give each sample the same draws. A round's pulls and repeats together show each of its draws for each open contest exactly once.
4. Nobody can steer the sample, as long as one observer's piece is secret and can't be guessed. The boxes, the records and the seals are fixed before any piece is revealed, no audit is locked with the seal of a piece that has already been revealed on this service, and the seed takes every piece, exactly as it was sealed.
5. A contest is confirmed only when all its winners pass the stated test at one close, on draws from all of its boxes and no others. It goes to a full count only by its own test, its own stray or the official's order. Otherwise its sample grows. Once it ends, its status and results never change. An audit is confirmed only when every contest is.
6. Only the board that was given a ballot can enter its reading. A reading that got 204 is saved, and counts at the close unless that board corrects it. Nothing that a closed round found ever changes.
7. Only the people of an audit can see it or act in it, and replacing the admin gives nobody a place in one.
8. Nobody changes a password but its owner, even by replacing the admin. After a change, neither the old password nor an old token works.
9. A ballot is left out of its round's discrepancies only if it was found, and its marks are its record's in every contest.
10. After the lock, no board is appointed or dismissed without an entry in `board_changes`, and no entry ever changes or goes.
11. No valid write within the limits fails for lack of time because of how much is stored. It waits its turn, and then gets its usual answer.

## Other rules
These are the ones that neither SPEC.md nor README.md gives.
- Nobody has two roles in one audit.
- The names of audits, contests, candidates and boxes have 1 to 100 printable characters. Two in one list can't differ only in case, but may differ only by invisible characters, which some scripts need.
- A box's name has no slash or backslash, doesn't begin with a dot, and has no `.` or `..` as a part between semicolons or after the last.
- `local_contests` has to spell a contest or a box exactly as it's listed.
- Until the lock, an observer may replace their seal. Two observers of one audit can't have the same one, but one seal may be in two audits if both are locked before it's revealed.
- A known piece is the last thing that a seal or a lock is refused for. The refusal says nothing of the other audit or its people, though it does tell the caller that the piece was revealed somewhere.
- Within a round, a box goes to one board, whichever samples drew from it.
- A locked audit's last board can't be dismissed.
- An overvote outside a contest's boxes is a stray too. A ballot's stray counts once, in the round that pulled it, however often it's drawn.
- If the official orders a full count during a round, that round never closes. So its records are never shown to boards or observers, and a reading is still shown only to its board.
- An account's name counts as an email address if it has an @ after its first character. It's refused because the service can't check whose it is.
- A password has 8 characters to 4,096 bytes, and can't be a common one or the account's own name, in any case. `POST /password` checks the new one first, and it may be the same as the old.
- Accounts can't be deleted. Someone whom the admin takes off the officials keeps the audits that they started.
