# Ballot Audit Rounds

After an election, officials check the scanners by reading a random sample of the paper ballots. This HTTP service runs that audit. It draws the ballots from a seed that no one person chooses, and has audit boards read them without seeing what the scanner recorded. As each round closes, it confirms the result, enlarges the sample or orders a full count.

Start with [Running an audit](#running-an-audit) and [What's proved, and what's only tested](#whats-proved-and-whats-only-tested). The rest is for reference:

- **Officials and boards** need [Routes](#routes), [Setting an audit up](#setting-an-audit-up), [Rounds](#rounds), [Accounts](#accounts) and [Limits](#limits).
- **Observers** need [What observers should watch for](#what-observers-should-watch-for) and [The draw and the test](#the-draw-and-the-test), which has enough to repeat both by hand.
- **Whoever runs the server** needs [Running the server](#running-the-server).
- **Programmers** should go on to [AGENTS.md](AGENTS.md).

## Running an audit

An audit has one official, at least two observers and at least one board.

1. The **official** starts it with its *terms*, which are the contests and their reported votes. They appoint the others, and load the list of boxes and the scanner's *record* of each ballot.
2. Each **observer** makes up a secret *piece* of the seed, and sends only its hash, which is their *seal*.
3. The official **locks** the audit, which fixes the boxes, the records, the observers and the seals.
4. The observers **reveal** their pieces. The last piece makes the seed, and opens round 1.
5. Each **board** pulls the ballots on its list, and enters a *reading* of what it sees on each.
6. The official **closes** the round. If that doesn't end the audit, the next round opens, and the boards read again.

To try it, build the server and start it, with ann as its admin:

    stet build
    ADMIN_NAME=ann ADMIN_PASSWORD='a long password' tmp/main

Then run this in bash in another terminal. It needs curl and jq, and a server with no data yet. It takes an audit of six ballots from start to finish, and its last line of output is `"confirm"`.

```sh
site=http://127.0.0.1:8080
token() { curl -s $site/$1 --json '{"name":"'$2'","password":"a long password"}' | jq -r .token; }
call() { curl -s -H "Authorization: Bearer $1" -X $2 $site$3 ${4:+--json "$4"} | jq -c .; }
new_piece() { od -An -v -N32 -tx1 /dev/urandom | tr -d ' \n'; }   # 64 random hex digits
seal() { printf %s "$1" | sha256sum | cut -c1-64; }
ann=$(token login ann) olga=$(token join olga) omar=$(token join omar) board=$(token join board1)

# The official sets the audit up.
audit=/audits/$(call $ann POST /audits '{"name":"Spring","contests":[{"name":"Mayor",
  "candidates":[{"name":"Ada","votes":6},{"name":"Ben","votes":0}]}]}' | jq -r .id)
call $ann POST $audit/people '{"name":"olga","role":"observer"}'
call $ann POST $audit/people '{"name":"omar","role":"observer"}'
call $ann POST $audit/people '{"name":"board1","role":"board"}'
call $ann PUT $audit/boxes '{"boxes":[{"name":"east","ballots":6}]}'
call $ann PUT $audit/boxes/east/records "$(jq -n '{ballots: [range(6) | {Mayor: ["Ada"]}]}')"

# Each observer makes a new piece on their own machine, and keeps it secret until the lock.
olga_piece=$(new_piece) omar_piece=$(new_piece)
call $olga PUT $audit/seal '{"seal":"'$(seal $olga_piece)'"}'
call $omar PUT $audit/seal '{"seal":"'$(seal $omar_piece)'"}'
call $ann POST $audit/lock
call $olga POST $audit/reveal '{"piece":"'$olga_piece'"}'
call $omar POST $audit/reveal '{"piece":"'$omar_piece'"}'

# The board reads each ballot on its list, and the official closes the round.
for ballot in $(call $board GET $audit/rounds/1/pulls | jq -r '.pulls[] | "\(.box)/\(.position)"'); do
  call $board PUT $audit/readings/$ballot '{"status":"found","marks":{"Mayor":["Ada"]}}'
done
call $ann POST $audit/rounds/1/close | jq .decision
```

## What's proved, and what's only tested

What's **proved** holds for every input. What's **checked** is tried each time it happens, and the request fails if it doesn't hold. What's **tested** was only tried on examples.

In short, there are proofs about what boards can see, which ballots are drawn, what the lock fixes, how errors are counted, and how a contest ends. The risk's formula, passwords, keeping strangers from reading an audit, and surviving crashes are only tested.

The list below says just how far each proof goes. Its numbers are those of the rules in [NOTES.md](NOTES.md). A proof that says "no route" covers any that's added later, and is checked on every write too.

1. **Boards are blind.**
   - Proved: until a round that drew a ballot has closed, its record and its box's totals make no difference to what anyone but the official gets from today's `GET` routes, or from entering a reading. That includes refusals and look-alikes.
   - Tested: the same for the other writes and for putting comparisons into pages, and that each route answers for the real caller.
2. **A missing ballot is the worst case.**
   - Proved: each draw of one is a two-vote overstatement for every winner of that sample's open contests. No reading overstates by more, and a larger error always counts more against the winner.
3. **The draws repeat, and each is shown.**
   - Proved: no route changes a contest's boxes after the lock. A draw is the ballot that the stated formula gives, in whatever order the boxes were listed. The seed and the draws use no clock or randomness. Opening a round leaves each draw stored once, on its ballot, if the earlier ones were. No route adds a ballot or a draw at any other time, or removes one.
   - Checked as a round opens: the whole stored list is what the formula gives.
   - Tested: the draws match Rivest's published example, two boxes can't share a name, and the boards' pages make up the stored list. In every round of 130 random audits, the pulls and repeats together have just the draws that the formula gives, each once for each open contest.
4. **Nobody steers the sample.**
   - Proved: no route changes an audit's terms or moves it back a phase. None stores a piece before the lock, or changes the boxes, records, observers or seals after it. None locks an audit unless it has two observers, a seal from each, and every box marked `has_records`. There's no seed until every sealed piece is revealed.
   - Proved: no route locks an audit with the seal of a piece that any audit has revealed, and none changes or removes a piece that was revealed in a locked audit.
   - Checked: a stored piece matches its seal.
   - Tested: `has_records` means a record for every ballot, the lock finds all the observers, and the seed is the stated hash of every piece. A known piece's seal is refused, a refused lock names the right observers, and neither refusal tells of the other audit.
5. **A contest ends for its own reason, and once.**
   - Proved: the winners have the most votes, and a margin is the lead over the strongest loser. Contests share a sample just when they have the same boxes, and a contest's N is the ballots in those boxes.
   - Proved: at a close, each winner of an open contest gets the error of every draw of its sample, and of no other. The test confirms a contest just when all its winners pass, and calls for a full count just when one can't pass at the largest sample. Otherwise the sample grows by at least enough. A sample with no open contest doesn't grow.
   - Proved: no route closes a round without carrying out its decision. None confirms a contest unless all its winners passed at that close with no stray. None sends one to a full count unless one of its winners can't pass at the largest sample, the close found a stray in it, or the official orders it.
   - Proved: once a contest has ended, no route changes that, and no later close tests it. An audit is confirmed only if every contest is, and goes to a full count only once every contest has ended.
   - Proved: a close counts just the round's ballots that were read with a mark outside the contest's boxes as its strays. A contest gets a `warning` just when it's shown as confirmed and the close of one of the audit's rounds counted a stray in it.
   - Checked at a close: each open contest's sample has as many draws as it should.
   - Tested: "pass" means what "The draw and the test" says, which takes in the risk's formula, its limit and which marks count as votes. The largest sample and each round's size are the stated ones. The records add up to the reported votes at the lock, and none has a stray. A stray comes before `too_close` as the reason, and a contest's `strays` is the right total.
6. **Readings count, and results stand.**
   - Proved: no route changes a closed round or its results, or hands a ballot that has been read to another board. Only a ballot's board changes its reading, and only while its round is open.
   - Checked at a close: every ballot has a reading.
   - Tested: an accepted reading is saved. In the largest round, 20,000 readings outlast a kill, and once every reading has got 204, the close confirms the audit.
7. **An audit is private.**
   - Proved: no route lets a stranger change an audit. Only its official changes its people, boxes and records, and nobody becomes its official but by starting it. Only an observer sets their own seal. The access check lets in none but the audit's people.
   - Tested: every route makes that check, and allows just the roles under "Routes". So it's only tested that a stranger can read nothing, and that the official alone locks an audit or closes a round.
   - Tested: after random runs of joins, promotions and restarts, only the newest admin and their officials have a role, and no restart has changed a place in an audit. Even with a crash, the new admin comes and the old roles go together.
8. **Only its owner changes a password.** None of this is proved.
   - The compiler makes sure that no code uses the library's ways to reset one.
   - Tested: a change needs the old password and ends every old token, even with a login or a second change at the same time, a crash or a restart. Replacing the admin changes no password and ends no session.
9. **No discrepancy is left out.**
   - Proved: `only=discrepancies` drops a ballot just when it was found, and its marks are its record's in every contest. `differs` names just the contests whose marks differ. A search for look-alikes finds just the matching positions within two, among the records that the caller is allowed.
   - The compiler makes sure that the route saves nothing, and that only the code of the rounds' routes can work out `differs` or `look_alikes`.
   - Tested: the route passes on the audit's contests and the caller's `only`, its pages hold every ballot of the round, and `look_alikes` is `[]` whenever `differs` is. Audits with look-alikes get the stated errors, risks, decisions and pulls.
10. **Board changes stay on view.**
    - Proved: after the lock, no route appoints or dismisses a board without adding an entry that has its name, the change and the time. Only a locked audit's official adds one, after the others, and no route changes or removes one.
    - Tested: nothing else adds an entry, `GET /people` shows them all in order, and the limit is 1,000.
11. **A write waits its turn.**
    - Proved: every route that writes is added in one place, and none sets its own limit on time or CPU time.
    - Tested: the limits that they share are enough. Every kind of write gets its usual answer behind slow ones, and so do the largest round's readings, and other people's writes among them.

**Only tested, for all the rules:**
- Box lists, records and readings, including `missing`, are stored as they were sent.
- A close hands the test the right stored data: this audit's terms, boxes and ballots, this round's number and sizes, and which contests are open. The proofs of rules 2 and 5 start from what it's handed.
- Replies show what was stored or worked out, also for audits that an earlier build saved.
- A valid request is accepted. A server that refused everything would meet most of the proofs.
- The rules survive crashes, failing disks, simultaneous requests and the largest inputs.

The proofs trust the library's store, sign-in and SHA-256. They say nothing of a request that panics, which saves nothing, or of restoring a backup, which undoes all that came after it.

**Nothing makes sure** that a piece can't be guessed, that the observers are independent, or that the time a reply takes gives no record away. An official can appoint their own accounts as boards. They, or whoever runs the machine, can show a board the records by other means. And a board may guess them from the reported votes, as in a contest that was unanimous.

## Routes

Requests and replies are JSON, and a refusal is `{error, message}`. [Accounts](#accounts) says how to get the bearer token that these routes need. `POST /audits` starts an audit, and `GET /audits` lists your own. The rest are under `/audits/ID`, where "all" means all of that audit's people:

| Route | Who | What it does |
|-|-|-|
| `GET` | all | Shows the terms, each contest's status and strays, and the phase: `setup`, `revealing`, `reading`, `confirmed` or `full_count`. |
| `DELETE` | official | Removes an audit that isn't locked. |
| `GET /people`, `/boxes`, `/seed` | all | Show what has been set up, and each change of board since the lock. |
| `POST /people`, `DELETE /people/NAME` | official | Appoint or dismiss an observer or a board. |
| `PUT /boxes` | official | Loads the list of boxes, and any local contests. |
| `PUT`, `GET /boxes/BOX/records` | official | Load or show one box's records, in the order of its ballots. |
| `PUT /seal` | observer | Takes the SHA-256 of a secret piece. |
| `POST /lock` | official | Ends the set-up. |
| `POST /reveal` | observer | Takes the piece. |
| `GET /rounds/N/pulls` | all | Lists the ballots to pull. A board gets only its own. |
| `GET /rounds/N/repeats` | all | Lists the earlier rounds' ballots that this one drew again. |
| `PUT /readings/BOX/POSITION` | board | Takes `{"status":"found","marks":…}` or `{"status":"missing"}`. |
| `POST /rounds/N/close` | official | Compares and decides, and opens the next round if one is needed. |
| `GET /rounds/N` | all | Shows progress and, once it's closed, each winner's errors and risk, and any strays. |
| `GET /rounds/N/comparisons` | all | Shows a closed round's records beside its readings, and where they differ. |
| `POST /full-count` | official | Ends a locked audit by ordering a full count of its open contests. |

Audits, pulls, repeats and comparisons come in pages. Pass a reply's `next` as `?from=` to get the next page, and `limit` to set its size.

## Setting an audit up

**The terms.** `POST /audits` takes `{name, contests: [{name, seats?, candidates: [{name, votes}]}], risk_limit_percent?, max_draws?}`. The defaults are 1 seat, 5% and 10,000 draws. List write-ins as a candidate, such as "Write-in". A board can't enter them otherwise, and leaving one out may turn an overvote into a vote.

**The boxes.** A contest is in every box, unless `PUT /boxes` makes it *local* by naming the boxes that hold its ballots:

    {"boxes": [{"name": "east", "ballots": 140}, {"name": "town", "ballots": 60}],
     "local_contests": [{"name": "Mayor", "boxes": ["town"]}]}

`GET /boxes` shows `local_contests` as it was sent, or `[]`. An unknown or repeated contest or box, or an empty `boxes`, gets 400 `bad_local_contests`. A new list replaces the whole of the old one. It drops the records of any box that's gone, has changed its size or has lost a contest, even if they had no mark in it.

**The records.** A box needs one record for each of its ballots, and its `has_records` is false until it has them. In a record, as in a reading, a contest that's left out is blank. Load a blank record for a ballot that wasn't scanned. A mark in a contest that isn't in the box gets 400 `bad_marks`.

If a box's records are too large for one request, send them in parts, in order, each with `?from=` and the position of its first ballot. A part replaces all of the box's records from there on. Such a box also comes back in parts, by `next` and `?from=`.

**The pieces.** An observer needs a new random piece for each audit, and it has to be text. A piece is *known* as soon as any audit on this service accepts a reveal of it. Its seal then gets 409 `piece_known`. If it was sealed earlier, the lock gets that instead, and names the observers who have to seal again. An audit that's already locked goes on.

**The lock** needs a board, a seal from every observer, and records for every box that add up to the reported votes. If an observer then never reveals their piece, the official can only order a full count, since going on without it would let that observer choose between two samples.

## Rounds

A board may correct a reading until its round closes, and until then nobody else is shown it. A round can't close while a ballot has no reading.

In `GET /audits/ID`, each contest has its `status`, its `ballots` (those in its boxes, or 0 with no box list) and its `sample_size` (the draws made while it was open). A closed round's `winners` covers just the contests that were open in it.

When an audit ends in a full count, count the contests whose `status` is `full_count`. That's done outside the service.

### Strays

A mark in a contest that isn't in the ballot's box is a *stray*. A reading may have one, since boards enter what they see, but it shows that the box list was wrong. So when that round closes, the contest goes to a full count as `stray_ballot`, whatever the test says, unless it had already ended. A closed round's `strays` maps each contest, open or not, to how many of that round's ballots had one, leaving out zeros.

In `GET /audits/ID`, each contest's `strays` is its total over the closed rounds. A confirmed contest that has any also has `warning: "late_stray"`, since they turned up after it was confirmed. Its status and the audit's stay as they are, but its test didn't cover all of its ballots. **Count such a contest by hand.**

A missing ballot doesn't count against a contest that isn't in its box, though it might have had a stray. Otherwise one lost ballot would force many full counts.

### Explaining discrepancies

In each entry of `GET /rounds/N/comparisons`, `differs` names the contests in which the reading's marks aren't the record's, in the order of the terms. It compares marks and not votes, so an overvote differs from a blank and from another overvote, though neither is an error. The order of marks doesn't matter. Every contest counts, open or not and whichever sample drew the ballot, and so does a stray. For a missing ballot it's `[]`.

`look_alikes` helps to find a board that miscounted down the stack. It has the positions in the same box, up to two before or after the ballot, whose records have just the reading's marks in every contest, in ascending order. It's `[]` whenever `differs` is. A look-alike is only a hint, since neighbors are often marked alike by chance. Neither list changes any error, risk, decision or pull list.

**Only the official gets every look-alike.** Naming one gives its record away, and a later round may pull it. So boards, and observers who could tell them, get just those that a closed round has pulled, even after the audit ends. For them, `[]` doesn't rule out a miscount.

With `?only=discrepancies`, the route lists just the ballots that are missing or that differ, in the same order. Any other value of `only` gets 400, even an empty one.

**An error can also come from an earlier round's ballot** that was drawn again. `GET /rounds/N/repeats` lists each of those as `{box, position, pulled_in, draws_by_contest}`, whether the round is open or closed. `pulled_in` is the round whose comparisons have it, and `draws_by_contest` has only this round's draws. The order, pages and refusals are those of the pulls, but a board gets the whole list. A round may have only repeats, and the official then just closes it.

### Changes of board

The official may appoint and dismiss boards until the audit ends. A dismissed board's readings stand, and can no longer be corrected. Its unread ballots go to the other boards.

`GET /people` has `people`, who are in the audit now, and `board_changes`. That lists every appointment and dismissal after the lock, oldest first, as `{name, change, at}`, where `change` is `appointed` or `dismissed`. A refused request adds nothing.

## What observers should watch for

- **A second audit of one election.** The service doesn't detect one, so an official could start over to get another sample. Make sure that the result that's announced is from the audit that you sealed a piece for, and that it's the only one that was locked.
- **A piece that others could know.** The service adds no randomness of its own, and can't tell whether a piece is guessable or was used elsewhere. An official who knows every piece before the lock can steer the sample.
- **Being asked to reveal twice.** Don't do it, even if all that you can see is as it was. It's the sign of a [restored backup](#backups), and that section says what to do.
- **Who is appointed.** The official alone appoints people, and anyone may make an account, even with a name that looks like someone else's. So an official could fill the roles themselves, or hand the unread ballots to their own account in the middle of a round. Check `GET /people` against the people you know before the lock, and its `board_changes` after each close. A swap stays there even if it's swapped back, so ask about every entry, however familiar its name looks.
- **Which boxes hold a local contest.** The service trusts `local_contests`. If a box is left out, its votes in that contest are never audited, and only come to light if another sample happens to pull one. Check `GET /boxes` against the county's own list of ballot styles before the lock.
- **A box that's in no contest.** If every contest is local, a box may be in none of them. The service accepts that, and never draws from it, whatever its paper holds. Check `GET /boxes` for one before the lock.
- **A late stray.** Check `GET /audits/ID` after each close. If a contest has a `warning`, see that it's [counted by hand](#strays).

## The draw and the test

test/recheck.py does all of this a second time, in Python with exact fractions.

**The seed** is the SHA-256, in lower-case hex, of the pieces, sorted by their bytes and joined by newlines.

**The samples.** Contests with exactly the same boxes share one sample. Each sample is drawn, sized and tested by itself: N is the ballots in its boxes, and `max_draws` applies to each. It takes the largest size that one of its open contests needs, and with none open it stops growing.

**The draw** is Rivest's sampler, with replacement. Number a sample's N ballots from 0, with its boxes sorted by the bytes of their names. Its draw k, from 1, picks ballot `SHA-256("SEED,k") mod N`, where the hash is read as one big-endian number. Positions in a box count from 1.

**The rounds** are shared by all samples, and a round's `sample_size` adds up all their draws so far. A ballot is pulled once, and read whole by one board. If it's drawn again, it isn't read again. Found or missing, it counts only in the samples that drew it, once for each draw. A pull's `draws_by_contest` maps each contest that was open in that round and drew it to those draws, and `draws` has all those numbers, ascending, each once.

**The votes.** A contest's winners are the `seats` candidates with the most reported votes. Each mark is a vote, but a ballot with more marks than seats is an *overvote*, and counts for nobody in that contest.

**The test** is Kaplan-Markov, with γ = 1.03905 (Lindeman and Stark, "A Gentle Introduction to Risk-limiting Audits", 2012). It's run once for each winner. For a winner who leads the strongest loser by V votes, the risk is the product over all their sample's draws of

    (1 - V / (2γN)) / (1 - e / (2γ))

Here e, from -2 to 2, is the most by which the ballot's record overstated the winner's lead over any loser. It's 2 for a missing ballot, even one that was recorded for a loser. A winner passes when the risk is at or under the limit, and rounding goes against the winner.

**The decision** is made for each open contest, on its own winners, at the last reveal and at each close. If they all pass, it's `confirmed`. If one couldn't pass within `max_draws` or N draws, whichever is less, even with no more errors, it's a `full_count`, with the `reason` `too_close`. That's always so for a tie, even one with no votes. Otherwise it stays `open`, and its sample grows to the size at which all would pass with no more errors, and by at least a quarter (rounded down) as far as that limit allows. A [stray](#strays) overrides all of that, and `POST /full-count` ends all open contests as `ordered`. A contest that has ended stays as it is.

While any contest is open, rounds go on, and a round's `decision` is `enlarge`. Then the audit is confirmed if every contest is, and otherwise its phase and the `decision` are `full_count`. If every contest ends at the last reveal, there's no round 1.

**For example,** take 200 ballots in one box, all recorded for Ada, and the pieces `apple` and `pear`. V and N are both 200, so each draw with no error multiplies the risk by 0.5188. Four draws would leave 7.244% and five leave 3.758%, so round 1 has five. They pick positions 71, 151, 57, 25 and 127.

## Accounts

Anyone may `POST /join` or `/login` with `{name, password}`, which returns a bearer token, and `POST /logout` ends it. A name can't be an email address. The admin may start audits, and says who else may by `PUT` and `DELETE /officials/NAME`.

Anyone who's signed in may `POST /password` with `{password, new_password}`. That changes their own password, ends all their sessions, and replies as `/login` does. A wrong `password` gets 403 `bad_password`.

After a few wrong passwords, `POST /password` allows one try every 30 s for that account, and others wait or get 429. So a thief who holds one of its tokens can keep using those tries up, and keep the owner from changing the password. No other route ends the thief's session before it expires.

### A lost password

There's no reset, even by the admin, who could then act as any board or observer. A password is also lost if a thief changes it first. The person has to join under a new name, and what follows depends on their role:

- **An official's** audits can't be finished, since nobody else can lock one, close a round or order a full count. The admin makes the new account an official, and it starts over, with new pieces.
- **An observer** can be dismissed before the lock, and appointed again to seal a piece. After the lock they can't be replaced, so if they haven't revealed their piece, the audit can only end in a full count. If they have, it goes on, but they can't see it.
- **A board** can be [replaced](#changes-of-board). The official appoints the new account, and then dismisses the old.
- **The admin** is [replaced by a restart](#replacing-the-admin).

## Limits

| What | At most |
|-|-|
| Contests in an audit, and candidates in a contest | 50 of each |
| Boxes in an audit, and ballots in a box | 10,000 of each |
| Ballots in an audit | Five million |
| Draws in each sample | 10,000 |
| People in an audit | 500 |
| Changes of board after the lock | 1,000. Another gets 409 `too_many_changes`, unless it's refused for something else. The audit goes on with the boards that it has. |
| A page's `limit` | 1,000 |
| A box list | 200 MiB, which holds any list whose names are sent as UTF-8, without `\u` escapes |
| The records in one request | 32 MiB |
| The request that reveals a piece | 64 KiB. A longer piece can be sealed but never revealed, so keep it well under that. |

**A write has no time limit.** It waits its turn, even for a disk that has stalled, and then gets its usual answer. So give clients and the proxy a timeout of some minutes. A write may wait a day to be let in, and use 60 s of CPU time at a stretch.

The largest round, of 50 samples and nearly half a million ballots, takes about 10 s to open and 5 s to close. Dismissing a board in it takes about 5 s too, even with few ballots unread. Other writes wait meanwhile, in every audit.

## Running the server

The server listens on `HOST` and `PORT` (127.0.0.1:8080), and saves to the folder `DATA` (data/). It speaks plain HTTP, so put a TLS proxy in front of it, and set `STET_BEHIND_PROXY=https`. `GET /healthz` is for monitors.

### Memory

All audits are also held in memory, within `STET_MEMORY`, or else the container's or the machine's. These settings have been seen to work for one audit, so allow more if the server holds others:

| For | Set |
|-|-|
| Five million ballots of 50 contests, which share one sample | `STET_MEMORY=4G` |
| The same with the largest round | `STET_MEMORY=8G`. That leaves some room: it also ran with 6G, but didn't open with 4G. |

**507 means that the server is full:** three quarters of its memory is in use, or the disk has no room. That write wasn't saved, and reads go on. Restart with a higher `STET_MEMORY`, or free some disk, and send it again. A large request may instead get 503 or 500 with "low on memory", and after a 500, check whether it was done.

### Backups

**Restoring a backup can undo a lock,** and the service can't detect it. An audit that was locked after the backup comes back unlocked with its old seals, and pieces that were revealed since are no longer refused. Whoever saw the draws could then change the records to suit them, and lock again.

So after a restore, every unlocked audit needs new pieces. Tell its observers, and have each seal a new one before the lock. If it has already been locked again with the old seals, they should ask for a new audit or a full count.

### Data from earlier builds

Take a backup before you start this build on older data, since earlier builds might not open what it saves. If an audit is from before board changes were listed, its `board_changes` starts empty, whatever changed before. If it ended before contests had their own ends, each contest's `status` is the audit's phase, with no `reason`.

### Replacing the admin

`ADMIN_PASSWORD` is only the admin's first password, and a restart doesn't bring it back. To replace the admin, restart with an `ADMIN_NAME` that no account has, and a new `ADMIN_PASSWORD`. A start that adds a new admin also makes every other admin and every official an ordinary member, since a thief may have made some. The new admin then makes the real officials again. Any other start changes no role, so check that the new admin can log in: if the name is taken or the password is refused, the server starts with the roles that it had.

Those who lose a role keep their passwords, their sessions and their places in audits, and the new admin gets a place in none. So a thief is still the official of any audit that the stolen account started, and such an audit should be started over.
