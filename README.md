# Ballot Audit Rounds

An HTTP service that checks an election's scanners against the paper. An official loads the boxes and the scanner's records, observers make a seed from sealed pieces, and boards read the drawn ballots blind. As each round closes, the service confirms the result, enlarges the sample or orders a full count.

## Running it

    stet build
    ADMIN_NAME=ann ADMIN_PASSWORD='a long password' tmp/main

It listens on `HOST` and `PORT` (127.0.0.1:8080), and saves to the folder `DATA` (data/). It speaks plain HTTP, so put a TLS proxy in front of it, and set `STET_BEHIND_PROXY=https`. Records are also held in memory: the largest audit, of five million ballots with 50 contests, takes about 2 GB.

This runs a whole audit of six ballots, with curl and jq:

```sh
site=http://127.0.0.1:8080
token() { curl -s $site/$1 --json '{"name":"'$2'","password":"a long password"}' | jq -r .token; }
call() { curl -s -H "Authorization: Bearer $1" -X $2 $site$3 ${4:+--json "$4"}; }
seal() { printf %s "$1" | sha256sum | cut -c1-64; }
ann=$(token login ann) olga=$(token join olga) omar=$(token join omar) board=$(token join board1)

audit=/audits/$(call $ann POST /audits '{"name":"Spring","contests":[{"name":"Mayor",
  "candidates":[{"name":"Ada","votes":6},{"name":"Ben","votes":0}]}]}' | jq -r .id)
call $ann POST $audit/people '{"name":"olga","role":"observer"}'
call $ann POST $audit/people '{"name":"omar","role":"observer"}'
call $ann POST $audit/people '{"name":"board1","role":"board"}'
call $ann PUT $audit/boxes '{"boxes":[{"name":"east","ballots":6}]}'
call $ann PUT $audit/boxes/east/records "$(jq -n '{ballots: [range(6) | {Mayor: ["Ada"]}]}')"

# A real piece has to be too long and random to guess from its seal.
call $olga PUT $audit/seal '{"seal":"'$(seal apple)'"}'
call $omar PUT $audit/seal '{"seal":"'$(seal pear)'"}'
call $ann POST $audit/lock
call $olga POST $audit/reveal '{"piece":"apple"}'
call $omar POST $audit/reveal '{"piece":"pear"}'

for ballot in $(call $board GET $audit/rounds/1/pulls | jq -r '.pulls[] | "\(.box)/\(.position)"'); do
  call $board PUT $audit/readings/$ballot '{"status":"found","marks":{"Mayor":["Ada"]}}'
done
call $ann POST $audit/rounds/1/close | jq .decision   # "confirm"
```

## Routes

Anyone may `POST /join` or `/login` with `{name, password}`, which returns a bearer token, and `POST /logout` ends it. The admin says who else may start audits, by `PUT` and `DELETE /officials/NAME`. `GET /healthz` is for monitors.

`POST /audits` takes `{name, contests: [{name, seats?, candidates: [{name, votes}]}], risk_limit_percent?, max_draws?}`. The defaults are 1 seat, 5% and 10,000 draws. `GET /audits` lists your own. The rest are under `/audits/ID`, where "all" means all of that audit's people:

| Route | Who | What it does |
|-|-|-|
| `GET` | all | Shows the terms and the phase: `setup`, `revealing`, `reading`, `confirmed` or `full_count`. |
| `DELETE` | official | Removes an audit that isn't locked. |
| `GET /people`, `/boxes`, `/seed` | all | Show what has been set up. |
| `POST /people`, `DELETE /people/NAME` | official | Appoint or dismiss an observer or a board. |
| `PUT /boxes` | official | Loads the list of boxes. |
| `PUT`, `GET /boxes/BOX/records` | official | Load or show one box's records, in the order of its ballots. |
| `PUT /seal` | observer | Takes the SHA-256 of a secret piece. |
| `POST /lock` | official | Fixes the boxes, records, observers and seals. |
| `POST /reveal` | observer | Takes the piece. The last one opens round 1. |
| `GET /rounds/N/pulls` | all | Lists the ballots to pull. A board gets only its own. |
| `PUT /readings/BOX/POSITION` | board | Takes `{"status":"found","marks":…}` or `{"status":"missing"}`. |
| `POST /rounds/N/close` | official | Compares and decides, and opens the next round if one is needed. |
| `GET /rounds/N` | all | Shows progress and, once it's closed, each winner's errors and risk. |
| `GET /rounds/N/comparisons` | all | Shows a closed round's records beside its readings. |
| `POST /full-count` | official | Ends a locked audit by ordering a full count. |

Audits, pulls and comparisons come in pages: pass a reply's `next` as `?from=`, and up to 1,000 as `limit`. A refusal is `{error, message}`. An audit may have 50 contests of 50 candidates, 10,000 boxes of up to 10,000 ballots, five million ballots in all, 10,000 draws and 500 people.

## The draw and the test

**The seed** is the SHA-256, in lower-case hex, of the pieces, sorted by their bytes and joined by newlines.

**The draw** is Rivest's sampler, with replacement. Number the N ballots from 0, with the boxes sorted by the bytes of their names. Draw k, from 1, picks ballot `SHA-256("SEED,k") mod N`. Positions in a box count from 1.

**The test** is Kaplan-Markov, with γ = 1.03905 (Lindeman and Stark, "A Gentle Introduction to Risk-limiting Audits", 2012). For a winner who leads the strongest loser by V votes, the risk is the product over all draws of

    (1 - V / (2γN)) / (1 - e / (2γ))

Here e, from -2 to 2, is the most by which the ballot's record overstated the winner's lead over any loser. It's 2 for a missing ballot. A winner passes when the risk is at or under the limit, and rounding goes against the winner.

**The decision.** If every winner passes, the result is confirmed. If one couldn't pass within `max_draws` or N draws, whichever is less, even with no more errors, a full count is ordered. That's always so for a tie. Otherwise the sample grows to the size at which all would pass with no more errors, and by at least a quarter (rounded down) as far as that limit allows. Round 1 is sized in the same way.

test/recheck.py does all of this a second time, in Python with exact fractions.

## What's proved, and what isn't

The numbers are those of the rules in NOTES.md. The proofs trust the library's store.

| Rule | Proved | Checked at run time, or only tested |
|-|-|-|
| 1. Boards are blind | Looking up a ballot's record gives nothing unless a closed round drew it. Looking up a box's gives nothing to anyone but the official. | Tested: what a board is sent in an open round is the same whatever the records are. |
| 2. A missing ballot is the worst case | Each draw of one is a two-vote overstatement for every winner who is weighed. No reading overstates by more, and a larger error always costs more. | Tested: finding the winners, and gathering the sample from the stored readings. |
| 3. The pull list repeats | The compiler checks that the seed and the draw use no clock, randomness or other outside input. | Tested: the draws match Rivest's published example, the order of the box list doesn't matter, and two audits pull the same ballots. |
| 4. Nobody steers the sample | No route changes an audit's terms or moves it back, changes its boxes, records, observers or seals after the lock, or stores a piece before the lock. There's no seed until every sealed piece is revealed. | Checked whenever one is stored: a piece matches its seal. Tested: the lock needs every observer's seal, and each piece changes the seed. |
| 5. Only the test confirms | Given each winner's errors and evidence per draw, the decision is to confirm just when all pass, and a full count just when one can't pass at the largest sample. Otherwise the sample grows, by enough. No audit is confirmed straight from its seed. | Checked on every write: an audit is confirmed only if every winner passed its last round. Tested: margins, overvotes, and that the arithmetic is the formula above. |
| 6. Readings and results stand | No route changes a closed round or its outcome. | Checked on every write: a drawn ballot stays drawn, and only its board changes its reading, in its open round. |
| 7. An audit is private | The check at an audit's door lets in just its people, each to do what the table of roles allows. | Tested: that table, and that every route makes the check. |

Crashes, failing disks, simultaneous requests and the largest inputs are only tested. The service can't stop an official, or whoever runs its machine, from showing a board the records by other means.
