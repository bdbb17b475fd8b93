// How much time, memory and body a request may take. The limits on an audit's own size are with its
// types, in contests.stet, box_lists.stet and risk.stet, and with its people, in people.stet.
import server/http
import server/members

// ## For the whole server

// This is for a route that doesn't set its own.
pub const max_body = 65_536

// A write may have to wait for a slot, or for memory, that the ones ahead of it hold. This is the
// longest wait that can be set, and it can't be set for writes alone.
pub const queue_timeout = 24h

// The change that opens a round may save half a million ballots, which is 10,000 for each contest.
pub const max_change_bytes = 512 << 20

// ## For writes

// A write has no time limit, since it waits for those ahead of it, which may each take seconds. The
// store also has any write, however small, help to rewrite its file. One step of that can take most
// of a second, and counts as the request's CPU time, so `cpu` is the most that can be set.
pub const every_write = http.Options { cpu: 60s, time_limit: forever }

// The rest add to `every_write`, and main.stet proves that none sets `cpu` or `time_limit` again.

// These hash a password, but wait their turn as any write does.
pub const password_write = http.Options { ..members.slow, time_limit: none }

// It may name every contest and candidate, and a character may be escaped in 12 bytes.
pub const whole_ballot_write = http.Options { max_body: 4 << 20 }

// It goes through all of a round's ballots.
pub const whole_round_write = http.Options { memory: 4 << 30 }

// Every contest may name every box, in 400 bytes of UTF-8.
pub const box_list_write = http.Options { max_body: 200 << 20, memory: 1 << 30 }

// A box whose records take more than this is loaded and shown in parts.
pub const max_part_bytes = 32 << 20
pub const records_write = http.Options { max_body: max_part_bytes, memory: 1 << 30 }

// ## For reads

// These send back as much as their writes took in. A read doesn't get `every_write`'s CPU time, and
// the usual 250 ms is too little to encode such a reply.
pub const box_list_read = http.Options { ..box_list_write, cpu: 10s }
pub const records_read = http.Options { ..records_write, cpu: 5s }
