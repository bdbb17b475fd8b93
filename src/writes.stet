// The limits of every request that writes.
import server/http

// A write has no time limit, since it waits for those ahead of it, which may each take seconds. The
// store also has any write, however small, help to rewrite its file. One step of that can take most
// of a second, and counts as the request's CPU time, so `cpu` is the most that can be set.
pub const limits = http.Options { cpu: 60s, time_limit: forever }
