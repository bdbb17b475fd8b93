// The query string of a list that's sent in pages.
import server/http

pub type PageSize = Int where 1 <= it <= 1_000

// `from` is the previous page's `next`.
pub data Page { from: Text = "", limit: PageSize = 200 }
pub Page is http.Query
