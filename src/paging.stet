// The query of a list that is sent in pages. `from` is the `next` of the page before.
import server/http

pub type PageSize = Int where 1 <= it <= 200
pub data PageQuery is http.Query { from: Text = "", limit: PageSize = 50 }
