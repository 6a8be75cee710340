// Lists are sent a page at a time. A client passes one page's `next` as the following one's `from`.
import json { Json }
import server/http

pub type PageSize = Int where 1 <= it <= 200
pub const usual_size = 50

pub data Wanted { from: Text = "", limit: PageSize = usual_size }
pub Wanted is http.Query

pub data Page<T> { items: List<T>, next: Text? }
pub Page<T: Json> is Json { writes_null = true }
