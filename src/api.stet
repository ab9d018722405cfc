// Types that many routes read or reply with.
import json { Json }
import sql { Row }
import server/http
import server/owned

pub type Name = Text where 1 <= it.char_count() <= 200 and not it.is_blank()

pub data Added is Json, Row { id: Int }

// Reads a list's `after` and `limit` from the query string.
pub type Paging = owned.Wanted<1000>

// For a request or a reply that has a line for every worker.
pub const bulk = http.Options { max_body: 10 << 20, cpu: 5s }

// For a report, which reads the whole history of each worker in it.
pub const report = http.Options { cpu: 60s, time_limit: 120s }
