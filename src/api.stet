// Types that many routes read or reply with.
import error
import format
import json { Json }
import sql
import url
import server/http
import server/owned

pub type Name = Text where 1 <= it.char_count() <= 200 and not it.is_blank()

pub data Added is Json, sql.Row { id: Int }

// Reads a list's `after` and `limit` from the query string.
pub type Paging = owned.Wanted<1000>

// The library ignores a query name that no input reads, so a misspelled one would get the wrong
// report. Every report and list takes this too, which refuses any that these records don't have.
pub type Only<A = NoNames, B = NoNames, C = NoNames> {}
pub data NoNames is http.Query {}

pub Only<A: http.Query, B: http.Query, C: http.Query> is http.Input {
  source = :request

  fn read(request: http.Request, _name: Str) -> Only<A, B, C> {
    known = query_names<A> + query_names<B> + query_names<C>
    (_, query) = request.target().cut('?')
    if url.parse_query(query else "").first_where(each => not known.has(each.name)) is some(other) {
      fail error.with_field(error.bad_request("This route doesn't take that name."), other.name)
    }

    Only {}
  }
}

const query_names<Q: http.Query>: List<Str> = format.names_of<Q, http.InQuery>()

// For a request or a reply that has a line for every worker.
pub const bulk = http.Options { max_body: 10 << 20, cpu: 5s }

// For a report, which reads the whole history of each worker in it.
pub const report = http.Options { cpu: 60s, time_limit: 120s }
