// What all of the lists share: the size of a page, and the check of a query's names.
import format
import url
import server/http { Request }
import ./refusals

pub type PageSize = Int where 1 <= it <= 1_000

pub const usual_size = 100

const names_in<Wanted: http.Query>: List<Str> = format.names_of<Wanted, http.InQuery>()

// The HTTP library skips a name that `Wanted` lacks, so a misspelled filter would list everything.
pub fn check_query_names<Wanted: http.Query>(request: Request) {
  (_, query) = request.target().cut('?')
  for param in url.parse_query(query else "") {
    if not names_in<Wanted>.has(param.name) { fail refusals.unknown_name(param.name) }
  }
}
