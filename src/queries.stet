// Which names each route takes in its query. The library ignores any other, and would answer a
// misspelt question as if it were a different one.
import error
import format
import url
import server/http
import server/owned
import ./routes/bookings
import ./routes/pieces
import ./routes/visits

const fields<T: http.Query>: List<Str> = format.names_of<T, http.InQuery>()

const paging = fields<owned.Wanted<100>>
const booking_list = paging + fields<bookings.Filter>
const piece_list = paging + fields<pieces.When> + fields<pieces.Filter>

// They're the fields of the handler's `http.Query` records, so a field that's added to one is taken
// at once. A new record has to be listed here, or its fields are refused.
fn names_taken(method: Str, pattern: Str) -> [Str] {
  if method is not "GET" | "HEAD" { return [] }
  match pattern {
    "/places" | "/parts" => paging
    "/bookings" => booking_list
    "/pieces" => piece_list
    "/pieces/:id" => fields<pieces.When>
    "/pieces/:id/visit" => fields<visits.Plan>
    else => []
  }
}

// Fails as the library does for an unknown name in a body.
pub fn check_names(request: http.Request) {
  query = request.target().cut('?').1 else return
  taken = names_taken(request.method, request.route())
  if url.parse_query(query).first_where(param => not taken.has(param.name)) is some(unknown) {
    fail error.with_field(
      error.bad_request("isn't a known field", code: "unknown_name"),
      unknown.name,
    )
  }
}
