// Which names each route takes in its query. The library ignores any other, and would answer a
// misspelt question as if it were a different one.
import error
import url
import server/http

// They're the fields of the handler's `http.Query` records. A route that isn't listed takes none.
fn names_taken(method: Str, pattern: Str) -> [Str] {
  if method is not "GET" | "HEAD" { return [] }
  match pattern {
    "/places" | "/parts" => ["after", "limit"]
    "/bookings" => ["after", "limit", "status"]
    "/pieces" => ["after", "limit", "at", "label", "is_cut"]
    "/pieces/:id" => ["at"]
    "/pieces/:id/visit" => [
      "workshop_id", "outbound_minutes", "return_minutes", "travel_id", "home_id", "leaves_at",
      "part_id",
    ]
    else => []
  }
}

// Fails as the library does for an unknown name in a body.
pub fn check_names(request: http.Request) {
  query = request.target().cut('?').1 else return
  taken = names_taken(request.method, request.route())
  if url.parse_query(query).first_where(param => not taken.has(param.name)) is some(unknown) {
    fail error.with_field(
      error.bad_request("isn't a known field", code: "unknown_name"),
      unknown.name,
    )
  }
}
