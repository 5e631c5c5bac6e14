// Refusing a request for a reason that its types can't express.
import error
import url
import server/http { Request }

// A 400 that names the field, as a field of the wrong type gets.
pub fn invalid(field: Str, take reason: error.Sentence) -> error.Error {
  error.with_field(error.bad_request(reason), field)
}

// The library would ignore any other field.
pub fn check_query_fields(request: Request, known: [Str]) {
  query = request.target().cut('?').1 else return
  for field in url.parse_query(query) {
    if not known.has(field.name) { fail invalid(field.name, "isn't a field of this query") }
  }
}
