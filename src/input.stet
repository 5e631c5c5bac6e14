// Refusing a request for a reason that its types can't express.
import error

// A 400 that names the field, as a field of the wrong type gets.
pub fn invalid(field: Str, take reason: error.Sentence) -> error.Error {
  error.with_field(error.bad_request(reason), field)
}
