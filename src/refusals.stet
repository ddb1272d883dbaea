// Turns a failure into its reply. An error's reason may be logged, so it can't quote the caller's
// text. `quoting_input` makes a refusal that can, by keeping its message apart from its reason.
import error
import json { Json }
import server/http

// The library's errors may have sentences too, so this name marks ours.
const unlogged = "unlogged_message"

// Returns a 400 about one field. The caller is told `message`, and the log may get `reason`.
pub fn quoting_input(field: Str, message: Str, take reason: error.Sentence) -> error.Error {
  refusal = error.with_field(error.bad_request(reason), field)
  error.with_sentence(refusal, `{unlogged_message}`, [(unlogged, "{field}: {message}")])
}

// These are the fields that `http.coded_errors` writes.
data Refusal is Json { error: Text, message: Text, field: Text }

pub fn reply(request: http.Request, failure: error.Error) -> http.Response {
  if failure.sentence() is some((_, [(name, message)])) and name == unlogged {
    refusal = Refusal { error: "bad_request", message, field: error.field_of(failure) }
    return http.json(400, json.encode(refusal))
  }

  http.coded_errors(request, failure)
}
