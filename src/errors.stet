// Errors that say which steps, roles or hosts they're about.
import error
import json
import server/http { Request, Response }

pub fn naming(code: Literal, message: Literal, names: [Text]) -> error.Error {
  rejection = error.new(422, "{message}", code: "{code}")
  error.with_sentence(rejection, message, names.map(name => ("name", name)))
}

pub fn reject_any(code: Literal, message: Literal, names: [Text]) {
  if not names.is_empty() { fail naming(code, message, names) }
}

// The library's usual response, with a list of `names` if the error has any.
pub fn respond(request: Request, e: error.Error) -> Response {
  (message, values) = e.sentence() else return http.json_errors(request, e)
  names = values.map(((_, name)) => name)
  body = json.object().put("error", message).put("code", e.code).put("names", names)
  http.json(e.status, body.finish())
}
