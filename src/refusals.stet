// Refusals whose replies have more than a message and a code.
import error
import json { Json }
import server/http

// The reply will have `value` as its member `name`.
pub fn with_member<T: Json>(take refusal: error.Error, name: Str, value: T) -> error.Error {
  error.with_attachment(refusal, name, json.encode(value).into_bytes())
}

pub fn respond(request: http.Request, refusal: error.Error) -> http.Response {
  [(name, value)] = refusal.attachments() else return http.json_errors(request, refusal)
  body = json.object()
    .text("error", refusal.public_message())
    .text("code", refusal.code)
    .raw(name, value.utf8_lossy())

  http.json(refusal.status, body.finish())
}
