// Refusals whose message gives a star's name or a label. An error's own message is logged, so it
// can't hold those, and the one for the caller travels beside it.
import error { Sentence }
import json
import server/http { Request, Response }

pub fn conflict(message: Str, code: Sentence) -> error.Error {
  error.with_sentence(error.conflict(code: code), `{message}`, [("message", message)])
}

pub fn respond(request: Request, failure: error.Error) -> Response {
  some((`{message}`, [(_, message)])) =
    failure.sentence() else return http.coded_errors(request, failure)

  body = json.object().put("error", failure.client_code()).put("message", message).finish()
  http.json(failure.status, body)
}
