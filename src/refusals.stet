// Every refusal that has the logbook's own words, and how a refusal becomes a reply. A plain 403 or
// 404 has the library's words, and a value that doesn't fit its type has those of its `where`.
import error { Error, Sentence }
import json
import server/http { Request, Response }

// ## Charts

pub fn chart_exists() -> Error {
  error.conflict("A chart already has that name.", code: "chart_exists")
}

pub fn similar_star(existing: Str) -> Error {
  message = "The star \"{existing}\" already has a chart. Use that spelling."
  unlogged_conflict(message, code: "similar_star")
}

pub fn stale_revision() -> Error {
  error.conflict("That isn't the chart's latest revision.", code: "stale_revision")
}

// ## Labels

pub fn invisible_label() -> Error {
  error.bad_request("A new label can't have an invisible character or an unusual space.")
}

pub fn label_in_use() -> Error {
  error.conflict("A comparison star already has that label.", code: "label_in_use")
}

pub fn unknown_comparison() -> Error {
  message: Sentence = "A comparison star isn't on the chart's latest revision."
  error.new(422, message, code: "unknown_comparison")
}

pub fn undoes_rename(dropped: Str, earlier: Str) -> Error {
  message = "The comparison star \"{dropped}\" used to be \"{earlier}\". Rename it back, or if you "
    + "mean another star, drop it in one revision and add the other in the next."

  unlogged_conflict(message, code: "undoes_rename")
}

// ## Reports

pub fn in_the_future() -> Error {
  error.new(422, "The observation's time is in the future.", code: "in_the_future")
}

pub fn unknown_chart() -> Error {
  error.new(422, "No chart has that name.", code: "unknown_chart")
}

pub fn over_quota() -> Error {
  error.conflict("You have logged as many estimates as you may.", code: "over_quota")
}

// ## Actions

pub fn wrong_standing() -> Error {
  error.conflict("The estimate's standing doesn't allow that.", code: "wrong_standing")
}

pub fn too_many_flags() -> Error {
  error.conflict("The estimate has had as many flags as it may.", code: "too_many_flags")
}

// ## Lists

pub fn unknown_name(name: Str) -> Error {
  unknown = error.bad_request("isn't a name that this list takes", code: "unknown_name")
  error.with_field(unknown, name)
}

// ## Replies

// An error's own message is logged, so it can't hold a name that a user chose. An error can also
// carry a template and its values, which aren't logged. So this sends the whole message as the one
// value of the template `{message}`.
fn unlogged_conflict(message: Str, code: Sentence) -> Error {
  error.with_sentence(error.conflict(code: code), `{message}`, [("message", message)])
}

// The library's reply would leave out such a message, so this finds it and writes the reply in the
// same form. Backticks don't interpolate: the pattern matches just the template `{message}`, and
// takes its one value.
pub fn respond(request: Request, failure: Error) -> Response {
  some((`{message}`, [(_, message)])) =
    failure.sentence() else return http.coded_errors(request, failure)

  body = json.object().put("error", failure.client_code()).put("message", message).finish()
  http.json(failure.status, body)
}
