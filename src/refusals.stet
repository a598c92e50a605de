// Why a well-formed request can't be carried out. The names in a reply are kept out of the log.
import error
import json
import server/http
import ./names { Name }
import ./timeline { TooLarge, max_nesting, max_steps }

pub fn name_taken() -> error.Error { error.conflict("That name is taken.", code: "name_taken") }

pub fn unknown_equipment(name: Name) -> error.Error {
  error.with_sentence(
    error.new(422, code: "unknown_equipment"),
    `There's no equipment called {name}.`,
    [("name", name)],
  )
}

pub fn unknown_routine(name: Name) -> error.Error {
  error.with_sentence(
    error.new(422, code: "unknown_routine"),
    `There's no routine called {name}.`,
    [("name", name)],
  )
}

pub fn unknown_run() -> error.Error {
  error.new(422, "The plan has no such run.", code: "unknown_run")
}

pub fn used_by_routine(caller: Name) -> error.Error {
  error.with_sentence(error.conflict(code: "in_use"), `The routine {name} calls or starts it.`, [
    ("name", caller),
  ])
}

pub fn used_by_draft(plan: Int) -> error.Error {
  error.conflict("Plan {plan} is a draft that calls it.", code: "in_use")
}

pub fn cycle(chain: [Name]) -> error.Error {
  error.with_sentence(error.new(422, code: "cycle"), `A routine can't start itself: {chain}.`, [
    ("chain", chain.join(" -> ")),
  ])
}

pub fn handover(plan: Int, equipment: [Name]) -> error.Error {
  error.with_sentence(
    error.conflict(code: "handover"),
    `Plan {plan} would start wrongly. What's left on before it differs from its starts_on in: {names}.`,
    [("plan", "{plan}"), ("names", equipment.join(", "))],
  )
}

pub fn too_large(why: TooLarge) -> error.Error {
  match why {
    :too_many_steps =>
      error.new(422, "It unfolds into more than {max_steps} steps.", code: "too_many_steps")
    :too_deep => error.new(422, "Its routines nest more than {max_nesting} deep.", code: "too_deep")
  }
}

// Says which of a request's plans was refused. A failure of the database is left as it is.
pub fn about_plan(id: Int, take failure: error.Error) -> error.Error {
  if failure.source is not :app or failure.status >= 500 { return failure }
  why = failure.public_message()
  error.with_sentence(failure, `Plan {plan}: {why}`, [("plan", "{id}"), ("why", why)])
}

pub fn respond(request: http.Request, failure: error.Error) -> http.Response {
  (sentence, values) = failure.sentence() else return http.json_errors(request, failure)
  var message = sentence
  for (name, value) in values { message = message.replace("\{{name}\}", value) }
  var body = json.object().text("error", message)
  if not failure.client_code().is_empty() { body = body.text("code", failure.client_code()) }
  http.json(failure.status, body.finish())
}
