// Tells a player why their panels were refused.
import error
import json
import server/http { Request, Response }
import ./brief { Name }
import ./layout { Obstacle, Refusal, max_panels }
import ./panel_names

pub fn error_for(refusal: Refusal) -> error.Error {
  match refusal {
    :no_length => error.bad_request("the panel has no length")
    :in_the_way(panel, obstacle) => in_the_way(panel, obstacle)
    :too_many_panels(count) => error.conflict(
      "that would make {count} panels, and the limit is {max_panels}",
      code: "too_many_panels",
    )
    :over_budget(cost) => error.conflict("your panels would cost {cost}", code: "over_budget")
    :bad_name => panel_names.refusal_to_build()
    :out_of_moves(moves, limit) => error.conflict(
      "that would make {moves} moves for this concert, and the limit is {limit}",
      code: "out_of_moves",
    )
  }
}

// An error's reason may be logged, and panels are private. So the names go in its sentence.
fn in_the_way(panel: Name, obstacle: Obstacle) -> error.Error {
  problem = match obstacle {
    :wall(name) => "touches the wall '{name}'"
    :panel(name) => "touches the panel '{name}'"
    :seat(name) => "is within 50 cm of the seat '{name}'"
    :performer(name, night) => "is within 50 cm of the performer '{name}' on night {night}"
  }

  conflict = error.conflict("something is in the panel's way", code: "in_the_way")
  error.with_sentence(conflict, `{message}`, [("message", "the panel '{panel}' {problem}")])
}

// The server's reply to any failure. `coded_errors` alone would leave out the names.
pub fn reply_to(request: Request, failure: error.Error) -> Response {
  some((_, [("message", message)])) =
    failure.sentence() else return http.coded_errors(request, failure)
  body = json.object().put("error", failure.client_code()).put("message", message)
  http.json(failure.status, body.finish())
}
