// Trying out a withdrawal with `without`, on a proposal, the contradictions or the suspects.
import error
import server/http
import ./links { Link }
import ./measures { Span }
import ./state { State }

const max_tried = 20

// `without` is measurement ids, separated by commas.
pub data Trial { without: Text? }
pub Trial is http.Query { null_is_none = false }

// Call this after checking the caller's role, since its refusal shows which ids exist.
pub fn Trial.evidence(self, state: State, span: Span) -> List<Link> {
  listed = @without else return state.evidence(span)
  ids = listed.split(',').list()
  error.check(listed != "" and ids.size <= max_tried, "without takes 1 to {max_tried} ids")
  are_known = ids.all(id => state.measurements.has(id))
  error.check(are_known, "no measurement has that id", code: "unknown_measurement")
  state.evidence_without(span, ids)
}
