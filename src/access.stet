// Who may do what. Handlers ask here, and don't test the caller themselves.
import error
import ./state { Duty, State }

pub type Action = see_carriers | set_carrier

table may(duty: Duty, action: Action) -> Bool {
  :author   | _             => true
  :reviewer | :see_carriers => true
  _         | _             => false
}

// Fails with 403 unless the member's duty allows the action.
pub fn permit(state: State, member: Str, action: Action) {
  if not (state.duties.get(member) is some(duty) and may(duty, action)) {
    fail error.forbidden("your duty doesn't allow that", code: "not_allowed")
  }
}
