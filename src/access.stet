// Who may do what. Anyone who is signed in may read, and each change takes a duty.
import error
import server/saved_state { Tx }
import ./state { Duty, State }

// Call this first in a change. `State.rules` tests the same, so a route that forgets fails its
// proof.
pub fn permit(state: State, tx: Tx, duty: Duty) {
  if not state.has_duty(tx.user_id, duty) {
    fail error.forbidden("that takes the duty of {duty}", code: "not_your_duty")
  }
}
