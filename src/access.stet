// Who may act as a forecaster. Administrators' routes take a `Staff`, and anyone who's signed in
// may read warnings.
import error
import server/saved_state { Tx }
import ./state { State }
import ./warning { Signature }

// Fails unless this change is made by a forecaster.
pub fn signature(state: State, tx: Tx) -> Signature {
  if state.users.get(tx.user_id) is some(user) and user.role is :forecaster(office) {
    return Signature { user_id: tx.user_id, name: user.name, office, at: tx.now }
  }

  fail error.forbidden("Only a forecaster may do that.", code: "not_a_forecaster")
}
