// Who may act as a forecaster. Administrators' routes take a `Staff`, and anyone who's signed in
// may read warnings.
import error
import server/saved_state { Tx }
import ./state { admin_role, State }
import ./warning { Signature }

// A `Staff` has been checked already, but all that a proof knows is that it has some role.
pub fn check_admin(tx: Tx) {
  if tx.role < admin_role { fail error.forbidden() }
}

pub data Forecaster { name: Text, office: Text }

// Fails unless the user is a forecaster.
pub fn forecaster(state: State, user_id: Str) -> Forecaster {
  if state.users.get(user_id) is some(user) and user.role is :forecaster(office) {
    return Forecaster { name: user.name, office }
  }

  fail error.forbidden("Only a forecaster may do that.", code: "not_a_forecaster")
}

// Fails unless this change is made by a forecaster.
pub fn signature(state: State, tx: Tx) -> Signature {
  signer = forecaster(state, tx.user_id)
  Signature { user_id: tx.user_id, name: signer.name, office: signer.office, at: tx.now }
}
