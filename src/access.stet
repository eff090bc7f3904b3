// Who may see and do what. Queries and mutations get what they change from these functions, and
// don't test the user themselves.
import calls
import server/backend { Tx }
import ../share/plan { Plan }
import ./roles
import ./state { State }

// Everyone who is signed in may read the plan, but only the training lead may change it.
pub fn plan_to_change(db: State, tx: Tx) -> Plan {
  check_lead(tx.role, "change the test")
  db.plan
}

// `action` finishes the sentence that anyone else is shown.
pub fn check_lead(rank: Int, action: Str) {
  if not roles.is_lead(rank) { fail calls.forbidden("Only the training lead can {action}.") }
}
