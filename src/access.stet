// Who may see and do what. Handlers don't test a role or an identity themselves.
import error
import server/saved_state { Tx }
import ./state { tenant_role }

// Technicians enter normal use and readings, so one who held a meter could set their own pay.
pub fn check_may_hold_meter(tx: Tx, member_id: Str) {
  member = error.check_field("tenant", tx.members.get(member_id), "must be a member's id")
  if member.role != tenant_role {
    fail error.conflict("A technician can't hold a meter.", code: "conflict_of_interest")
  }
}
