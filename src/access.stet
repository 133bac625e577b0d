// Who may see and do what. Handlers don't test a role or an identity themselves.
import error
import server/http
import server/saved_state { Tx }
import ./loads { Meter }
import ./state { State, technician_role, tenant_role }

// Who is asking.
pub check Viewer { id: Text, is_technician: Bool }

pub fn viewer_for(caller: http.SignedIn<Text>) -> Viewer {
  Viewer { id: caller.id, is_technician: caller.role >= technician_role }
}

// A technician sees every meter, and a tenant sees their own.
pub fn meters(state: State, viewer: Viewer) -> List<(Text, Meter)> {
  if viewer.is_technician { return state.meters.all().to_list() }
  state.meters.all_with_key(it => it.tenant, viewer.id).to_list()
}

// Technicians enter normal use and readings, so one who held a meter could set their own pay.
pub fn check_may_hold_meter(tx: Tx, member_id: Str) {
  member = error.check_field("tenant", tx.members.get(member_id), "must be a member's id")
  if member.role != tenant_role {
    fail error.conflict("A technician can't hold a meter.", code: "conflict_of_interest")
  }
}

pub fn check_may_be_technician(state: State, member_id: Str) {
  if state.meters.count_by(it => it.tenant, member_id) > 0 {
    fail error.conflict("A tenant can't be a technician.", code: "conflict_of_interest")
  }
}
