// Who may see and do what. Handlers don't test a role or an identity themselves.
import error
import server/http
import server/saved_state { Tx }
import ./loads { Meter }
import ./state { Auction, State, technician_role, tenant_role }

// Who is asking.
pub check Viewer { id: Text, is_technician: Bool }

pub fn viewer_for(caller: http.SignedIn<Text>) -> Viewer {
  Viewer { id: caller.id, is_technician: caller.role >= technician_role }
}

// Who a change is for, which a handler can't set.
pub fn writer_for(tx: Tx) -> Viewer {
  Viewer { id: tx.user_id, is_technician: tx.role >= technician_role }
}

// A zone's totals would tell a tenant what their neighbors use, and how much they could hold out
// for.
pub fn Viewer.sees_totals(self) -> Bool { @is_technician }

// Anyone can sign up, so only those with a meter in an auction learn that cooling will be down.
pub fn Viewer.sees_auction(self, state: State, id: Str) -> Bool {
  @is_technician or state.posted_meters.count_by(it => it.tenant_and_auction, (@id, id)) > 0
}

pub fn auction(state: State, viewer: Viewer, id: Str) -> Auction {
  if not viewer.sees_auction(state, id) { fail error.not_found() }
  error.found(state.auctions.get(id))
}

// A technician sees every meter, and a tenant sees their own.
pub fn meters(state: State, viewer: Viewer) -> List<(Text, Meter)> {
  if viewer.is_technician { return state.meters.all().to_list() }
  state.meters.all_with_key(it => it.tenant, viewer.id).to_list()
}

// The same, of the meters that an auction was posted with.
pub fn posted_meters(state: State, viewer: Viewer, id: Str) -> List<(Text, Meter)> {
  _ = auction(state, viewer, id)
  rows = if viewer.is_technician {
    state.posted_meters.all().under(id).to_list()
  } else {
    state.posted_meters.all_with_key(it => it.tenant_and_auction, (viewer.id, id)).to_list()
  }

  rows.map((((_, name), meter)) => (name, meter))
}

// Technicians enter normal use and readings, so one who held a meter could set their own pay.
pub fn check_may_hold_meter(tx: Tx, member_id: Str) {
  member = error.check_field("tenant", tx.members.get(member_id), "must be a member's id")
  if member.role != tenant_role {
    fail error.conflict("A technician can't hold a meter.", code: "conflict_of_interest")
  }
}

pub fn check_may_be_technician(state: State, member_id: Str) {
  posted = state.posted_meters.all_by(it => it.tenant_and_auction).under(member_id).limit(1)
  if state.meters.count_by(it => it.tenant, member_id) > 0 or posted.count() > 0 {
    fail error.conflict("A tenant can't be a technician.", code: "conflict_of_interest")
  }
}
