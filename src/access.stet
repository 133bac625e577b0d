// Who may see and do what. Handlers don't test a role or an identity themselves.
import error
import server/http
import server/private_rows { Reader }
import server/saved_state { Tx }
import ./loads { Meter }
import ./payments { Readings }
import ./state { Auction, MeterKey, Offer, OfferKey, State, technician_role, tenant_role }

// Who is asking.
pub check Viewer { reader: Reader, is_technician: Bool }

pub fn viewer_for(caller: http.SignedIn<Text>) -> Viewer {
  claim result.reader.owner == caller.id

  Viewer { reader: private_rows.read_as(caller.id), is_technician: caller.role >= technician_role }
}

// Who a change is for, which a handler can't set.
pub fn writer_for(tx: Tx) -> Viewer {
  claim result.reader.owner == tx.user_id

  Viewer { reader: private_rows.read_as(tx.user_id), is_technician: tx.role >= technician_role }
}

fn Viewer.id(self) -> Str { @reader.owner }

// A zone's totals would tell a tenant what their neighbors use, and how much they could hold out
// for.
pub fn Viewer.sees_totals(self) -> Bool { @is_technician }

// Anyone can sign up, so only those with a meter in an auction learn that cooling will be down.
pub fn Viewer.sees_auction(self, state: State, id: Str) -> Bool {
  @is_technician or state.posted_meters.count_by(it => it.tenant_and_auction, (@id(), id)) > 0
}

pub fn auction(state: State, viewer: Viewer, id: Str) -> Auction {
  if not viewer.sees_auction(state, id) { fail error.not_found() }
  error.found(state.auctions.get(id))
}

// A technician sees every meter, and a tenant sees their own.
pub fn meters(state: State, viewer: Viewer) -> List<(Text, Meter)> {
  if viewer.is_technician { return state.meters.all().to_list() }
  state.meters.all_with_key(it => it.tenant, viewer.id()).to_list()
}

pub spec fn Viewer.sees_posted(self, state: State, key: MeterKey) -> Bool {
  state.posted_meters.row(key) is some(meter) and (@is_technician or meter.tenant == @reader.owner)
}

// Like `meters`, of those that an auction was posted with.
pub fn posted_meters(state: State, viewer: Viewer, id: Str) -> List<(Text, Meter)> {
  claim if succeeds {
    every (name, meter) in result {
      viewer.sees_posted(state, (id, name)) and state.posted_meters.row((id, name)) == meter
    }
  }

  claim if succeeds {
    every name: Text {
      if viewer.sees_posted(state, (id, name)) { result.any(row => row.0 == name) }
    }
  }

  claim if succeeds { result.all_distinct(((name, _)) => name) }

  _ = auction(state, viewer, id)
  rows = if viewer.is_technician {
    state.posted_meters.all().under(id).to_list()
  } else {
    state.posted_meters.all_with_key(it => it.tenant_and_auction, (viewer.id(), id)).to_list()
  }

  prove every (key, meter) in rows { key.0 == id and state.posted_meters.row(key) == meter }
  prove every name: Text {
    if viewer.sees_posted(state, (id, name)) { rows.any(row => row.0 == (id, name)) }
  }

  prove rows.all_distinct(row => row.0)
  rows.map((((_, name), meter)) => (name, meter))
}

pub fn posted_meter(state: State, viewer: Viewer, key: MeterKey) -> Meter {
  meter = error.found(state.posted_meters.get(key))
  if not viewer.is_technician and meter.tenant != viewer.id() { fail error.not_found() }
  meter
}

pub fn readings(state: State, viewer: Viewer, key: MeterKey) -> Readings {
  _ = posted_meter(state, viewer, key)
  error.found(state.readings.get(key))
}

pub fn own_posted_meter(state: State, viewer: Viewer, key: MeterKey) -> Meter {
  meter = error.found(state.posted_meters.get(key))
  if meter.tenant != viewer.id() { fail error.not_found() }
  meter
}

// A tenant who has since given the meter up can no longer cut anything there.
pub fn meter_to_offer(state: State, viewer: Viewer, id: Str, name: Str) -> Meter {
  if not holds_meter(state, viewer.id(), name) { fail error.not_found() }
  own_posted_meter(state, viewer, (id, name))
}

pub fn holds_meter(state: State, member_id: Str, name: Str) -> Bool {
  state.meters.get(name) is some(meter) and meter.tenant == member_id
}

// Technicians can't read an offer either, even after closing.
pub fn own_offer(state: State, viewer: Viewer, key: OfferKey) -> Offer? {
  claim if result is not none { state.offers.get(key)?.owner == viewer.reader.owner }

  sealed = try state.offers.get(key)
  sealed.read(viewer.reader)
}

// Those in the round that's wanted, or else in the latest.
pub fn own_offers(state: State, viewer: Viewer, id: Str, wanted: Int?) -> List<(Text, Offer)> {
  found = auction(state, viewer, id)
  number = wanted else found.latest_round()
  _ = error.found(found.round(number))
  offers = posted_meters(state, viewer, id)
    .map(((name, _)) => (name, own_offer(state, viewer, (id, number, name))))
  offers.filter_map(((name, offer)) => { some((name, try offer)) })
}

// Technicians enter normal use and readings, so one who held a meter could set their own pay.
pub fn check_may_hold_meter(tx: Tx, member_id: Str) {
  member = error.check_field("tenant", tx.members.get(member_id), "must be a member's id")
  if member.role != tenant_role {
    fail error.conflict("A technician can't hold a meter.", code: "conflict_of_interest")
  }
}

pub fn check_may_be_technician(state: State, member_id: Str) {
  if state.has_tenant(member_id) {
    fail error.conflict("A tenant can't be a technician.", code: "conflict_of_interest")
  }
}
