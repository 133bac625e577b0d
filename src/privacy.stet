// Proves that what a caller is shown of an auction doesn't depend on rows that are kept from them.
// Nothing calls this code.
import error
import server/http { SignedIn }
import server/private_rows { Private }
import ./access { Viewer }
import ./auctions { AuctionView }
import ./loads { Meter }
import ./parts { Award }
import ./payments { Payment, Readings }
import ./settling { Statement }
import ./state { MeterKey, Offer, OfferKey, State, technician_role }

// Each GET that's about one auction, with its parameters. Add a case for each new one.
pub type Get = auction(Text) | meters(Text) | offers(Text, Int?) | awards(Text) | readings(MeterKey)

type Reply =
  | auction(AuctionView)
  | meters(List<(Text, Meter)>)
  | offers(List<(Text, Offer)>)
  | awards(Statement)
  | readings(Readings)
  | refused(error.Error)

fn reply_to(state: State, viewer: Viewer, get: Get) -> Reply {
  match get {
    :auction(id) => Reply.auction(auctions.view(state, viewer, id))
    :meters(id) => Reply.meters(access.posted_meters(state, viewer, id))
    :offers(id, round) => Reply.offers(access.own_offers(state, viewer, id, round))
    :awards(id) => Reply.awards(settling.statement(state, viewer, id))
    :readings(key) => Reply.readings(access.readings(state, viewer, key))
  } catch refusal {
    :refused(refusal)
  }
}

// Adding or changing someone else's offer makes no difference to any of those, whatever the
// caller's role and the auction's status.
pub fn hides_offer(
  edit state: State,
  caller: SignedIn<Text>,
  get: Get,
  key: OfferKey,
  other: Private<Offer>,
) -> ProofOnly<Bool> fails nothing {
  claim result

  if other.owner == caller.id or state.offers.get(key)?.owner == caller.id {
    return proof_only(true)
  }

  viewer = access.viewer_for(caller)
  before = reply_to(state, viewer, get)
  state.offers.put(key, other)
  after = reply_to(state, viewer, get)

  // There's a step for each route, so that a failed proof says which one may leak.
  prove if get is :readings(_) { identical(before, after) }
  prove if get is :auction(_) { identical(before, after) }
  prove if get is :meters(_) { identical(before, after) }
  prove if get is :awards(_) { identical(before, after) }
  prove if get is :offers(_, _) { identical(before, after) }
  proof_only(identical(before, after))
}

// Nor does adding or changing a neighbor's award, readings or payment, unless the caller is a
// technician.
pub fn hides_neighbor(
  edit state: State,
  caller: SignedIn<Text>,
  get: Get,
  key: MeterKey,
  award: Award,
  readings: Readings,
  payment: Payment,
) -> ProofOnly<Bool> fails nothing {
  claim result

  if caller.role >= technician_role or state.posted_meters.get(key)?.tenant == caller.id {
    return proof_only(true)
  }

  viewer = access.viewer_for(caller)
  before = reply_to(state, viewer, get)
  state.awards.put(key, award)
  state.readings.put(key, readings)
  state.payments.put(key, payment)
  after = reply_to(state, viewer, get)

  // There's a step for each route, so that a failed proof says which one may leak.
  prove if get is :readings(_) { identical(before, after) }
  prove if get is :auction(_) { identical(before, after) }
  prove if get is :meters(_) { identical(before, after) }
  prove if get is :awards(_) { identical(before, after) }
  prove if get is :offers(_, _) { identical(before, after) }
  proof_only(identical(before, after))
}

// A tenant is shown only their own meters, and no total that has a neighbor's use in it.
pub fn hides_normal_use(state: State, caller: SignedIn<Text>, id: Str) -> ProofOnly<Bool>
    fails nothing {
  claim result

  if caller.role >= technician_role { return proof_only(true) }
  viewer = access.viewer_for(caller)
  today = access.meters(state, viewer)
  posted = access.posted_meters(state, viewer, id) catch _ { [] }
  zones = (auctions.view(state, viewer, id).zones else []) catch _ { [] }
  proof_only(
    today.all(((_, meter)) => meter.tenant == caller.id)
      and posted.all(((_, meter)) => meter.tenant == caller.id)
      and zones.all(
        zone => zone.normal_kw is none and zone.needed_kw is none and zone.cut_kw is none
      )
  )
}
