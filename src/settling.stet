// The routes for what follows closing: awards, readings and payments.
import error
import json { Json }
import server/http { Request, Response, SignedIn, Staff }
import server/verbs { Verbs }
import ./access { Viewer }
import ./checks
import ./parts { Award, watts_in }
import ./payments { Payment, Readings }
import ./state { Auction, State, Status, database }
import ./units { Kw, Money, Power, Price }
import ./zones { Zone }

pub fn add_routes(edit router: http.Router<Text>) {
  router.read("GET /auctions/:id/awards", list_awards)
  router.read("GET /auctions/:id/readings/:meter", show_readings)
  router.write("PUT /auctions/:id/readings/:meter", put_readings)
  router.write("POST /auctions/:id/settle", settle)
}

// ## Awards

pub data AwardView {
  meter: Text,
  tenant: Text,
  zone: Zone,
  cut_kw: Kw,
  max_kw: Kw,     // the most that the meter may draw during the repair
  rate: Price??,  // null if the parts' rates differ
  parts: List<PartView>,

  // These are two fields so that a billing system can't pay a figure that may yet be corrected.
  provisional_payment: Payment?,
  payment: Payment?,
}

pub data PartView { round: Int, cut_kw: Power, rate: Price }

pub data Statement is Json { status: Status, awards: List<AwardView>, total_amount: Money? = none }

spec fn shows(shown: AwardView, saved: Award) -> Bool {
  shown.cut_kw.units == watts_in(saved.parts)
    and shown.rate == some(saved.rate())
    and shown.parts.size == saved.parts.size
    and every i, won in saved.parts {
      shown.parts[i] == PartView { round: won.round, cut_kw: won.kw, rate: won.rate }
    }
}

pub fn statement(state: State, viewer: Viewer, id: Str) -> Statement {
  spec is_void = state.auctions.row(id)?.status is some(:canceled | :missed)

  // Each award is shown as it was saved, and has a `payment` only once that's final.
  claim if succeeds {
    every shown in result.awards {
      state.awards.row((id, shown.meter)) is some(saved)
        and shows(shown, saved)
        and state.posted_meters.row((id, shown.meter))?.tenant == shown.tenant
        and shown.payment
          == if state.auctions.row(id)?.status == :settled {
            state.payments.row((id, shown.meter))
          } else {
            none
          }
    }
  }

  // A tenant who stays within `max_kw` has made just the cut that was awarded.
  claim if succeeds {
    every shown in result.awards {
      state.posted_meters.row((id, shown.meter)) is some(meter)
        and shown.max_kw.units + shown.cut_kw.units == meter.normal_kw.units
    }
  }

  // Once it's settled, no payment is also shown as provisional, and the total has each once.
  claim if succeeds and state.auctions.row(id)?.status == :settled {
    result.awards.all(shown => shown.provisional_payment is none)
      and result.total_amount?.units
        == result.awards.sum(shown => shown.payment?.amount.units else 0)
  }

  // None of the viewer's is left out.
  claim if succeeds and not is_void {
    every name: Text {
      if state.awards.has((id, name)) and viewer.sees_posted(state, (id, name)) {
        result.awards.any(shown => shown.meter == name)
      }
    }
  }

  // None is listed twice, so none is paid twice.
  claim if succeeds { result.awards.all_distinct(shown => shown.meter) }

  // A canceled or missed auction pays nothing.
  claim if succeeds and is_void { result.awards.is_empty() and result.total_amount is none }

  status = access.auction(state, viewer, id).status
  if status.is_void() { return Statement { status, awards: [] } }
  rows = access.posted_meters(state, viewer, id).map(((name, meter)) => {
    (name, meter, state.awards.get((id, name)), state.payments.get((id, name)))
  })

  awards = rows.filter_map(((name, meter, won, payment)) => {
    award = try won
    AwardView {
      meter: name,
      tenant: meter.tenant,
      zone: :row(meter.row),
      cut_kw: award.kw(),
      max_kw: meter.normal_kw - award.kw(),
      rate: some(award.rate()),
      parts: award.parts.map(it => PartView { round: it.round, cut_kw: it.kw, rate: it.rate }),
      provisional_payment: if status is :settled { none } else { payment },
      payment: if status is :settled { payment } else { none },
    }
  })

  // The proof takes a long search without these steps.
  prove rows.all_distinct(row => row.0)
  prove awards.all_distinct(shown => shown.meter)
  if status is not :settled { return Statement { status, awards } }
  total_amount =
    awards.sum(award => award.payment?.amount else panic("settling needs every payment"))
  Statement { status, awards, total_amount }
}

fn list_awards(caller: SignedIn<Text>, request: Request, id: Str) -> Statement {
  database.read(request, state => statement(state, access.viewer_for(caller), id))
}

// ## Readings and settling

data Measured is Json { kw: Readings }

fn show_readings(caller: SignedIn<Text>, request: Request, id: Str, meter: Str) -> Measured {
  database.read(request, state => {
    Measured { kw: access.readings(state, access.viewer_for(caller), (id, meter)) }
  })
}

fn put_readings(
  caller: Staff<Text>,
  request: Request,
  id: Str,
  meter: Str,
  measured: Measured,
) -> Response {
  database.write(request, caller, (state, tx) => {
    viewer = access.writer_for(tx)
    auction = access.auction(state, viewer, id)
    normal_kw = access.posted_meter(state, viewer, (id, meter)).normal_kw
    check_awaits_settling(auction, tx.now)
    award = state.awards.get((id, meter)) else fail error.conflict(
      "This meter has no award, so it needs no readings.",
      code: "no_award",
    )

    length = auction.terms.ends_at - auction.terms.starts_at
    state.readings.put((id, meter), measured.kw)
    state.payments.put((id, meter), payments.pay(award, normal_kw, measured.kw, length))
    http.empty(204)
  })
}

fn settle(caller: Staff<Text>, request: Request, id: Str) -> Response {
  database.write(request, caller, (state, tx) => {
    viewer = access.writer_for(tx)
    auction = access.auction(state, viewer, id)
    check_awaits_settling(auction, tx.now)
    unread = state.unmeasured_awards(id).size
    if unread > 0 {
      fail error.conflict(
        "Readings are missing for {unread} of the awards.",
        code: "readings_missing",
      )
    }

    state.auctions.put(id, Auction { ..auction, status: :settled })
    http.json_of(200, statement(state, viewer, id))
  })
}

fn check_awaits_settling(auction: Auction, now: Moment) {
  checks.check_is_closed(auction)
  checks.check_no_round_is_open(auction)
  if now < auction.terms.ends_at {
    fail error.conflict("The repair hasn't ended yet.", code: "not_ended")
  }
}
