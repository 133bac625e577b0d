// Readings, the payments that they come to, and settling.
part of state

fn keep_paying_rules(before: State, after: State, edit tx: Tx) {
  State { readings, payments, .. } = after
  by_technician = tx.role >= technician_role

  until_settled = readings.all_changes(
    before.readings,
    (key, _, _) => by_technician and before.takes_readings(key, tx.now),
  )
    and payments.all_changes(
      before.payments,
      (key, _, _) => by_technician and before.takes_readings(key, tx.now),
    )
  kept_until_settled = tx.keeps_rule(
    "a technician measures an award, after the repair and until it's settled",
    until_settled,
  )
  proved require kept_until_settled

  as_measured = readings.all_changes(before.readings, (key, _, _) => after.pays_as_measured(key))
    and payments.all_changes(before.payments, (key, _, _) => after.pays_as_measured(key))
  kept_as_measured = tx.keeps_rule("a payment is what its award and readings come to", as_measured)
  proved require kept_as_measured

  // That only looks at the payments that change, and nothing may outdate or void the rest.
  proved require tx.skips_proof or every key: MeterKey {
    if before.has_current_payment(key) { after.has_current_payment(key) }
  }

  pays_everyone = after.auctions.all_changes(before.auctions, (id, _, auction) => {
    auction?.status != :settled or after.unmeasured_awards(id).is_empty()
  })

  kept_pays_everyone =
    tx.keeps_rule("a settled auction has a payment for every award", pays_everyone)
  proved require kept_pays_everyone
}

fn State.takes_readings(self, key: MeterKey, now: Moment) -> Bool {
  auction = @auctions.get(key.0) else return false
  @awards.has(key)
    and auction.status is :closed
    and auction.open_round() is none
    and now >= auction.terms.ends_at
}

// There's no payment without readings, and readings always come with their payment.
fn State.pays_as_measured(self, key: MeterKey) -> Bool {
  readings = @readings.get(key) else return not @payments.has(key)
  award = @awards.get(key) else return false
  meter = @posted_meters.get(key) else return false
  terms = @auctions.get(key.0)?.terms else return false
  @payments.get(key) == pay(award, meter.normal_kw, readings, terms.ends_at - terms.starts_at)
}

// Any payment is for the award and the repair's length as they now stand. No round can add to it,
// and its auction still pays.
spec fn State.has_current_payment(self, key: MeterKey) -> Bool {
  payment = @payments.row(key) else return true
  @auctions.row(key.0) is some(auction)
    and auction.status is :closed | :settled
    and auction.open_round() is none
    and @awards.row(key) is some(award)
    and @posted_meters.row(key) is some(meter)
    and @readings.row(key) is some(readings)
    and payment.amount.units == cents_earned(
      award,
      meter.normal_kw,
      readings,
      auction.terms.ends_at - auction.terms.starts_at,
    )
}

pub proof fn starts_with_current_payments(key: MeterKey) { claim State {}.has_current_payment(key) }

// The auction's awards that have no payment yet.
pub fn State.unmeasured_awards(self, id: Str) -> List<MeterKey> {
  // Settling and its rule both call this, so only these claims would notice a mistake in it.
  claim every key in result { key.0 == id and @awards.has(key) and not @payments.has(key) }
  claim every name: Text {
    if @awards.has((id, name)) { @payments.has((id, name)) or result.has((id, name)) }
  }

  @awards.all().under(id).keys().filter(key => not @payments.has(key))
}
