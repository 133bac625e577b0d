// Who may make, change or withdraw an offer, until when, and with what blocks.
part of state

fn keep_offering_rules(before: State, after: State, edit tx: Tx) {
  own_offers = after.offers.all_changes(before.offers, ((id, _, name), _, offer) => {
    after.posted_meters.get((id, name))?.tenant == tx.user_id
      and (offer is none or offer?.owner == tx.user_id)
  })

  kept_own_offers = tx.keeps_rule("only a meter's tenant changes its offer", own_offers)
  proved require kept_own_offers

  in_time = after.offers.all_changes(before.offers, ((id, number, _), _, _) => {
    after.auctions.get(id) is some(auction)
      and auction.open_round() == number
      and auction.round(number) is some(round)
      and tx.now < round.closes_at
  })

  kept_in_time = tx.keeps_rule("no offer changes after closing", in_time)
  proved require kept_in_time

  valid_offers = after.offers.all_changes(before.offers, (key, _, offer) => {
    offer is none or after.has_valid_offer(access.writer_for(tx), key)
  })

  kept_valid_offers = tx.keeps_rule("an offer fits its round's terms and its meter", valid_offers)
  proved require kept_valid_offers
}

fn State.has_valid_offer(self, tenant: access.Viewer, key: OfferKey) -> Bool {
  (id, number, name) = key
  offer = access.own_offer(self, tenant, key) else return false
  round = @auctions.get(id)?.round(number) else return false
  meter = @posted_meters.get((id, name)) else return false
  @meters.get(name)?.tenant == meter.tenant
    and round.refusal(offer.blocks, meter.normal_kw - @won_kw((id, name))) is none
}

// Every saved offer is for a saved round, and asks no more than its max_price.
pub spec fn State.has_capped_offers(self) -> Bool {
  every key: OfferKey {
    if @offers.row(key) is some(sealed) {
      @auctions.row(key.0)?.round(key.1) is some(round)
        and if round.max_price is some(most)
            and sealed.read(private_rows.read_as(sealed.owner)) is some(offer) {
              every block in offer.blocks { block.price <= most }
            }
    }
  }
}

pub spec fn State.blocks_of(self, key: OfferKey) -> [Block] {
  sealed = @offers.row(key) else return []
  sealed.read(private_rows.read_as(sealed.owner))?.blocks else []
}

pub spec fn State.watts_on_offer(self, key: OfferKey) -> Int {
  @blocks_of(key).sum(block => block.kw.units)
}

// Every offer in an open round could be accepted in full, on top of what its meter has won.
spec fn State.has_fitting_offers(self) -> Bool {
  every key: OfferKey {
    if @offers.has(key) and @auctions.row(key.0)?.open_round() == key.1 {
      @posted_meters.row((key.0, key.2)) is some(meter)
        and @watts_on_offer(key) + watts_in(@parts_of((key.0, key.2))) <= meter.normal_kw.units
    }
  }
}

pub proof fn starts_with_valid_offers() {
  claim State {}.has_capped_offers() and State {}.has_fitting_offers()
}
