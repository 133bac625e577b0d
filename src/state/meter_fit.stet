// Whether a meter fits the auctions that rely on it.
part of state

fn keep_meter_fit_rules(before: State, after: State, edit tx: Tx) {
  // A new tenant wouldn't know to cut, and the old one would be shown their use and paid by it.
  stays_with_award = after.meters.all_changes(before.meters, (name, _, meter) => {
    not after.is_awarded_to_other(name, meter?.tenant else return true, tx.now)
  })

  kept_stays_with_award =
    tx.keeps_rule("nobody is given a meter where another tenant has to cut", stays_with_award)
  proved require kept_stays_with_award

  // An auction only buys cuts for the load that it counted, so any more could overload a zone.
  all_counted = after.meters.all_changes(before.meters, (name, _, meter) => {
    after.undercounted_limit(name, meter else return true, tx.now) is none
  })

  kept_all_counted =
    tx.keeps_rule("no limited zone is given load that its auction didn't count", all_counted)
  proved require kept_all_counted

  // Cuts are awarded and paid by the posted figures, so those have to stay true.
  stays_as_counted = after.meters.all_changes(before.meters, (name, was, meter) => {
    saved = meter else return true
    saved.draws_like(was) or after.miscounting_auction(name, saved, tx.now) is none
  })

  kept_stays_as_counted =
    tx.keeps_rule("a counted meter keeps its posted place and normal use", stays_as_counted)
  proved require kept_stays_as_counted

  // The rules on meters lapse when a repair ends, so what they'd have refused may have happened.
  meters_still_fit = after.auctions.all_changes(before.auctions, (id, was, _) => {
    has_ended = was is some(earlier) and tx.now >= earlier.terms.ends_at
    not (has_ended and moves_end(before, after, id))
      or (after.handed_over_meter(id) is none and after.undercounted_meter(id) is none)
  })

  kept_meters_still_fit = tx.keeps_rule(
    "a repair that has ended is only extended if its meters still fit it",
    meters_still_fit,
  )
  proved require kept_meters_still_fit
}

// Whether someone other than `tenant` has an award at this meter, for a repair that hasn't ended.
pub fn State.is_awarded_to_other(self, name: Str, tenant: Str, now: Moment) -> Bool {
  // Saving a meter and its rule both call this, so only this claim would notice a mistake in it.
  claim result == any id: Text {
    @auctions.row(id) is some(auction)
      and auction.status is not :canceled | :missed
      and now < auction.terms.ends_at
      and @awards.has((id, name))
      and @posted_meters.row((id, name))?.tenant != tenant
  }

  unfinished = @auctions.all_by(it => it.ends).after(now).to_list()
  unfinished.any(((id, _)) => {
    @awards.has((id, name)) and @posted_meters.get((id, name))?.tenant != tenant
  })
}

// Finds a meter that has another tenant than the one who has its award in this auction.
pub fn State.handed_over_meter(self, id: Str) -> Text? {
  // Extending and its rule both call this, so only these claims would notice a mistake in it.
  claim if result is some(name) { @is_handed_over(id, name) }
  claim if result is none {
    every name: Text { not @is_handed_over(id, name) }
  }

  meters = @meters.all().to_list()
  meters.first_where(((name, meter)) => {
    @awards.has((id, name)) and @posted_meters.get((id, name))?.tenant != meter.tenant
  })?.0
}

spec fn State.is_handed_over(self, id: Str, name: Str) -> Bool {
  @awards.has((id, name))
    and @meters.row(name) is some(meter)
    and @posted_meters.row((id, name))?.tenant != meter.tenant
}

// The auction's limit on `zone` is in force, and the meter draws more there than it was counted
// for.
spec fn State.undercounts(
  self,
  id: Text,
  zone: Zone,
  name: Str,
  meter: Meter,
  now: Moment,
) -> Bool {
  @auctions.row(id) is some(auction)
    and auction.status is not :canceled | :missed
    and now < auction.terms.ends_at
    and @exceeds_count(id, zone, name, meter)
}

spec fn State.exceeds_count(self, id: Str, zone: Zone, name: Str, meter: Meter) -> Bool {
  @loads.row(id) is some(loads)
    and loads.any(load => load.zone == zone and load.max_kw is not none)
    and zone.has(meter.row)
    and meter.normal_kw > 0
    and if @posted_meters.row((id, name)) is some(posted) and zone.has(posted.row) {
      meter.normal_kw > posted.normal_kw
    }
}

// Finds a limit that this meter would put uncounted load under, as its auction's id and its zone.
pub fn State.undercounted_limit(self, name: Str, meter: Meter, now: Moment) -> (Text, Zone)? {
  // Saving a meter and its rule both call this, so only these claims would notice a mistake in it.
  claim if result is some((id, zone)) { @undercounts(id, zone, name, meter, now) }
  claim if result is none {
    every id: Text {
      every zone: Zone { not @undercounts(id, zone, name, meter, now) }
    }
  }

  unfinished = @auctions.all_by(it => it.ends).after(now).keys()
  for done, id in unfinished {
    invariant every i in 0..done {
      every zone: Zone { not @undercounts(unfinished[i], zone, name, meter, now) }
    }

    posted = @posted_meters.get((id, name))
    found = @loads.read(id, loads => meter.grown_under_limit(posted, loads))
      else panic("an auction is posted with its loads")
    if found is some(zone) { return (id, zone) }
  }

  none
}

// Finds a meter that has uncounted load under one of this auction's limits, and that limit's zone.
pub fn State.undercounted_meter(self, id: Str) -> (Text, Zone)? {
  // Extending and its rule both call this, so only these claims would notice a mistake in it.
  claim if result is some((name, zone)) {
    @meters.row(name) is some(meter) and @exceeds_count(id, zone, name, meter)
  }

  claim if result is none {
    every name: Text {
      every zone: Zone {
        if @meters.row(name) is some(meter) { not @exceeds_count(id, zone, name, meter) }
      }
    }
  }

  (meters, loads) = (@meters.all().to_list(), @loads_of(id))
  for done, (name, meter) in meters {
    invariant every i in 0..done {
      every zone: Zone { not @exceeds_count(id, zone, meters[i].0, meters[i].1) }
    }

    posted = @posted_meters.get((id, name))
    if meter.grown_under_limit(posted, loads) is some(zone) { return (name, zone) }
  }

  none
}

// The auction's limits are in force, and it counted the meter under one of them, in another place
// or with another normal use.
spec fn State.miscounts(self, id: Text, name: Str, meter: Meter, now: Moment) -> Bool {
  @auctions.row(id) is some(auction)
    and auction.status is not :canceled | :missed
    and now < auction.terms.ends_at
    and @posted_meters.row((id, name)) is some(posted)
    and (posted.row != meter.row or posted.normal_kw != meter.normal_kw)
    and @loads.row(id) is some(loads)
    and loads.any(load => load.max_kw is not none and load.zone.has(posted.row))
}

// Finds an auction that relies on other figures for this meter.
pub fn State.miscounting_auction(self, name: Str, meter: Meter, now: Moment) -> Text? {
  // Saving a meter and its rule both call this, so only these claims would notice a mistake in it.
  claim if result is some(id) { @miscounts(id, name, meter, now) }
  claim if result is none {
    every id: Text { not @miscounts(id, name, meter, now) }
  }

  unfinished = @auctions.all_by(it => it.ends).after(now).keys()
  for done, id in unfinished {
    invariant every i in 0..done { not @miscounts(unfinished[i], name, meter, now) }

    posted = @posted_meters.get((id, name)) else continue
    if meter.draws_like(posted) { continue }
    is_counted = @loads.read(id, loads => posted.is_under_limit(loads))
      else panic("an auction is posted with its loads")
    if is_counted { return id }
  }

  none
}
