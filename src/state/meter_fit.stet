// Whether a meter fits the auctions that rely on it. It can fail to in three ways:
//
// | The meter                                     | Spec function         | Refusal       |
// |-----------------------------------------------|-----------------------|---------------|
// | has another tenant than the one who must cut  | `is_handed_over`      | `has_award`   |
// | draws more in a limited zone than was counted | `has_uncounted_load`  | `under_limit` |
// | was counted with another place or normal use  | `differs_from_posted` | `in_auction`  |
//
// Saving a meter tries that meter against every unfinished auction, for all three. A late extension
// is one that comes after the old end, and tries every meter against that auction, for the first
// two. Each search is named for its occasion and its refusal. A route and a rule both call it, so
// only its claims would notice a mistake in it.
part of state

// ## What doesn't fit

spec fn State.is_handed_over(self, id: Str, name: Str, tenant: Str) -> Bool {
  @awards.has((id, name)) and @posted_meters.row((id, name))?.tenant != tenant
}

spec fn State.has_uncounted_load(self, id: Str, zone: Zone, name: Str, meter: Meter) -> Bool {
  @loads.row(id) is some(loads)
    and loads.any(load => load.zone == zone and load.max_kw is not none)
    and zone.has(meter.row)
    and meter.normal_kw > 0
    and if @posted_meters.row((id, name)) is some(posted) and zone.has(posted.row) {
      meter.normal_kw > posted.normal_kw
    }
}

// This only applies to a meter that was in a limited zone at posting.
spec fn State.differs_from_posted(self, id: Str, name: Str, meter: Meter) -> Bool {
  @posted_meters.row((id, name)) is some(posted)
    and (posted.row != meter.row or posted.normal_kw != meter.normal_kw)
    and @loads.row(id) is some(loads)
    and loads.any(load => load.max_kw is not none and load.zone.has(posted.row))
}

// ## Saving a meter

fn keep_meter_fit_rules(before: State, after: State, edit tx: Tx) {
  // A new tenant wouldn't know to cut, and the old one would be shown their use and paid by it.
  stays_with_award = after.meters.all_changes(before.meters, (name, _, meter) => {
    not after.saving_gets_has_award(name, meter?.tenant else return true, tx.now)
  })

  kept_stays_with_award =
    tx.keeps_rule("nobody is given a meter where another tenant has to cut", stays_with_award)
  proved require kept_stays_with_award

  // An auction only buys cuts for the load that it counted, so any more could overload a zone.
  all_counted = after.meters.all_changes(before.meters, (name, _, meter) => {
    after.saving_gets_under_limit(name, meter else return true, tx.now) is none
  })

  kept_all_counted =
    tx.keeps_rule("no limited zone is given load that its auction didn't count", all_counted)
  proved require kept_all_counted

  // Cuts are awarded and paid by the posted figures, so those have to stay true.
  stays_as_counted = after.meters.all_changes(before.meters, (name, was, meter) => {
    saved = meter else return true
    saved.draws_like(was) or after.saving_gets_in_auction(name, saved, tx.now) is none
  })

  kept_stays_as_counted =
    tx.keeps_rule("a counted meter keeps its posted place and normal use", stays_as_counted)
  proved require kept_stays_as_counted
}

spec fn State.is_unfinished(self, id: Str, now: Moment) -> Bool {
  @auctions.row(id) is some(auction)
    and auction.status is not :canceled | :missed
    and now < auction.terms.ends_at
}

fn State.unfinished_auctions(self, now: Moment) -> List<Text> {
  claim every id in result { @is_unfinished(id, now) }
  claim every id: Text {
    if @is_unfinished(id, now) { result.has(id) }
  }

  @auctions.all_by(it => it.ends).after(now).keys()
}

// Whether someone other than `tenant` has to cut at this meter.
pub fn State.saving_gets_has_award(self, name: Str, tenant: Str, now: Moment) -> Bool {
  claim result == any id: Text {
    @is_unfinished(id, now) and @is_handed_over(id, name, tenant)
  }

  @unfinished_auctions(now).any(id => {
    @awards.has((id, name)) and @posted_meters.get((id, name))?.tenant != tenant
  })
}

// Finds a limit that this meter would put uncounted load under, as its auction's id and its zone.
pub fn State.saving_gets_under_limit(self, name: Str, meter: Meter, now: Moment) -> (Text, Zone)? {
  claim if result is some((id, zone)) {
    @is_unfinished(id, now) and @has_uncounted_load(id, zone, name, meter)
  }

  claim if result is none {
    every id: Text {
      every zone: Zone {
        if @is_unfinished(id, now) { not @has_uncounted_load(id, zone, name, meter) }
      }
    }
  }

  unfinished = @unfinished_auctions(now)
  for id in unfinished {
    posted = @posted_meters.get((id, name))
    found = @loads.read(id, loads => meter.zone_with_uncounted_load(posted, loads))
      else panic("an auction is posted with its loads")
    if found is some(zone) { return (id, zone) }
  }

  none
}

// Finds an auction that relies on other figures for this meter. Callers skip this for a meter that
// keeps the figures that it has now.
pub fn State.saving_gets_in_auction(self, name: Str, meter: Meter, now: Moment) -> Text? {
  claim if result is some(id) {
    @is_unfinished(id, now) and @differs_from_posted(id, name, meter)
  }

  claim if result is none {
    every id: Text {
      if @is_unfinished(id, now) { not @differs_from_posted(id, name, meter) }
    }
  }

  unfinished = @unfinished_auctions(now)
  for id in unfinished {
    posted = @posted_meters.get((id, name)) else continue
    if meter.draws_like(posted) { continue }
    is_counted = @loads.read(id, loads => posted.is_in_limited_zone(loads))
      else panic("an auction is posted with its loads")
    if is_counted { return id }
  }

  none
}

// ## A late extension

// The rules above lapse when a repair ends, so what they'd have refused may have happened.
fn keep_late_extension_rule(before: State, after: State, edit tx: Tx) {
  meters_still_fit = after.auctions.all_changes(before.auctions, (id, was, _) => {
    has_ended = was is some(earlier) and tx.now >= earlier.terms.ends_at
    not (has_ended and moves_end(before, after, id))
      or (after.late_extension_gets_has_award(id) is none
        and after.late_extension_gets_under_limit(id) is none)
  })

  kept_meters_still_fit = tx.keeps_rule(
    "a repair that has ended is only extended if its meters still fit it",
    meters_still_fit,
  )
  proved require kept_meters_still_fit
}

// Finds a meter that has another tenant than the one who has its award in this auction.
pub fn State.late_extension_gets_has_award(self, id: Str) -> Text? {
  claim if result is some(name) {
    @meters.row(name) is some(meter) and @is_handed_over(id, name, meter.tenant)
  }

  claim if result is none {
    every name: Text {
      if @meters.row(name) is some(meter) { not @is_handed_over(id, name, meter.tenant) }
    }
  }

  meters = @meters.all().to_list()
  meters.first_where(((name, meter)) => {
    @awards.has((id, name)) and @posted_meters.get((id, name))?.tenant != meter.tenant
  })?.0
}

// Finds a meter that has uncounted load under one of this auction's limits, and that limit's zone.
pub fn State.late_extension_gets_under_limit(self, id: Str) -> (Text, Zone)? {
  claim if result is some((name, zone)) {
    @meters.row(name) is some(meter) and @has_uncounted_load(id, zone, name, meter)
  }

  claim if result is none {
    every name: Text {
      every zone: Zone {
        if @meters.row(name) is some(meter) { not @has_uncounted_load(id, zone, name, meter) }
      }
    }
  }

  (meters, loads) = (@meters.all().to_list(), @loads_of(id))
  for done, (name, meter) in meters {
    invariant every i in 0..done {
      every zone: Zone { not @has_uncounted_load(id, zone, meters[i].0, meters[i].1) }
    }

    posted = @posted_meters.get((id, name))
    if meter.zone_with_uncounted_load(posted, loads) is some(zone) { return (name, zone) }
  }

  none
}
