// How much each zone normally draws, and how much it may draw during a repair.
import ./units { Kw, Power }
import ./zones { Row, Zone }

// What one tenant draws in one row. `tenant` is their member id.
pub data Meter { tenant: Text, row: Row, normal_kw: Power }

pub data Load { zone: Zone, normal_kw: Kw, max_kw: Power? }

// A limit names a zone that has no meter, which is most likely a slip in its name.
pub data UnknownZone { zone: Zone }

// Returns the load of every zone that has a meter, in the order of their names.
pub fn survey(meters: [Meter], limits: Map<Zone, Power>) -> List<Load> {
  claim fails == any zone, _ in limits { not meters.any(meter => zone.has(meter.row)) }

  // No limit is lost, and none is made up.
  claim if succeeds {
    every zone, _ in limits { result.any(load => load.zone == zone) }
  }

  claim if succeeds {
    every load in result { load.max_kw == limits.get(load.zone) }
  }

  claim if succeeds { is_survey_of(result, meters) }

  known = zones_of(meters)
  for zone, _ in limits {
    if not known.has(zone) { fail UnknownZone { zone } }
  }

  by_name = known.keys().sorted_by(zone => "{zone}")
  by_name.map(zone => Load { zone, normal_kw: normal_in(meters, zone), max_kw: limits.get(zone) })
}

// Every zone that has a meter has a load, and each load's normal use is that of its meters.
pub spec fn is_survey_of(loads: [Load], meters: [Meter]) -> Bool {
  (every load in loads { load.normal_kw.units == normal_watts(meters, load.zone) })
    and every zone: Zone {
      if meters.any(meter => zone.has(meter.row)) { loads.any(load => load.zone == zone) }
    }
}

fn zones_of(meters: [Meter]) -> Set<Zone> {
  claim every zone: Zone { result.has(zone) == meters.any(meter => zone.has(meter.row)) }

  var found = Set<Zone>()
  for at, meter in meters {
    invariant every zone: Zone {
      found.has(zone) == meters[..at].any(seen => zone.has(seen.row))
    }

    found.add(:building)
    found.add(:room(meter.row.room))
    found.add(:row(meter.row))
  }

  found
}

pub spec fn normal_watts(meters: [Meter], zone: Zone) -> Int {
  meters.sum(meter => if zone.has(meter.row) { meter.normal_kw.units } else { 0 })
}

fn normal_in(meters: [Meter], zone: Zone) -> Kw {
  claim result.units == normal_watts(meters, zone)

  var total: Kw = 0
  for meter in meters {
    if zone.has(meter.row) { total += meter.normal_kw }
  }

  total
}

// How far the zone is over its limit once `cut_kw` has been cut.
pub fn Load.excess_after(self, cut_kw: Kw) -> Kw {
  max_kw = @max_kw else return 0
  max(@normal_kw - cut_kw - max_kw, 0)
}

// Finds a limited zone where the meter draws more than it did as `posted`.
pub fn Meter.zone_with_uncounted_load(self, posted: Meter?, loads: [Load]) -> Zone? {
  loads.first_where(load => {
    load.max_kw is not none and @use_in(load.zone) > (posted?.use_in(load.zone) else 0)
  })?.zone
}

fn Meter.use_in(self, zone: Zone) -> Power {
  if zone.has(@row) { @normal_kw } else { 0 }
}

// Whether the two have the same place and normal use, whoever holds them.
pub fn Meter.draws_like(self, other: Meter?) -> Bool {
  // Saving a meter and its rule both call this, so only this claim would notice a mistake in it.
  claim result == (other is some(meter) and self == Meter { ..meter, tenant: @tenant })

  other?.row == @row and other?.normal_kw == @normal_kw
}

pub fn Meter.is_in_limited_zone(self, loads: [Load]) -> Bool {
  loads.any(load => load.max_kw is not none and load.zone.has(@row))
}
