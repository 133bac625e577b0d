// Compares a meter's readings with its normal use, to work out its payment and its shortfall.
import json { Json }
import ./awards { Award }
import ./terms { longest_repair }
import ./units { Kw, Money, Power }

// A meter's average draw in each of some equal parts of the repair, such as its quarter hours.
pub type Readings = List<Power> where 1 <= it.size <= 3_000, "must have 1 to 3,000 readings"

// The kilowatts are averages over the repair.
pub data Payment { delivered_kw: Power, shortfall_kw: Power, amount: Money }
pub Payment is Json

const watt_micros_per_kwh = 1_000 * 3_600_000_000

// Each reading is credited by itself, since cutting more later doesn't undo the heat of cutting too
// little now.
pub fn pay(award: Award, normal_kw: Power, readings: Readings, length: Duration) -> Payment {
  require 0s < length <= longest_repair

  // Each awarded kilowatt was either delivered or short.
  claim result.delivered_kw + result.shortfall_kw == award.kw
  claim result.delivered_kw.units
    == readings.sum(kw => min(max(normal_kw.units - kw.units, 0), award.kw.units)) / readings.size

  // The amount is the rate for what was delivered, rounded up to a cent.
  spec earned = award.rate.units * result.delivered_kw.units * length.micros()
  claim earned <= result.amount.units * 3_600_000_000_000 < earned + 3_600_000_000_000

  // A tenant who kept their promise isn't short, and one who cut nothing isn't paid.
  claim if every kw in readings { kw <= normal_kw - award.kw } { result.shortfall_kw == 0 }
  claim if every kw in readings { kw >= normal_kw } { result.amount == 0 }

  var credited: Kw = 0
  for kw in readings { credited += min(max(normal_kw - kw, 0), award.kw) }

  delivered_kw = credited.div(readings.size, :floor)
  cents = (award.rate.units * delivered_kw.units).mul_div(
    length.micros(),
    watt_micros_per_kwh,
    :ceiling,
  ) else panic("prices, cuts and repairs are too small to overflow")
  Payment { delivered_kw, shortfall_kw: award.kw - delivered_kw, amount: Money.units(cents) }
}
