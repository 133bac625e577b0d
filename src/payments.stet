// Compares a meter's readings with its normal use, to work out its payment and its shortfall.
import json { Json }
import ./parts { Award, Part, watts_in }
import ./terms { longest_repair }
import ./units { Kw, Money, Power, Price }

// A meter's average draw in each of some equal parts of the repair, such as its quarter hours.
pub type Readings = List<Power> where 1 <= it.size <= 3_000, "must have 1 to 3,000 readings"

// The kilowatts are averages over the repair.
pub data Payment { delivered_kw: Power, shortfall_kw: Power, amount: Money }
pub Payment is Json

const watt_micros_per_kwh = 1_000 * 3_600_000_000

// How far the readings are below `from` in all, counting no more than `most` watts for each.
spec fn credit(readings: [Power], from: Int, most: Int) -> Int {
  readings.sum(kw => min(max(from - kw.units, 0), most))
}

proof fn credits_add_up(readings: [Power], from: Int, first: Int, second: Int) {
  require first >= 0, second >= 0
  claim credit(readings, from, first) + credit(readings, from - first, second)
    == credit(readings, from, first + second)

  if readings.size > 0 {
    credits_add_up(readings[..readings.size - 1], from, first, second)
  }
}

// What the award's part `i` delivered on average, which is the cut beyond the parts before it.
spec fn watts_delivered(award: Award, i: Int, normal_kw: Power, readings: Readings) -> Int {
  own = award.parts.get(i) else return 0
  credit(readings, normal_kw.units - watts_in(award.parts[..i]), own.kw.units) / readings.size
}

// The rate for so many watts, rounded up to a cent.
spec fn cents_for(watts: Int, rate: Price, length: Duration) -> Int {
  (rate.units * watts * length.micros()).ceil_div(3_600_000_000_000)
}

pub spec fn cents_earned(
  award: Award,
  normal_kw: Power,
  readings: Readings,
  length: Duration,
) -> Int {
  range_list(0, award.parts.size).sum(i => {
    cents_for(watts_delivered(award, i, normal_kw, readings), award.parts[i].rate, length)
  })
}

// Each reading's credit fills the earliest part first, so nobody can skip a cheap promise to earn
// on a dearer one.
pub fn pay(award: Award, normal_kw: Power, readings: Readings, length: Duration) -> Payment {
  require 0s < length <= longest_repair

  // Each awarded kilowatt was either delivered or short.
  claim result.delivered_kw.units + result.shortfall_kw.units == watts_in(award.parts)
  claim result.delivered_kw.units
    == range_list(0, award.parts.size).sum(i => watts_delivered(award, i, normal_kw, readings))

  // Each part earns its own rate for what it delivered.
  claim result.amount.units == cents_earned(award, normal_kw, readings, length)

  // No kilowatt is credited to two parts: together they get no more than was really cut.
  claim result.delivered_kw.units * readings.size
    <= credit(readings, normal_kw.units, watts_in(award.parts))

  // A tenant who kept their promise isn't short, and one who cut nothing isn't paid.
  claim if every kw in readings { kw.units <= normal_kw.units - watts_in(award.parts) } {
    result.shortfall_kw == 0
  }

  claim if every kw in readings { kw >= normal_kw } { result.amount == 0 }

  var total = Payment { delivered_kw: 0, shortfall_kw: 0, amount: 0 }, from_kw: Kw = normal_kw
  for done, won in award.parts {
    invariant from_kw.units == normal_kw.units - watts_in(award.parts[..done])

    // The prover can find this itself, but it shows why each part earns its own rate.
    invariant total.amount.units == range_list(0, done).sum(i => {
      cents_for(watts_delivered(award, i, normal_kw, readings), award.parts[i].rate, length)
    })

    invariant total.delivered_kw.units * readings.size
      <= credit(readings, normal_kw.units, watts_in(award.parts[..done]))

    paid = pay_part(won, from_kw, readings, length)
    proof credits_add_up(readings, normal_kw.units, watts_in(award.parts[..done]), won.kw.units)
    total.delivered_kw += paid.delivered_kw
    total.shortfall_kw += paid.shortfall_kw
    total.amount += paid.amount
    from_kw -= won.kw
  }

  total
}

// Pays for the cut below `from_kw`. Each reading is credited by itself, since cutting more later
// doesn't undo the heat of cutting too little now.
fn pay_part(won: Part, from_kw: Kw, readings: Readings, length: Duration) -> Payment {
  require 0s < length <= longest_repair
  claim result.delivered_kw + result.shortfall_kw == won.kw
  claim result.delivered_kw.units == credit(readings, from_kw.units, won.kw.units) / readings.size
  claim result.amount.units == cents_for(result.delivered_kw.units, won.rate, length)
  claim if every kw in readings { kw <= from_kw - won.kw } { result.shortfall_kw == 0 }
  claim if every kw in readings { kw >= from_kw } { result.amount == 0 }

  var credited: Kw = 0
  for kw in readings { credited += min(max(from_kw - kw, 0), won.kw) }

  delivered_kw = credited.div(readings.size, :floor)
  cents = (won.rate.units * delivered_kw.units).mul_div(
    length.micros(),
    watt_micros_per_kwh,
    :ceiling,
  ) else panic("prices, cuts and repairs are too small to overflow")
  Payment { delivered_kw, shortfall_kw: won.kw - delivered_kw, amount: Money.units(cents) }
}
