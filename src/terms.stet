// What technicians announce when they post an auction or open a round, and which offers that
// allows.
import ./units { Kw, Power, Price }

pub type Title = Text
  where not it.is_blank() and it.char_count() <= 200, "must have 1 to 200 characters"

pub const longest_repair: Duration = 31 * 24h

// The cuts last from `starts_at` to `ends_at`. `closes_at` and `max_price` are round 1's.
pub data Terms {
  title: Title,
  closes_at: Moment,
  starts_at: Moment,
  ends_at: Moment,
  max_price: Price?,  // Only an auction that an earlier release saved can lack one.
} where closes_at <= starts_at < ends_at, ends_at - starts_at <= longest_repair

pub fn Terms.overlaps(self, other: Terms) -> Bool {
  @starts_at < other.ends_at and other.starts_at < @ends_at
}

pub const max_rounds = 5

pub type RoundStatus = open | closed | missed | canceled

// A round of bidding, which takes offers before `closes_at`.
pub data Round { status: RoundStatus, closes_at: Moment, max_price: Price? }

// An offer to cut up to `kw` more than the blocks before it do.
pub data Block { kw: Power, price: Price } where kw > 0, "must offer more than 0 kW"

pub type Blocks = List<Block> where 1 <= it.size <= 10, "must have 1 to 10 blocks"

pub table Refusal   | problem: Literal {
  prices_not_rising | "must each cost more than the one before"
  over_max_price    | "can't cost more than the round's max_price"
  over_normal_use   | "can't add up to more than the meter's normal_kw, less what it has won"
}

// Returns why these blocks can't be offered at a meter that has `free_kw` left to cut.
pub fn Round.refusal(self, blocks: [Block], free_kw: Kw) -> Refusal? {
  spec rises = every j in 0..blocks.size {
    every i in 0..j { blocks[i].price < blocks[j].price }
  }

  spec is_within_cap = every block in blocks {
    if @max_price is some(most) { block.price <= most }
  }

  spec can_be_cut = blocks.sum(block => block.kw.units) <= free_kw.units

  // Every valid offer is taken, and no other.
  claim (result is none) == (rises and is_within_cap and can_be_cut)

  // The reason that's given is true.
  claim match result {
    some(:prices_not_rising) => not rises
    some(:over_max_price) => not is_within_cap
    some(:over_normal_use) => not can_be_cut
    none => true
  }

  if any i in 1..blocks.size { blocks[i].price <= blocks[i - 1].price } {
    return :prices_not_rising
  }

  if @max_price is some(most) and blocks.any(block => block.price > most) { return :over_max_price }
  if blocks.sum(block => block.kw) > free_kw { return :over_normal_use }
  none
}
