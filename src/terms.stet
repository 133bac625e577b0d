// What technicians announce when they post an auction.
import ./units { Price }

pub type Title = Text
  where not it.is_blank() and it.char_count() <= 200, "must have 1 to 200 characters"

pub const longest_repair: Duration = 31 * 24h

// Offers are taken before `closes_at`, and the cuts last from `starts_at` to `ends_at`.
pub data Terms {
  title: Title,
  closes_at: Moment,
  starts_at: Moment,
  ends_at: Moment,
  max_price: Price?,
} where closes_at <= starts_at < ends_at, ends_at - starts_at <= longest_repair

pub fn Terms.overlaps(self, other: Terms) -> Bool {
  @starts_at < other.ends_at and other.starts_at < @ends_at
}
