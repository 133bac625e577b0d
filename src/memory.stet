// Keeps enough memory free for every open round to take its offers and close.
import error
import runtime
import ./state { State }

// These are for each meter of a round, with ten blocks and the longest names. What's saved stays,
// but rounds close one at a time, so they share the room for that.
const saved_bytes = 1_000
const closing_bytes = 10_000

// Past this much of the memory limit, the server starts to hold work back.
const usable_percent = 70

// How much more the server can keep, or none if it has no limit. A change can't measure this, so
// call it just before.
pub fn spare_bytes() -> Int? {
  limit = try runtime.read(:memory_limit)
  kept = runtime.read(:memory_long_lived) else panic("memory that has a limit is measured")
  code = runtime.read(:code_memory) else 0  // This only counts against a small limit.
  limit / 100 * usable_percent - kept - code
}

// Refuses one more round of that many meters, unless there's room for it beside the open ones.
pub fn check_room_for_round(state: State, meter_count: Int, spare: Int?) {
  open = state.auctions.all_by(it => it.closes.index).keys()
  counts = open.map(id => state.posted_meters.count_under(id))
  largest = max(meter_count, counts.max() else 0)
  needed = saved_bytes * (meter_count + counts.sum()) + closing_bytes * largest
  if spare is some(bytes) and needed > bytes {
    fail error.with_public_reason(
      error.new(507, "There's too little memory left to close another round.", code: "memory")
    )
  }
}
