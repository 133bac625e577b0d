// Running short of memory. test/full_memory.stet checks the margin itself, on the built server.
import runtime
import server/scenarios
import ../scenes {
  bad_field_of, furnish, post_auction, post_round, refusal_of, wait_until, with_server,
}

with scenarios

test "short of memory, a new auction or round gets 507 after any other refusal, and saves nothing" {
  with_server(() => {
    site = furnish()
    (chief, auction) = (site.chief, site.east_auction(:short))
    wait_until("10:00:00")
    (retrying, now) = (chief.with_header("idempotency-key", "once"), Clock.now())
    posted = post_auction(retrying, starts: 7h, ends: 8h, now: now)
    before = [chief.get("/auctions").body, chief.get(auction).body]

    runtime.simulate_memory_shortage(true)
    expect refusal_of(post_auction(chief, starts: 9h, ends: 10h)) == "507 memory"
    expect refusal_of(post_round(chief, auction, "11:00:00", [("building/east", 1)]))
      == "507 memory"
    expect refusal_of(post_auction(chief)) == "409 overlap"
    expect bad_field_of(post_round(chief, auction, "13:00:00")) == "400 closes_at"
    expect post_auction(retrying, starts: 7h, ends: 8h, now: now).body == posted.body
    expect [chief.get("/auctions").body, chief.get(auction).body] == before

    runtime.simulate_memory_shortage(false)
    expect post_round(chief, auction, "11:00:00").status() == 201
  })
}
