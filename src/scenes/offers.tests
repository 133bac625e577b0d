// Making, changing and withdrawing offers.
import server/scenarios { TestClient, wait }
import ../scenes {
  Building, at, award_lines, bad_field_of, furnish, noon_auction, offer, open_auction, post_round,
  put_meter, refusal_of, sign_up, wait_until, with_server,
}
import ../units { Kw, Money }

with scenarios

test "a tenant replaces and withdraws an offer until closing" {
  with_server(() => {
    Building { chief, ann, .. } = furnish()
    auction = open_auction(chief)
    expect offer(ann, auction, "a1", [(5, 1)]).status() == 200
    expect ann.delete("{auction}/offers/a1").status() == 204
    expect ann.get("{auction}/offers").int_at("offers.size") == 0
    expect offer(ann, auction, "a1", [(60, 0), (40, 50)]).status() == 200
    expect offer(ann, auction, "a1", [(2.5, 0.75)]).status() == 200

    wait(1h)
    expect refusal_of(offer(ann, auction, "a1", [(5, 1)])) == "409 not_open"
    expect refusal_of(ann.delete("{auction}/offers/a1")) == "409 not_open"
    expect ann.get("{auction}/offers").json_at("offers")
      == `[{"meter":"a1","blocks":[{"kw":2.500,"price":0.75}]}]`
  })
}

test "blocks have to rise in price, and stay within the price cap and normal use" {
  with_server(() => {
    Building { chief, ann, .. } = furnish()
    auction = open_auction(chief)
    expect refusal_of(offer(ann, auction, "a1", [(5, 2), (5, 2)])) == "400 prices_not_rising"
    expect refusal_of(offer(ann, auction, "a1", [(5, 50.01)])) == "400 over_max_price"
    expect refusal_of(offer(ann, auction, "a1", [(60, 1), (40.001, 2)])) == "400 over_normal_use"
    expect offer(ann, auction, "a1", []).status() == 400
    expect offer(ann, auction, "a1", [(0, 1)]).status() == 400
    expect offer(ann, auction, "a1", [(1, -1)]).status() == 400
    expect ann.put("{auction}/offers/a1", `{"blocks":[{"kw":1,"price":0.005}]}`).status() == 400
  })
}

test "an offer has at most ten blocks" {
  with_server(() => {
    site = furnish()
    auction = site.east_auction(:covered)
    blocks = List.filled_by(11, i => (Kw(1), Money(i + 1)))
    expect bad_field_of(offer(site.ann, auction, "a1", blocks)) == "400 blocks"
    expect offer(site.ann, auction, "a1", blocks[..10]).status() == 200
  })
}

test "each round has its own offers, within its max_price and what the meter has left" {
  with_server(() => {
    site = furnish()
    (ann, auction) = (site.ann, site.in_second_round())
    expect ann.get("{auction}/offers").body == `{"offers":[]}`
    expect ann.get("{auction}/offers?round=3").status() == 404
    expect ann.delete("{auction}/offers/a1").status() == 404
    expect refusal_of(offer(ann, auction, "a1", [(70.001, 1)])) == "400 over_normal_use"
    expect refusal_of(offer(ann, auction, "a1", [(1, 20.01)])) == "400 over_max_price"
    expect offer(ann, auction, "a1", [(30, 4)]).status() == 200
    expect ann.delete("{auction}/offers/a1").status() == 204
    expect offer(ann, auction, "a1", [(70, 20)]).status() == 200
    for other in [site.bo, site.chief] {
      for round in [1, 2] {
        expect other.get("{auction}/offers?round={round}").body == `{"offers":[]}`
      }
    }

    wait(at("11:00:00") + 1ms - Clock.now())  // A wait can end up to 1 ms early.
    expect refusal_of(offer(ann, auction, "a1", [(1, 1)])) == "409 not_open"
    expect refusal_of(ann.delete("{auction}/offers/a1")) == "409 not_open"
    expect ann.get("{auction}/offers").json_at("offers.0.blocks") == `[{"kw":70.000,"price":20.00}]`
    expect ann.get("{auction}/offers?round=1").json_at("offers.0.blocks")
      == `[{"kw":30.000,"price":4.00}]`
  })
}

// ## When a meter changes hands

test "offering takes a meter that was yours at posting, and still is" {
  with_server(() => {
    Building { chief, ann, bo, bo_id, .. } = furnish()
    auction = open_auction(chief)
    for other in [bo, chief] { expect offer(other, auction, "a1", [(5, 1)]).status() == 404 }
    expect put_meter(chief, "a1", bo_id, "east", "1", 100).status() == 200
    for tenant in [ann, bo] {
      expect offer(tenant, auction, "a1", [(5, 1)]).status() == 404
    }
  })
}

test "an offer stands if its meter is deleted and put back, and lapses if it stays deleted" {
  with_server(() => {
    site = furnish()
    auction = site.auction_with_offers()
    expect site.chief.delete("/meters/a1").status() == 204
    expect put_meter(site.chief, "a1", site.ann_id, "east", "1", 100).status() == 200
    expect site.chief.delete("/meters/b2").status() == 204
    wait(1h)
    expect award_lines(site.chief, auction, ["meter", "max_kw"]) == ["a1 90.000", "b1 80.000"]
  })
}

test "a meter's next tenant neither sees nor inherits the last one's offer" {
  with_server(() => {
    site = furnish()
    auction = site.auction_with_offers()
    expect put_meter(site.chief, "a1", site.bo_id, "east", "1", 100).status() == 200
    expect site.bo.get("{auction}/offers").int_at("offers.size") == 2
    expect site.bo.delete("{auction}/offers/a1").status() == 404
    wait(1h)
    expect award_lines(site.chief, auction) == ["b1 15.000 2.00", "b2 15.000 1.00"]
  })
}

test "nobody can offer a meter that has changed hands, and its offer stands if it's handed back" {
  with_server(() => {
    site = furnish()
    (cy, auction) = (sign_up("cy"), site.east_auction(:covered))
    wait_until("09:30:00")
    expect put_meter(site.chief, "a1", cy.id, "east", "1", 100).status() == 200
    expect cy.client.get(auction).status() == 404
    for tenant in [cy.client, site.ann] {
      expect offer(tenant, auction, "a1", [(5, 1)]).status() == 404
    }

    expect put_meter(site.chief, "a1", site.ann_id, "east", "1", 100).status() == 200
    wait_until("10:00:00")
    expect award_lines(site.ann, auction) == ["a1 30.000 4.00"]
  })
}

// ## Naming a round

test "an offer or a withdrawal for one round doesn't land in another" {
  with_server(() => {
    Building { chief, ann, .. } = furnish()
    auction = noon_auction(chief, [("building/east", 120)])
    first = offer(ann, auction, "a1", [(40, 4)])
    wait_until("10:15:00")
    expect post_round(chief, auction, "11:00:00").status() == 201
    for round in [1, 3] {
      expect refusal_of(offer(ann, auction, "a1?round={round}", [(40, 4)])) == "409 not_open"
    }

    expect bad_field_of(offer(ann, auction, "a1?round=x", [(40, 4)])) == "400 round"
    second = offer(ann, auction, each("a1?round=2", "a1"), [(10, 5)])
    expect first.int_at("round") == 1 and second.int_at("round") == 2
    expect refusal_of(ann.delete("{auction}/offers/a1?round=1")) == "409 not_open"

    wait_until("11:00:00")
    expect award_lines(ann, auction, ["parts"])
      == [`[{round:1,cut_kw:40.000,rate:4.00},{round:2,cut_kw:10.000,rate:5.00}]`]
    expect ann.get(auction).json_at("unmet_limits")
      == `[{"zone":"building/east","missing_kw":30.000}]`
  })
}

test "after closing, a missing offer gets 404 unless its round is named, and a read's may be empty" {
  with_server(() => {
    site = furnish()
    (ann, bo, auction) = (site.ann, site.bo, site.east_auction(:covered))
    wait_until("10:05:00")
    expect bo.delete("{auction}/offers/b1").status() == 404
    expect refusal_of(bo.delete("{auction}/offers/b1?round=1")) == "409 not_open"
    expect ann.get("{auction}/offers?round=").json_at("offers")
      == `[{"meter":"a1","blocks":[{"kw":40.000,"price":4.00}]}]`
    expect ann.get("{auction}/offers?round=0").status() == 404
    expect bad_field_of(ann.get("{auction}/offers?round=x")) == "400 round"
  })
}

const whole_numbers: List<Text> = ["1", "2", "3", "6", "0", "-1", "18446744073709551618"]
const other_rounds: List<Text> = ["", "x", "-", "1.0", "2e0", "2x", "%202", "1&round=2"]

fn offers_by_round(tenant: TestClient, auction: Str, latest: Int) -> List<Text> {
  List.filled_by(latest, i => tenant.get("{auction}/offers?round={i + 1}").json_at("offers"))
}

test "in any state of the bidding, a write only ever changes the round that it names" {
  set_time_limit(120s)
  with_server(() => {
    Building { chief, ann, bo, .. } = furnish()
    auction = noon_auction(chief, [("building/east", 120)])
    (latest, has_offer, ending) =
      (each(1, 2), each(false, true), each("open", "closed", "canceled"))
    if latest == 2 {
      expect offer(ann, auction, "a1", [(40, 4)]).status() == 200
      wait_until("10:00:00")
      expect post_round(chief, auction, "11:00:00").status() == 201
    }

    if has_offer { expect offer(ann, auction, "a1", [(1, 1)]).status() == 200 }
    if ending == "closed" { wait_until("11:00:00") }
    if ending == "canceled" { expect chief.post("{auction}/cancel", "").status() == 200 }

    withdraws = each(false, true)
    for named in other_rounds + whole_numbers.reversed() {
      (target, is_whole) = ("a1?round={named}", whole_numbers.has(named))
      var expected = offers_by_round(ann, auction, latest)
      [stranger, own] = [bo, ann].map(tenant => {
        if withdraws { return tenant.delete("{auction}/offers/{target}") }
        offer(tenant, auction, target, [(10, 5)])
      }) else panic("each gets a reply")

      expect stranger.status() == if is_whole { 404 } else { 400 }
      if not is_whole {
        expect bad_field_of(own) == "400 round"
      } else if ending != "open" or named != "{latest}" {
        expect refusal_of(own) == "409 not_open"
      } else if withdraws {
        expect own.status() == if has_offer { 204 } else { 404 }
        expected[latest - 1] = "[]"
      } else {
        expect own.status() == 200 and own.int_at("round") == latest
        expected[latest - 1] = `[{"meter":"a1","blocks":[{"kw":10.000,"price":5.00}]}]`
      }

      expect offers_by_round(ann, auction, latest) == expected
    }
  })
}

test "an offer that's repeated under its idempotency key says which round it was for" {
  with_server(() => {
    site = furnish()
    (ann, auction) = (site.ann.with_header("idempotency-key", "once"), site.east_auction(:short))
    expect offer(ann, auction, "a1", [(30, 4)]).status() == 200
    wait_until("10:00:00")
    expect post_round(site.chief, auction, "11:00:00").status() == 201
    expect offer(ann, auction, "a1", [(30, 4)]).int_at("round") == 1
    expect refusal_of(offer(ann, auction, "a1?round=2", [(30, 4)])) == "409 key_reused"
    expect site.ann.get("{auction}/offers").body == `{"offers":[]}`
  })
}
