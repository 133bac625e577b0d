# Notes

## Open questions about the spec
- **Should tenants get notice of a cut?** Here `starts_at` may equal `closes_at`, which leaves them
  no time to act, and technicians none to cancel.
- **Should someone approve new tenants?** Here anyone may sign up, so a technician can give a meter
  to a second account of their own, and then enter its normal use and readings.
- **How is an account recovered?** Here there's no password reset, and an admin can't be removed.
- **May a tenant work out a neighbor's normal use from the results?** Here they can. It's never
  shown, but if a zone gets no offers, its limit plus its missing kilowatts is its normal use, and
  one of two tenants there can subtract their own. Hiding missing kilowatts from tenants wouldn't
  stop it, since a lone bidder's award tells them as much.
- **May part of a block be accepted?** Here it may. If a block had to be all or nothing, the
  cheapest choice could skip a cheap block for a dearer one, and no zone price would explain it.
- **Is a shortfall fined?** Here it's reported and goes unpaid, and nobody ever owes money.
- **Where does normal use come from?** Here technicians enter it for each meter, and an auction
  keeps the figure that it was posted with.
- **If a limit can't be met, do the other cuts stand?** Here they do, and all that was offered in
  the short zone is accepted. Technicians can still cancel, until the cuts start.
- **May two repairs overlap?** Here their auctions can't, since both would pay for the same
  kilowatt. Post one auction with the limits that both repairs need.
- **What if a tenant moves load to another of their meters?** Here each meter is judged alone, so
  they're paid for the cut even if the building is no cooler.
- **Does "cheapest" go by the prices asked, or by what's paid?** Here it's the prices asked. What's
  paid can be more, since a whole row earns one price.

## What must always hold
1. The accepted cuts satisfy every limit, or we're told the zone and the exact kilowatts missing.
2. No cheaper choice of the offers would have done the same job.
3. Nobody's rate is below their accepted offer.
4. A kilowatt counts toward its row, room and building, but is paid for only once.
5. I'm paid for what I really cut, up to what was accepted, and the rest is my shortfall.
6. Nobody else can see or change my offer, and nobody at all can change it after closing.
7. Prices, awards and payments don't change once they're announced, unless it's all canceled.
8. Nothing is bought that no limit needs, and a price is that of a block that had to be bought.
9. An offer's prices rise strictly, within `max_price`, and its blocks stay within normal use.
10. A technician can't hold a meter. Nobody who holds one, or had one in an auction, can become one.
11. No other tenant is shown my normal use, awards, readings or payments.
12. Nobody else is given my meter while I have an award there for a repair that hasn't ended.
13. I'm never awarded a cut more than a minute after it was to start, and a missed auction never
    awards or pays anything.
14. Until a repair ends, is canceled or is missed, no meter change puts load in one of its limited
    zones that its auction didn't count there.
15. Every new auction has a `max_price`, and none of its rates is above it.

## Other rules
- Limits apply to metered load, so technicians subtract any other heat before they post one.
- For `under_limit`, each meter is judged alone, so spare room under a limit, or another meter's
  removal, makes no difference. Every other refusal comes first, and deleting is always allowed.
- Anyone may sign up, but sees nothing until a technician gives them a meter.
- An offer is left out at closing if its tenant no longer holds the meter.
- A tie goes to the earlier offer. Changing an offer loses its place, but sending it again doesn't.
- Offers stay sealed after closing too, though a zone's price is that of someone's block.
- Tenants see each zone's limit, price and missing kilowatts, but not its normal use, need or cut.
- Missing kilowatts are given for each zone by itself, so a row's may be part of its room's too.
- An auction that an earlier release saved with no `max_price` carries on as posted.
- Nobody can close an auction early.
- A canceled or missed auction shows no awards, cuts, prices or unmet limits, pays nothing, keeps
  its offers sealed, and frees its time for another auction.
- Canceling a missed auction, settling it or entering its readings gets 409 `missed`.
- Settling needs readings for every award, so technicians enter an estimate for a broken meter.
- A delivered cut is rounded down to a watt, and a payment is rounded up to a cent.
- Names of rooms, rows and meters have 1 to 40 lower-case letters, digits, hyphens or underscores.
- A kilowatt figure is at most 5,000,000, a price is 0 to 10,000, a repair lasts at most 31 days,
  and a meter has at most 3,000 readings for it.
- A new auction's times can't be past the year 9999 in UTC. The 400 names the first field that is.
- Accounts and auctions are never deleted.
