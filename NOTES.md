# Notes

## What must always hold
"I" is a tenant.

1. All rounds' cuts together satisfy every limit, or the service names the zone and the exact
   kilowatts missing.
2. No round buys what no limit still needs, and no cheaper choice of its offers would have done the
   same job, given the earlier rounds.
3. A price is that of a block that had to be bought, and no rate is below my accepted offer in its
   round.
4. Every new auction and round has a `max_price`, and none of its offers or rates is above that. An
   offer's prices rise strictly, and its blocks stay within normal use less what the meter has
   already won, so over all rounds I never have to cut more than my normal use.
5. A kilowatt counts toward its row, room and building, but is paid for only once over all rounds.
6. I'm paid for what I really cut, up to what was accepted, over the repair's whole length to its
   latest end. The rest is my shortfall.
7. Prices and payments don't change once they're announced, and no later round, extension or
   shortening changes a cut or a rate that I've won. Only canceling the whole auction voids them,
   and a repair that has readings is never canceled.
8. I'm never awarded a cut more than a minute after it was to start, and a missed auction or round
   never awards or pays anything.
9. A limit is never raised, added or removed after posting.
10. Only a technician moves a repair's end, and never into the past or to before its posted end.
11. Until a repair ends, is canceled or is missed, no meter change puts load in one of its limited
    zones that its auction didn't count there, or gives a meter that it counted in them a place or
    normal use other than the posted one.
12. Nobody else is given my meter while I have an award there for a repair that hasn't ended.
13. Nobody else can see or change my offer, and nobody at all can change it once its round closes.
14. No other tenant is shown my normal use, awards, readings or payments.
15. A technician can't hold a meter. Nobody who holds one, or had one in an auction, can become one.

## Other rules
- Part of a block may be accepted.
- "Cheapest" goes by the prices asked. What's paid can be more, since a whole row earns one price.
- Awards stand when a limit is unmet, and all that was offered in the short zone is accepted.
- Technicians enter each meter's normal use, and an auction keeps the figure from its posting.
- Technicians choose how much notice to give, which may be none: `starts_at` may equal `closes_at`.
- A shortfall isn't fined. It's reported and goes unpaid, and nobody ever owes money.
- Each meter is paid by its own readings, even if its tenant moved the load to another meter.
- Auctions can't overlap, so two repairs at once need one auction with the limits of both.
- Limits apply to metered load, so technicians subtract any other heat before they post one.
- For `under_limit`, each meter is judged alone, so spare room under a limit, or another meter's
  removal, makes no difference. Every refusal but `in_auction` comes first, and deleting is always
  allowed.
- A meter of 0 kW in a limited zone is counted too. One that already differs from its posted figures,
  as after a late extension, may be sent as it is or handed over. If two unfinished auctions counted
  it with different figures, it can't be changed, or added again, until one ends or is canceled.
- Uncounted load that an earlier release saved stays. A `PUT` that would keep any of it in the
  limited zone gets `under_limit`.
- Anyone may sign up, but sees nothing until a technician gives them a meter.
- An offer is left out at closing if its tenant no longer holds the meter.
- A tie goes to the earlier offer. Changing an offer loses its place, but sending it again doesn't.
- Offers stay sealed after closing too, though a zone's price is that of someone's block.
- Tenants see each zone's limit, price and missing kilowatts, but not its normal use, need or cut.
- Missing kilowatts are given for each zone by itself, so a row's may be part of its room's too.
- An auction that an earlier release saved with no `max_price` carries on as posted, and its round 1
  shows none either.
- Nobody can close a round early, or cancel one round by itself.
- Only the 60 seconds after `starts_at` decide what's missed, even for a repair of under a minute.
- A round's `max_price` may be above or below an earlier round's.
- A round's `limits` may be empty, or repeat a limit as it stands. A zone that's named twice gets a
  400 for the field `limits`, as at posting.
- A body that can't be read gets its 400 before any 409, also for a round or a new end.
- Withdrawing an offer that isn't there gets 404, unless `?round=` names a round that isn't open.
  Zero and negative numbers count as whole numbers there.
- A lowered limit stays even if its round buys nothing or is missed.
- Once a meter has readings, a new round gets `started`, even if the clock has been set back.
- Extending before the old end isn't refused for a handover or uncounted load that an earlier release
  saved. From the old end on it is, since those can't be told from newer changes.
- Meters have no history. If one changed hands after the old end and was put back for an extension,
  technicians have to leave the other tenant's use out of the readings.
- A canceled or missed auction shows no awards, cuts, prices or unmet limits, pays nothing, keeps
  its offers sealed, and frees its time for another auction.
- Canceling a missed auction, settling it or entering its readings gets 409 `missed`.
- Settling needs readings for every award, so technicians enter an estimate for a broken meter.
- Each part's delivered cut is rounded down to a watt, and its payment is rounded up to a cent.
- Names of rooms, rows and meters have 1 to 40 lower-case letters, digits, hyphens or underscores.
- A kilowatt figure is at most 5,000,000, a price is 0 to 10,000, a repair lasts at most 31 days,
  and a meter has at most 3,000 readings for it.
- A new auction's or round's times can't be past the year 9999 in UTC. The 400 names the first field
  that is. Such a time that an earlier release saved stays, and is sent as `+010000-…`.
- Accounts and auctions are never deleted.
