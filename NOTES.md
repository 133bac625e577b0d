# Notes

## What must always hold
"I" is a tenant.

1. All rounds' cuts together satisfy every limit, or the service names the zone and the exact
   kilowatts missing.
2. No round buys what no limit still needs, and no cheaper choice of its offers would have done the
   same job, given the earlier rounds.
3. A price is that of a block that had to be bought, and no rate is below my accepted offer in its
   round.
4. Every new auction and round has a `max_price`, and none of its offers or rates is above that. An
   offer's prices rise strictly, and its blocks stay within normal use less what the meter has
   already won, so over all rounds I never have to cut more than my normal use.
5. A kilowatt counts toward its row, room and building, but is paid for only once over all rounds.
6. I'm paid for what I really cut, up to what was accepted, over the repair's whole length to its
   latest end. The rest is my shortfall.
7. Prices and payments don't change once they're announced, and no later round, extension or
   shortening changes a cut or a rate that I've won. Only canceling the whole auction voids them,
   and a repair that has readings is never canceled.
8. I'm never awarded a cut more than a minute after it was to start, and a missed auction or round
   never awards or pays anything.
9. A limit is never raised, added or removed after posting.
10. Only a technician moves a repair's end, and never into the past or to before its posted end.
11. Until a repair ends, is canceled or is missed, no meter change puts load in one of its limited
    zones that its auction didn't count there, or gives a meter that it counted in them a place or
    normal use other than the posted one.
12. Nobody else is given my meter while I have an award there for a repair that hasn't ended.
13. Nobody else can see or change my offer, and nobody at all can change it once its round closes.
14. No other tenant is shown my normal use, awards, readings or payments.
15. A technician can't hold a meter. Nobody who holds one, or had one in an auction, can become one.

## Other rules
These are the ones that neither SPEC.md nor README.md gives.

### Meters and accounts
- Names of rooms, rows and meters have 1 to 40 lower-case letters, digits, hyphens or underscores.
- For `under_limit`, each meter is judged alone, so spare room under a limit, or another meter's
  removal, makes no difference. Only `in_auction` comes after it.
- A meter of 0 kW in a limited zone is counted too.
- A meter that already differs from its posted figures, as after a late extension, may be sent as it
  is or handed over. If two unfinished auctions counted it with different figures, it can't be
  changed, or added again, until one ends or is canceled.
- Accounts and auctions are never deleted.

### Posting and rounds
- Limits apply to metered load, so technicians subtract any other heat before they post one.
- Technicians choose how much notice to give, which may be none: `starts_at` may equal `closes_at`.
- A limit, a reading, a block or a meter's normal use is at most 5,000,000 kW, a price is 0 to
  10,000, and a repair lasts at most 31 days.
- A new auction's or round's times can't be past the year 9999 in UTC. The 400 names the first field
  that is.
- A round's `max_price` may be above or below an earlier round's.
- A round's `limits` may be empty, or repeat a limit as it stands. A zone that's named twice gets a
  400 for the field `limits`, as at posting.
- Once a meter has readings, a new round gets `started`, even if the clock has been set back.

### Offers and closing
- Withdrawing an offer that isn't there gets 404, even after closing, unless `?round=` names a round
  that isn't open. Zero and negative numbers count as whole numbers there.
- When offers are read, an empty `?round=` means the latest, and a round that isn't there gets 404.
- A tie goes to the earlier offer. Changing an offer loses its place, but sending it again doesn't.
- Awards stand when a limit is unmet.
- Missing kilowatts are given for each zone by itself, so a row's may be part of its room's too.
- Only the 60 seconds after `starts_at` decide what's missed, even for a repair of under a minute.
- A canceled or missed auction keeps its offers sealed.
- Canceling a missed auction, settling it or entering its readings gets 409 `missed`.

### Readings and payments
- A meter has at most 3,000 readings for a repair.
- Each meter is paid by its own readings, even if its tenant moved the load to another meter.
- Settling needs readings for every award, so technicians enter an estimate for a broken meter.
- Meters have no history. If one changed hands after the old end and was put back for an extension,
  technicians have to leave the other tenant's use out of the readings.

### Data that an earlier release saved
- An auction with no `max_price` takes any price in round 1, and shows none for itself or that round.
- An auction's end as that release saved it counts as its posted end.
- A time past the year 9999 is sent as `+010000-…`.
- Saving a meter that keeps any uncounted load in a limited zone gets `under_limit`, even if the
  load was already there.
- A handover or uncounted load from that release only stops an extension from the old end on, when
  it can't be told from a newer change.
