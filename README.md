# Cooling Shortfall Offers

An HTTP service that buys power cuts from a data center's tenants, so that cooling equipment can be
taken down for repair. Technicians post limits for rows, rooms and the building, and tenants make
sealed offers. At closing, the service accepts the cheapest that meet every limit, and further
rounds can buy what's still missing. Afterward it works out payments and shortfalls from meter
readings.

## Running it

    stet build
    ADMIN_NAME=chief ADMIN_PASSWORD='a long password' tmp/main

It listens on `HOST` and `PORT` (127.0.0.1:8080), and keeps its data in the folder `DATA` (data/).
Set `HOSTS` to the names that it's reached by. Back up an earlier release's data before you
start on it, since that release may not be able to open it afterward.

This takes a ten-second repair from start to finish:

```sh
call() { curl -s -X "$2" "127.0.0.1:8080$3" -H "Authorization: Bearer $1" ${4:+--json "$4"}; echo; }
after() { date -u -d "+$1 seconds" +%FT%TZ; }

chief=$(curl -s 127.0.0.1:8080/login --json '{"name": "chief", "password": "a long password"}' | jq -r .token)
joined=$(curl -s 127.0.0.1:8080/join --json '{"name": "ann", "password": "another password"}')
ann=$(echo "$joined" | jq -r .token)

# Ann normally draws 100 kW, and her room has to come down to 70.
call $chief PUT /meters/a1 '{"tenant": '$(echo "$joined" | jq .id)', "room": "east", "row": "1", "normal_kw": 100}'
id=$(call $chief POST /auctions '{"title": "Chiller 2", "max_price": 50,
  "closes_at": "'$(after 5)'", "starts_at": "'$(after 10)'", "ends_at": "'$(after 20)'",
  "limits": [{"zone": "building/east", "max_kw": 70}]}' | jq -r .id)
call $ann PUT /auctions/$id/offers/a1 '{"blocks": [{"kw": 20, "price": 4}, {"kw": 20, "price": 9}]}'

sleep 6
call $ann GET /auctions/$id/awards     # She has to cut 30 kW, at a rate of 9.00.

sleep 15
call $chief PUT /auctions/$id/readings/a1 '{"kw": [70, 82]}'
call $chief POST /auctions/$id/settle  # She averaged 24 kW, was 6 kW short, and is paid 0.60.
```

### Memory

All the data is kept in memory, within `STET_MEMORY` (such as `512M`, or else the machine's or the
container's). Each saved auction of 2,000 meters takes about 0.25 MB for good, even if it's canceled,
or 1.2 MB with the longest names. A round's offers and awards add up to 2 MB.

A new auction or round gets 507 `memory`, after any other refusal, unless this **margin** is free
below 70% of the limit: 10 KB for each meter of the largest open round, and 1 KB for each meter of
every open round, counting the new one. That's 22 MB for one auction of 2,000 meters, so 128M holds
about 240 of them. Restart with more memory to post again.

The margin isn't held back from other writes, so long lists of readings, sign-ups or idempotency keys
can still use it up. Watch `/healthz`, which shows when closing is held up for any reason.

## How it decides

- A **meter** is what one tenant draws in one row. A **zone** is `building`, `building/ROOM` or
  `building/ROOM/ROW`, and has to cut whatever its meters' normal use is over its limit.
- From an auction's posting until its `ends_at`, unless it's canceled or missed, no meter can be
  given more normal use in a zone that it limits than it counted for that meter there, which is 0 if
  the meter wasn't there. That gets 409 `under_limit`, whose message names the auction and the zone.
- For that same time, a meter that the auction counted in a limited zone keeps its room, row and
  `normal_kw`. Changing any of them, or adding the meter again after deleting it, gets 409
  `in_auction`, unless that restores all three as posted. The message names the auction, and every
  other refusal comes first. A deleted meter still counts, and new figures need a new auction.
- Kilowatts have up to three decimal places. A **price** has two, and is for one kilowatt cut for
  one hour.
- Each row buys the cheapest blocks that it needs, or parts of them. Then each room buys what it
  still lacks, and then the building does. Any limit that's still unmet is in `unmet_limits`.
- A zone's price is that of the dearest block that it, or a zone around it, had to buy. All of a
  meter's kilowatts that a round accepts earn one **rate**, which is its row's price.
- The first bidding is **round** 1. While a closed auction is short and its cuts haven't started, a
  technician can open another, up to five in all, and may lower limits for good as they do. Each has
  its own `closes_at`, `max_price`, offers and prices, and buys only what's still lacking. A meter
  can offer its normal use less what it has won.
- A meter has one **award**, with a **part** for each round that it won in. An auction's own
  `closes_at`, `max_price` and zone prices are round 1's, and its other figures count every round.
- If the service only comes to close an auction more than 60 seconds after its `starts_at`, as after
  an outage, the auction is **missed** for good, and awards nothing. One that has closed stands,
  and a later round that's as late is missed by itself.
- A technician can **extend** a repair that overruns, even after its old end, until any meter has
  readings. It's then one stretch from `starts_at` to the new `ends_at`, at the same cuts and rates.
- A technician can also **shorten** it again, as far as the end that it was posted with. Cuts and
  rates stay, and all else goes by the new end. For an auction that an earlier release saved, its
  end as then saved counts as posted.
- **Readings** are a meter's average kilowatts in equal parts of the repair, such as its quarter
  hours. Each is credited with how far it's below normal use, up to the award, and fills the
  earliest part first. Each part pays its average credit × its rate × the hours, and the rest of
  the award is the **shortfall**.

## Routes

Bodies are JSON, and errors look like `{"error": "not_open", "message": "…"}`. Send an
`idempotency-key` header to retry a write safely.

| Route | Who | What |
|-|-|-|
| `POST /join`, `POST /login` | anyone | `name`, `password`. Returns your `id` and `token` |
| `POST /password`, `POST /logout` | signed in | The first takes `old_password`, `new_password` |
| `GET /technicians`, `PUT` or `DELETE /technicians/:id` | admin | Lists, appoints or dismisses. The admin is a technician too |
| `PUT` or `DELETE /meters/:meter` | technician | `tenant` (their id), `room`, `row`, `normal_kw` |
| `GET /meters` | both\* | Today's meters |
| `POST /auctions` | technician | `title`, `closes_at`, `starts_at`, `ends_at`, `max_price`, `limits` |
| `GET /auctions?limit=&from=` | both\* | Newest first, each with its `open_round` or null. Pass a page's `next` as `from` |
| `GET /auctions/:id` | both\* | Its `status`, `open_round`, `rounds` and `zones`, and after closing their prices and `unmet_limits` |
| `GET /auctions/:id/meters` | both\* | The meters as they were when it was posted |
| `POST /auctions/:id/rounds` | technician | `closes_at`, `max_price`, and any `limits` to lower |
| `PUT` or `DELETE /auctions/:id/offers/:meter?round=` | its tenant | `blocks`, until the open round closes. The reply to `PUT` gives the `round` |
| `GET /auctions/:id/offers?round=` | tenant | Your own offers in that round, or else the latest |
| `POST /auctions/:id/extend` | technician | A later `ends_at`, in the future and within 31 days of `starts_at` |
| `POST /auctions/:id/shorten` | technician | An earlier `ends_at`, in the future and no earlier than the posted end |
| `POST /auctions/:id/cancel` | technician | Cancels every round, until the cuts start or any meter has readings. Then it gets 409 `started` |
| `GET /auctions/:id/awards` | both\* | Each meter's `cut_kw`, `max_kw`, `parts` and `rate` (null if theirs differ), and once it's settled, its `payment` |
| `PUT /auctions/:id/readings/:meter` | technician | `kw`, after the repair. The award then has a `provisional_payment` |
| `GET /auctions/:id/readings/:meter` | both\* | What was entered |
| `POST /auctions/:id/settle` | technician | Makes the payments final |
| `GET /healthz` | anyone | 200, or 503 while any round is still open over 30 seconds after its `closes_at` |

\* A technician sees them all. A tenant sees their own, and the auctions that they have a meter in.

An offer or a withdrawal is for the open round. Send `?round=` to be sure which that is: any other
whole number gets 409 `not_open`, after the 404 for an auction or a meter that isn't yours. Anything
else there, even an empty value, gets 400.

A new round gets 409 with the first that applies of the auction's status unless it's `closed`,
`started`, `round_open` and `too_many_rounds`, then 400 for a bad time or limit, and last 409
`nothing_missing`. While a later round is open, readings and settling get 409 `round_open`.

An extension gets 409 with the auction's status unless it's `open` or `closed`, then 409
`has_readings`, 400 for a bad `ends_at`, and 409 `overlap` if another auction has some of the time.
Last, once the old end has passed, it gets 409 `has_award` if a meter with an award has gone to
another tenant, and 409 `under_limit` if a limited zone has uncounted load. Those two name a meter
to put back or delete first. Shortening has just the first three of those refusals.

The largest auction has 2,000 meters, 1,000 limits and five rounds of 10 blocks for each meter, and
each round closes within about a second. NOTES.md has the finer rules.

## Limits of the service

- Anyone may sign up, so technicians are trusted not to give meters to their own second accounts.
- A wrong clock can still close or miss an auction, or allow canceling before there are readings.
- There's no password reset, and an admin can't be removed.
- Once a meter changes hands, its new tenant can't offer it in an auction that was already posted,
  and nor can the old one unless it's handed back.
- In a zone that's short, every offer is accepted, so one watt at `max_price` lifts that round's
  rates there to `max_price`.
- Technicians can read the rates and then cancel, at no cost, until the cuts start.
- A stalled disk can show an award over a minute after the start, though it was decided in time.
- Nothing more can be bought once the cuts start, even if a winner cuts nothing.
- Readings can be corrected but not deleted, so one that's entered too soon stops an extension. A
  wrong one is final once it's settled.
- Tenants aren't notified of an extension, and only see it by reading the auction. If it comes after
  the old end, one who had stopped cutting has a shortfall for the time in between.
- A meter can be lowered or moved once its repair has ended. If the repair is then extended, its
  tenant is still paid against the posted normal use.
- Only a new auction or round is refused for want of memory. Other writes can use up the margin, and
  an open round can then be missed.
- The log needs a cap on its size, since anyone who signs up can add to it with refused writes.
- A tenant may be able to work out a neighbor's normal use, though it's never shown. If a zone gets
  no offers, say, its limit plus its missing kilowatts is its normal use. Likewise, the fall in a
  zone's missing kilowatts shows what a later round bought there.

## What's proved, and what isn't

These gaps apply throughout:
- The proofs trust the library's sign-in, roles and store, the machine's clock, and the figures that
  technicians enter.
- An auction goes by its meters as they were at posting. If one is then deleted, or is lowered or
  moved between the repair's end and a late extension, its posted normal use still counts toward
  cuts, missing kilowatts and payments.
- The proofs don't show that a request or a closing finishes. One that panics saves nothing.
- The rules cover new changes. They don't undo a meter change or an award that an earlier release
  saved.
- Secrecy is only about the service's replies. Anyone who can read its data folder can read the
  offers, and its log says who offered at which meter.

**Proved of each round's result,** given what earlier rounds bought (src/awards.stet):
- With the awarded cuts, each zone is within its limit, or is over by exactly what's reported as
  missing. It would be over by as much if every offer were accepted.
- At the prices asked, no cheaper choice of blocks would do as well for every limit.
- Nothing extra is bought. With a watt less in any award, a zone would be over its limit, or further
  over it.
- A zone's price is that of the dearest block that it, or a zone around it, had to buy, or else 0.
- A meter's rate is its row's price, and is never below the price of a block that it has to cut.
- A block that's cheaper than its row's price is accepted in full, and a dearer one isn't accepted.
- Each accepted kilowatt is in just one award, and a zone's cut is the total of the awards in it.

**Proved of the other calculations** (src/payments.stet, terms.stet, extending.stet and closing.stet):
- Each part of an award pays its average credit × its rate × the hours. The credit is rounded down
  to a watt, and the money up to a cent.
- What's delivered and what's short add up to the award, and what's delivered is no more than the
  readings show.
- A meter whose readings all show the full cut isn't short, and one whose readings show no cut isn't
  paid.
- An offer's blocks are valid exactly when their prices rise, none is over `max_price`, and they add
  up to no more than the meter has left to cut.
- An extension's `ends_at` is valid exactly when it's in the future, later than the present end,
  within 31 days of the start and not past the year 9999.
- A shortening's `ends_at` is valid exactly when it's in the future, earlier than the present end and
  no earlier than the posted one.
- Closing counts as late exactly when some round is open over 30 seconds after its `closes_at`.

**Proved of what's saved,** by any route or job (`State.rules` in src/state.stet):
- Only technicians change meters, post or cancel auctions, open rounds, move a repair's end, enter
  readings and settle. No technician is given a meter.
- An auction keeps a copy of every meter as it was at posting, and its zones' normal use adds up
  from those.
- An auction's title, times and `max_price` never change, except that its end can be moved. No two
  auctions pay for the same time.
- A repair's end only moves to a time in the future that's no earlier than its posted end, and only
  while the auction is open or closed and has no readings. That changes nothing else about the
  auction, and no cut or rate that's been won.
- A later round only opens in a closed auction, before its cuts start, with no other round open and
  no readings. There are at most five rounds.
- A limit only changes as a round opens, and only to a lower one.
- Every new auction and round has a `max_price`, and no rate is above its own round's.
- No new auction, round or extension has a time past the year 9999 in UTC.
- Only a meter's tenant makes, changes or withdraws its offer, and only before the round closes. A
  saved offer's blocks are valid.
- Closing a round saves the result described above, for the latest limits and that round's offers.
  Each block counts once, unless its tenant no longer holds the meter.
- A closed round's prices, cuts and rates never change, though canceling the auction voids them.
- An award's parts add up to no more than its meter's normal use.
- A payment is worked out from its award, its readings and normal use, over the repair's whole
  length to its latest end. A settled auction has one for every award, and they never change.
- No round closes early. Readings and settling wait until the repair has ended and no round is open.
  An auction isn't canceled once the clock says that its cuts have started, or once it has readings.
- No round closes more than 60 seconds after the cuts were to start. Only an auction or a round
  that's still open by then can be missed. It stays missed, and awards and pays nothing.
- Until a repair ends, is canceled or is missed, no change gives a meter more normal use in one of
  its limited zones than the meter had there at posting.
- For that same time, no change gives a meter that was in one of those zones at posting a new room,
  row or normal use, or adds it again, unless all three are then as posted.
- A meter with an award isn't given to another tenant until its repair ends or is canceled.
- A repair that has ended isn't extended if a meter with an award now has another tenant, or a
  limited zone has uncounted load. A change that was made after the old end, and undone before
  extending, isn't noticed.

**Proved of what's shown,** up to the point where a reply is turned into JSON (src/auctions.stet,
settling.stet and privacy.stet):
- An auction shows each round's saved prices. A zone's missing kilowatts are exactly how far it's
  over its latest limit after all the rounds' cuts, and every unmet limit is named.
- The list of awards has each of the caller's awards once, with its saved parts, their total cut,
  their rate if they share one, and the final payment. An award's `max_kw` is normal use less its
  cut, and `total_amount` adds up the listed payments.
- A canceled or missed auction shows no prices, cuts, missing kilowatts, awards or payments.
- The service only opens a stored offer for its tenant, or to close its round.
- A tenant's lists of meters have only their own, and they aren't shown a zone's normal use, need
  or cut.
- When you read an auction, or its meters, offers, awards or readings, the reply doesn't depend on
  anyone else's stored offer. A tenant's reply doesn't depend on a neighbor's stored award, readings
  or payment either. But the prices, missing kilowatts and awards that closing announces do say
  something about offers and normal use (see the limits above).

**Checked on every change,** and a change that fails the check isn't saved:
- No account that holds a meter, or had one in an auction, becomes a technician. One person can have
  several accounts, though.
- There are at most 2,000 meters.

**Only tested:**
- That valid requests are accepted, that what's saved is what was sent, and that closing runs on
  time.
- That the memory margin is enough, at four limits from 40M to 128M, and that `/healthz` gives 503
  when closing is late.
- That an offer or a withdrawal only changes the round that it names.
- That each route acts for the person who really called it.
- The rest of each reply. That includes the `starts_at` and `ends_at` that tenants are shown, each
  `status`, a zone's `cut_kw` and an award's `provisional_payment`.
- Which refusal a request gets, and that a limited zone's meters add up to no more than was counted.
- That a round only opens if a zone is short.
- Who wins a tie, surviving crashes and races, and starting on what an earlier release saved.
- That no other route, and no write, gives away an offer, or a neighbor's award, readings or normal
  use.
- That someone with no meter can't tell that there's an auction.

Whether the time that a reply takes gives anything away is neither proved nor tested.
