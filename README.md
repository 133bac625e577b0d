# Cooling Shortfall Offers

When technicians shut down a chiller, a data center has to produce less heat for a few hours. This
HTTP service buys the power cuts for that from the tenants. Technicians post limits for rows, rooms
and the building, and tenants make sealed offers. At closing, the service accepts the cheapest that
meet every limit, or says how many kilowatts are missing. After the repair, it works out payments
and shortfalls from meter readings.

## Running a repair

Build the server and start it. The admin whom you name is also the first technician.

    stet build
    ADMIN_NAME=chief ADMIN_PASSWORD='a long password' tmp/main

Then run this in another shell, with bash, curl, jq and GNU date. It takes a ten-second repair from
start to finish, on a server that has no data yet.

```sh
call() { curl -s -X "$2" "127.0.0.1:8080$3" -H "Authorization: Bearer $1" ${4:+--json "$4"}; echo; }
after() { date -u -d "+$1 seconds" +%FT%TZ; }

chief=$(curl -s 127.0.0.1:8080/login --json '{"name": "chief", "password": "a long password"}' | jq -r .token)
joined=$(curl -s 127.0.0.1:8080/join --json '{"name": "ann", "password": "another password"}')
ann=$(echo "$joined" | jq -r .token)

# Ann normally draws 100 kW, and her room has to come down to 70.
call $chief PUT /meters/a1 '{"tenant": '$(echo "$joined" | jq .id)', "room": "east", "row": "1", "normal_kw": 100}'
id=$(call $chief POST /auctions '{"title": "Chiller 2", "max_price": 50,
  "closes_at": "'$(after 5)'", "starts_at": "'$(after 10)'", "ends_at": "'$(after 20)'",
  "limits": [{"zone": "building/east", "max_kw": 70}]}' | jq -r .id)
call $ann PUT /auctions/$id/offers/a1 '{"blocks": [{"kw": 20, "price": 4}, {"kw": 20, "price": 9}]}'

sleep 6
call $ann GET /auctions/$id/awards     # She has to cut 30 kW, at a rate of 9.00.

sleep 15
call $chief PUT /auctions/$id/readings/a1 '{"kw": [70, 82]}'
call $chief POST /auctions/$id/settle  # She averaged 24 kW, was 6 kW short, and is paid 0.60.
```

## How an auction works

1. **Technicians enter the meters.** A **meter** is what one tenant draws in one row, and has a
   normal use in kilowatts. Anyone may sign up, but sees nothing until they're given a meter.
2. **A technician posts an auction** for the repair, with its times, a `max_price` and limits. Each
   limit is on a **zone**, which is `building`, `building/ROOM` or `building/ROOM/ROW`. A zone has
   to cut whatever its meters' normal use is over its limit. The auction keeps the meters as they
   were at posting. Auctions can't overlap, so two repairs at once need one with the limits of both.
3. **Tenants make offers** until `closes_at`. An offer has blocks of kilowatts at rising prices, and
   a **price** is for one kilowatt cut for one hour. Nobody else can read an offer, even after
   closing. Kilowatts have up to three decimal places, and prices have two.
4. **The service closes the bidding.** Each row buys the cheapest blocks that it needs, or parts of
   them. Then each room buys what it still lacks, and then the building does. Any limit that's
   still unmet is in `unmet_limits`, with its missing kilowatts.
5. **Each winning meter gets an award,** which says what it has to cut from `starts_at` to
   `ends_at`. A zone's price is that of the dearest block that it, or a zone around it, had to buy.
   A meter earns its row's price for all that was accepted. That's its **rate**, and it can be more
   than the tenant asked.
6. **After the repair, a technician enters readings and settles.** **Readings** are a meter's
   average kilowatts in equal parts of the repair, such as its quarter hours. Each is credited with
   how far it's below normal use, up to the award. The payment is the average credit × the rate ×
   the hours. The rest of the award is the **shortfall**, which goes unpaid but isn't fined.

## When plans change

**A zone is still short.** The first bidding is **round** 1. Until the cuts start, a technician can
open another, up to five in all, and may lower limits as they do. A lowered limit stays, even if its
round buys nothing or is missed. Each round has its own `closes_at`, `max_price`, offers and prices,
and buys only what's still lacking. A meter can offer its normal use less what it has won. Its award
has a **part** for each round that it won in, each paid at its own rate, and a reading's credit
fills the earliest part first. An auction's own `closes_at`, `max_price` and zone prices are round
1's, and its other figures count every round.

**The repair overruns.** A technician can **extend** it until any meter has readings. That works
even after the old end, and is then a **late extension**. The repair is one stretch from `starts_at`
to the new `ends_at`, at the same cuts and rates. A technician can also **shorten** it again, as far
as the end that it was posted with.

**The repair is called off.** A technician can **cancel** the whole auction until the cuts start.
It then shows no results, pays nothing, and leaves its time free for another.

**The server is down at closing.** It closes the auction when it's back. If that's more than 60
seconds after `starts_at`, the auction is **missed** for good, with the same effects as canceling.
One that has closed stands, and a later round that's as late is missed by itself.

**A meter changes.** An auction relies on its meters from posting until `ends_at`, unless it's
canceled or missed. In that time, its limited zones can't be given new load, and the meters that it
counted there keep their room, row and `normal_kw`. A meter with an award also keeps its tenant. A
meter can always be deleted, but it still counts, and new figures need a new auction.

## Routes

Bodies are JSON, and errors look like `{"error": "not_open", "message": "…"}`. Send an
`idempotency-key` header to retry a write safely.

| Route | Who | What |
|-|-|-|
| `POST /join`, `POST /login` | anyone | `name`, `password`. Returns your `id` and `token` |
| `POST /password`, `POST /logout` | signed in | The first takes `old_password`, `new_password` |
| `GET /technicians`, `PUT` or `DELETE /technicians/:id` | admin | Lists, appoints or dismisses. The admin is a technician too |
| `PUT` or `DELETE /meters/:meter` | technician | `tenant` (their id), `room`, `row`, `normal_kw` |
| `GET /meters` | both\* | Today's meters |
| `POST /auctions` | technician | `title`, `closes_at`, `starts_at`, `ends_at`, `max_price`, `limits` |
| `GET /auctions?limit=&from=` | both\* | Newest first, each with its `open_round` or null. Pass a page's `next` as `from` |
| `GET /auctions/:id` | both\* | Its `status`, `open_round`, `rounds` and `zones`, and after closing their prices and `unmet_limits` |
| `GET /auctions/:id/meters` | both\* | The meters as they were when it was posted |
| `POST /auctions/:id/rounds` | technician | `closes_at`, `max_price`, and any `limits` to lower |
| `PUT` or `DELETE /auctions/:id/offers/:meter?round=` | its tenant | `blocks`, until the open round closes. The reply to `PUT` gives the `round` |
| `GET /auctions/:id/offers?round=` | tenant | Your own offers in that round, or else the latest |
| `POST /auctions/:id/extend` | technician | A later `ends_at`, in the future and within 31 days of `starts_at` |
| `POST /auctions/:id/shorten` | technician | An earlier `ends_at`, in the future and no earlier than the posted end |
| `POST /auctions/:id/cancel` | technician | Cancels every round, until the cuts start or any meter has readings |
| `GET /auctions/:id/awards` | both\* | Each meter's `cut_kw`, `max_kw`, `parts` and `rate` (null if theirs differ), and once it's settled, its `payment` |
| `PUT /auctions/:id/readings/:meter` | technician | `kw`, after the repair. The award then has a `provisional_payment` |
| `GET /auctions/:id/readings/:meter` | both\* | What was entered |
| `POST /auctions/:id/settle` | technician | Makes the payments final |
| `GET /healthz` | anyone | 200, or 503 while any round is still open over 30 seconds after its `closes_at` |

\* A technician sees them all. A tenant sees their own, and the auctions that they have a meter in.

## Refusals

A 400 for a bad value names it in `field`, and a body that can't be read gets its 400 before any
409. Each list below is in order, and a request gets the first refusal that applies. NOTES.md has
the finer rules.

Making or withdrawing an offer is for the open round, and you can send `?round=` to be sure which
that is. It gets:
1. 400 if `?round=` isn't a whole number, even if it's empty.
2. 404 if the auction or the meter isn't yours.
3. 409 `not_open` if no round is open, or `?round=` names another.

Saving a meter gets these, among others:
1. 409 `has_award` if another tenant has to cut there, for a repair that hasn't ended.
2. 409 `under_limit` if it would have more normal use in a limited zone than the auction counted for
   it there, which is 0 if it wasn't there. The message names the auction and the zone.
3. 409 `in_auction` if an auction counted it in a limited zone, and it's changed or added again with
   another room, row or `normal_kw` than the posted one. The message names the auction.

Opening a round gets:
1. 409 with the auction's status, unless that's `closed`.
2. 409 `started`, `round_open` or `too_many_rounds`, in that order.
3. 400 for a bad time or limit.
4. 409 `nothing_missing` if every limit is met.
5. 507 `memory`, which is also the last refusal for a new auction (see Memory).

Extending or shortening gets:
1. 409 with the auction's status, unless that's `open` or `closed`.
2. 409 `has_readings` if any meter has readings.
3. 400 for a bad `ends_at`.
4. For an extension, 409 `overlap` if another auction has some of the time.
5. For a late extension, 409 `has_award` if a meter with an award has gone to another tenant, and
   then 409 `under_limit` if a limited zone has uncounted load. Each names a meter to put back or
   delete first.

Canceling gets 409 `started` once the cuts have started or any meter has readings. Readings and
settling get 409 `round_open` while a later round is open.

## Operating the server

It listens on `HOST` and `PORT` (127.0.0.1:8080), and keeps its data in the folder `DATA` (data/).
Set `HOSTS` to the names that it's reached by. Watch `/healthz`, which shows when closing is held up
for any reason. Back up an earlier release's data before you start on it, since that release may not
be able to open it afterward.

The largest auction has 2,000 meters, 1,000 limits and five rounds of 10 blocks for each meter. Each
of its rounds closes within about a second.

### Memory

All the data is kept in memory, within `STET_MEMORY` (such as `512M`, or else the machine's or the
container's). Each saved auction of 2,000 meters takes about 0.25 MB for good, even if it's canceled,
or 1.2 MB with the longest names. A round's offers and awards add up to 2 MB.

So that every open round can close, a new auction or round gets 507 `memory` unless a **margin** is
free below 70% of the limit. The margin is 10 KB for each meter of the largest open round, and 1 KB
for each meter of every open round, counting the new one. That's 22 MB for one auction of 2,000
meters, so 128M holds about 240 of them. Restart with more memory to post again.

## Limits of the service

**Bidding**
- Once a meter changes hands, its new tenant can't offer it in an auction that was already posted,
  and nor can the old one unless it's handed back.
- In a zone that's short, every offer is accepted, so one watt at `max_price` lifts that round's
  rates there to `max_price`.
- Technicians can read the rates and then cancel, at no cost, until the cuts start.
- Nothing more can be bought once the cuts start, even if a winner cuts nothing.

**Extending and paying**
- Tenants aren't notified of an extension, and only see it by reading the auction. After a late
  extension, one who had stopped cutting has a shortfall for the time in between.
- A meter that's lowered or moved after the old end, and before a late extension, is still paid
  against its posted normal use.
- Readings can be corrected but not deleted, so one that's entered too soon stops an extension. A
  wrong one is final once it's settled.

**Accounts and secrecy**
- Anyone may sign up, so technicians are trusted not to give meters to their own second accounts.
- There's no password reset, and an admin can't be removed.
- A tenant may be able to work out a neighbor's normal use, though it's never shown. If a zone gets
  no offers, say, its limit plus its missing kilowatts is its normal use. Likewise, the fall in a
  zone's missing kilowatts shows what a later round bought there.
- Offers stay sealed after closing, but a zone's price is that of someone's block.

**The machine**
- Other writes can use up the memory margin, as long lists of readings, sign-ups or idempotency keys
  do. An open round can then be missed.
- A stalled disk can show an award over a minute after the start, though it was decided in time.
- A wrong clock can close or miss an auction, or allow canceling before there are readings.
- The log needs a cap on its size, since anyone who signs up can add to it with refused writes.

## What's proved, and what isn't

These gaps apply throughout:
- The proofs trust the library's sign-in, roles and store, the machine's clock, and the figures that
  technicians enter.
- An auction goes by its meters as they were at posting. If one is then deleted, or is lowered or
  moved between the repair's end and a late extension, its posted normal use still counts toward
  cuts, missing kilowatts and payments.
- The proofs don't show that a request or a closing finishes. One that panics saves nothing.
- The rules cover new changes. They don't undo a meter change or an award that an earlier release
  saved.
- Secrecy is only about the service's replies. Anyone who can read its data folder can read the
  offers, and its log says who offered at which meter.

**Proved of each round's result,** given what earlier rounds bought (src/awards.stet):
- With the awarded cuts, each zone is within its limit, or is over by exactly what's reported as
  missing. It would be over by as much if every offer were accepted.
- At the prices asked, no cheaper choice of blocks would do as well for every limit.
- Nothing extra is bought. With a watt less in any award, a zone would be over its limit, or further
  over it.
- A zone's price is that of the dearest block that it, or a zone around it, had to buy, or else 0.
- A meter's rate is its row's price, and is never below the price of a block that it has to cut.
- A block that's cheaper than its row's price is accepted in full, and a dearer one isn't accepted.
- Each accepted kilowatt is in just one award, and a zone's cut is the total of the awards in it.

**Proved of the other calculations** (src/payments.stet, terms.stet, extending.stet and health.stet):
- Each part of an award pays its average credit × its rate × the hours. The credit is rounded down
  to a watt, and the money up to a cent.
- What's delivered and what's short add up to the award, and what's delivered is no more than the
  readings show.
- A meter whose readings all show the full cut isn't short, and one whose readings show no cut isn't
  paid.
- An offer's blocks are valid exactly when their prices rise, none is over `max_price`, and they add
  up to no more than the meter has left to cut.
- An extension's `ends_at` is valid exactly when it's in the future, later than the present end,
  within 31 days of the start and not past the year 9999.
- A shortening's `ends_at` is valid exactly when it's in the future, earlier than the present end and
  no earlier than the posted one.
- Closing counts as late exactly when some round is open over 30 seconds after its `closes_at`.

**Proved of what's saved,** by any route or job (the rules in src/state/):
- Only technicians change meters, post or cancel auctions, open rounds, move a repair's end, enter
  readings and settle. No technician is given a meter.
- An auction keeps a copy of every meter as it was at posting, and its zones' normal use adds up
  from those.
- An auction's title, times and `max_price` never change, except that its end can be moved. No two
  auctions pay for the same time.
- A repair's end only moves to a time in the future that's no earlier than its posted end, and only
  while the auction is open or closed and has no readings. That changes nothing else about the
  auction, and no cut or rate that's been won.
- A later round only opens in a closed auction, before its cuts start, with no other round open and
  no readings. There are at most five rounds.
- A limit only changes as a round opens, and only to a lower one.
- Every new auction and round has a `max_price`, and no rate is above its own round's.
- No new auction, round or extension has a time past the year 9999 in UTC.
- Only a meter's tenant makes, changes or withdraws its offer, and only before the round closes. A
  saved offer's blocks are valid.
- Closing a round saves the result described above, for the latest limits and that round's offers.
  Each block counts once, unless its tenant no longer holds the meter.
- A closed round's prices, cuts and rates never change, though canceling the auction voids them.
- An award's parts add up to no more than its meter's normal use.
- A payment is worked out from its award, its readings and normal use, over the repair's whole
  length to its latest end. A settled auction has one for every award, and they never change.
- No round closes early. Readings and settling wait until the repair has ended and no round is open.
  An auction isn't canceled once the clock says that its cuts have started, or once it has readings.
- No round closes more than 60 seconds after the cuts were to start. Only an auction or a round
  that's still open by then can be missed. It stays missed, and awards and pays nothing.
- Until a repair ends, is canceled or is missed, no change gives a meter more normal use in one of
  its limited zones than the meter had there at posting.
- For that same time, no change gives a meter that was in one of those zones at posting a new room,
  row or normal use, or adds it again, unless all three are then as posted.
- A meter with an award isn't given to another tenant until its repair ends or is canceled.
- A repair that has ended isn't extended if a meter with an award now has another tenant, or a
  limited zone has uncounted load. A change that was made after the old end, and undone before
  extending, isn't noticed.

**Proved of what's shown,** up to the point where a reply is turned into JSON (src/auctions.stet,
settling.stet and privacy.stet):
- An auction shows each round's saved prices. A zone's missing kilowatts are exactly how far it's
  over its latest limit after all the rounds' cuts, and every unmet limit is named.
- The list of awards has each of the caller's awards once, with its saved parts, their total cut,
  their rate if they share one, and the final payment. An award's `max_kw` is normal use less its
  cut, and `total_amount` adds up the listed payments.
- A canceled or missed auction shows no prices, cuts, missing kilowatts, awards or payments.
- The service only opens a stored offer for its tenant, or to close its round.
- A tenant's lists of meters have only their own, and they aren't shown a zone's normal use, need
  or cut.
- When you read an auction, or its meters, offers, awards or readings, the reply doesn't depend on
  anyone else's stored offer. A tenant's reply doesn't depend on a neighbor's stored award, readings
  or payment either. But the prices, missing kilowatts and awards that closing announces do say
  something about offers and normal use (see the limits above).

**Checked on every change,** and a change that fails the check isn't saved:
- No account that holds a meter, or had one in an auction, becomes a technician. One person can have
  several accounts, though.
- There are at most 2,000 meters.

**Only tested** (src/scenes/, src/main.tests and test/):
- That valid requests are accepted, that what's saved is what was sent, and that closing runs on
  time.
- That the memory margin is enough, at four limits from 40M to 128M, and that `/healthz` gives 503
  when closing is late.
- That an offer or a withdrawal only changes the round that it names.
- That each route acts for the person who really called it.
- The rest of each reply. That includes the `starts_at` and `ends_at` that tenants are shown, each
  `status`, a zone's `cut_kw` and an award's `provisional_payment`.
- Which refusal a request gets, and that a limited zone's meters add up to no more than was counted.
- That a round only opens if a zone is short.
- Who wins a tie, surviving crashes and races, and starting on what an earlier release saved.
- That no other route, and no write, gives away an offer, or a neighbor's award, readings or normal
  use.
- That someone with no meter can't tell that there's an auction.

Whether the time that a reply takes gives anything away is neither proved nor tested.

To check all of this, run `stet prove --thorough` and `stet test --thorough --scripts`. AGENTS.md
says where a programmer should start.
