# Cooling Shortfall Offers

An HTTP service that buys power cuts from a data center's tenants, so that cooling equipment can be
taken down for repair. Technicians post limits for rows, rooms and the building, and tenants make
sealed offers. At closing, the service accepts the cheapest that meet every limit. Afterward it
works out payments and shortfalls from meter readings.

## Running it

    stet build
    ADMIN_NAME=chief ADMIN_PASSWORD='a long password' tmp/main

It listens on `HOST` and `PORT` (127.0.0.1:8080), and keeps its data in the folder `DATA` (data/).
Set `HOSTS` to the names that it's reached by. This takes a ten-second repair from start to finish:

```sh
call() { curl -s -X "$2" "127.0.0.1:8080$3" -H "Authorization: Bearer $1" ${4:+--json "$4"}; echo; }
after() { date -u -d "+$1 seconds" +%FT%TZ; }

chief=$(curl -s 127.0.0.1:8080/login --json '{"name": "chief", "password": "a long password"}' | jq -r .token)
joined=$(curl -s 127.0.0.1:8080/join --json '{"name": "ann", "password": "another password"}')
ann=$(echo "$joined" | jq -r .token)

# Ann normally draws 100 kW, and her room has to come down to 70.
call $chief PUT /meters/a1 '{"tenant": '$(echo "$joined" | jq .id)', "room": "east", "row": "1", "normal_kw": 100}'
id=$(call $chief POST /auctions '{"title": "Chiller 2", "max_price": 50,
  "closes_at": "'$(after 5)'", "starts_at": "'$(after 10)'", "ends_at": "'$(after 20)'",
  "limits": [{"zone": "building/east", "max_kw": 70}]}' | jq -r .id)
call $ann PUT /auctions/$id/offers/a1 '{"blocks": [{"kw": 20, "price": 4}, {"kw": 20, "price": 9}]}'

sleep 6
call $ann GET /auctions/$id/awards     # She has to cut 30 kW, at a rate of 9.00.

sleep 15
call $chief PUT /auctions/$id/readings/a1 '{"kw": [70, 82]}'
call $chief POST /auctions/$id/settle  # She averaged 24 kW, was 6 kW short, and is paid 0.60.
```

## How it decides

- A **meter** is what one tenant draws in one row. A **zone** is `building`, `building/ROOM` or
  `building/ROOM/ROW`, and has to cut whatever its meters' normal use is over its limit.
- Kilowatts have up to three decimal places. A **price** has two, and is for one kilowatt cut for
  one hour.
- Each row buys the cheapest blocks that it needs, or parts of them. Then each room buys what it
  still lacks, and then the building does. Any limit that's still missed is in `unmet_limits`.
- A zone's price is that of the dearest block that it, or a zone around it, had to buy. All of a
  meter's accepted kilowatts earn one **rate**, which is its row's price.
- **Readings** are a meter's average kilowatts in equal parts of the repair, such as its quarter
  hours. Each is credited with how far it's below normal use, up to the award. The payment is the
  average credit × the rate × the hours, and the rest of the award is the **shortfall**.

## Routes

Bodies are JSON, and errors look like `{"error": "not_open", "message": "…"}`. Send an
`idempotency-key` header to retry a write safely.

| Route | Who | What |
|-|-|-|
| `POST /join`, `POST /login` | anyone | `name`, `password`. Returns your `id` and `token` |
| `POST /password`, `POST /logout` | signed in | The first takes `old_password`, `new_password` |
| `GET /technicians`, `PUT` or `DELETE /technicians/:id` | admin | Lists, appoints or dismisses. The admin is a technician too |
| `PUT` or `DELETE /meters/:meter` | technician | `tenant` (their id), `room`, `row`, `normal_kw` |
| `GET /meters` | both\* | Today's meters |
| `POST /auctions` | technician | `title`, `closes_at`, `starts_at`, `ends_at`, `limits`, and optionally `max_price` |
| `GET /auctions?limit=&from=` | both\* | Newest first. Pass a page's `next` as `from` |
| `GET /auctions/:id` | both\* | Its `status` and `zones`, and after closing their prices and `unmet_limits` |
| `GET /auctions/:id/meters` | both\* | The meters as they were when it was posted |
| `PUT` or `DELETE /auctions/:id/offers/:meter` | its tenant | `blocks`, until closing |
| `GET /auctions/:id/offers` | tenant | Your own offers |
| `POST /auctions/:id/cancel` | technician | Until the cuts start |
| `GET /auctions/:id/awards` | both\* | Each meter's `cut_kw`, `max_kw` and `rate`, and once it's settled, its `payment` |
| `PUT /auctions/:id/readings/:meter` | technician | `kw`, after the repair. The award then has a `provisional_payment` |
| `GET /auctions/:id/readings/:meter` | both\* | What was entered |
| `POST /auctions/:id/settle` | technician | Makes the payments final |
| `GET /healthz` | anyone | Whether it's up |

\* A technician sees them all. A tenant sees their own, and the auctions that they have a meter in.

The largest auction has 2,000 meters, 10 blocks for each and 1,000 limits, and closes in about a
second. NOTES.md has the finer rules, and the open questions.

## What's proved, and what isn't

**Proved** of the calculations, for every input:
- With the awarded cuts, each zone is within its limit, or is over by exactly what's reported as
  missing. It would be over by as much if every offer were accepted.
- No other choice of blocks that does as well for each zone's need costs less, at the prices asked.
- No meter has to cut more than it offered at or below its rate, which is its row's announced
  price. Every block that's cheaper than its row's price is accepted in full.
- In each zone, the awards add up to just the kilowatts that were accepted, so none is there twice.
- A payment follows the formula above, and what's delivered and what's short add up to the award.
  A tenant who kept their promise isn't short, and one who cut nothing isn't paid.

It's also proved that a stored offer can only be opened for its tenant, or by the job that closes
auctions. That trusts the library's sign-in and store.

**Checked on every change,** which isn't saved otherwise: only a meter's tenant changes its offer,
and only before closing. Terms, limits, prices, awards and settled payments never change. No two
auctions pay for the same time.

**Only tested:** that each of those calculations is given the right data, and that its answer is
passed on, saved and shown; that a zone's need and announced price are just as described; ties;
which offers are refused; who sees meters, awards and readings; that no reply hints at an offer
before closing; and surviving crashes and races.
