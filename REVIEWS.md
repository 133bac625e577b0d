# Reviews

## 2027-01-08, at 1f204b2

**No bug found.** Tried on the built server:
- 120 random auctions against a separate model, with up to five rounds, ties, changed offers,
  lowered limits, extensions, kills around closing, and four callers settling at once. Every cut,
  price, missing kilowatt and payment agreed.
- The largest auction in three layouts. A round closed in under 0.9 s, or 3.5 s on one busy core.
  Also 730 planned auctions of 2,000 meters, and paging through 11,000 small ones.
- Odd numbers, names, titles, times and cursors. A stranger, a neighbor, a dismissed technician and
  repeated writes. An outage past the 60 seconds. The README's example.
- Data from the release before rounds, data reached through a link, a second server on the same data,
  and a damaged journal. Damage stops it from starting, except that a torn last change is dropped
  and logged.

### For the owner to decide
These follow from README.md or NOTES.md, so they aren't bugs, but each could hurt someone. I saw
each one. Unless it says otherwise, Ann holds a1 and Bob b1, both in room east at 100 kW. East is
limited to 170, and Ann offers 40 kW at 4.

1. **A mistyped end can't be undone once the cuts start.** After an extension to 30 days, an earlier
   end got 400, canceling got `started`, readings got `not_ended`, and the next day's auction got
   `overlap`. Ann is told to cut for the month, which would earn her 86,400.00. Should a technician be
   able to end a repair early?
2. **Some overruns can't be covered at all.** With a repair in room west started right after east's,
   extending got `overlap`, canceling west's got `started`, and a new auction for east got `overlap`.
   A reading that's entered too soon also stops an extension, and can't be deleted. Either way, east's
   tenants are told that they can stop while its chiller is down.
3. **An auction counts load that has gone since posting.** With b1 deleted before closing, east drew
   100 kW, yet 30 were bought from Ann, or reported as missing if she made no offer. With a1 lowered
   to 10 kW, she still won 30, and a reading of 10 was paid in full. With a1 moved to west and raised
   to 500, she won 30 in east, and a reading of 470 earned nothing. Should such changes be refused?
4. **A meter that changes hands before closing can't be offered.** With a1 given to Cy, he got 404 for
   the auction, and both he and Ann got 404 for an offer in round 2. East stayed 30 kW short.
5. **A tenant can be short on a cut that they weren't told of.** An extension after the old end counts
   the time in between. And a repair of under a minute was awarded after it had ended, following a
   short outage, which left Ann 30 kW short.
6. **A late extension can cover another tenant's use.** After the old end, a1 went to Bob and was then
   put back, or deleted. Extending worked with no warning, and Ann was shown the readings for the whole
   repair, and paid by them.
7. **One watt still lifts a short zone to `max_price`.** With east limited to 150, Ann added 0.001 kW
   at 50 to her offer, and all of her 40 kW earned 50.00.
8. **A wrong reading is final once it's settled.** 700 in place of 70 paid Ann 0.00 for good.
9. **Secrecy has two limits.** With no offers, Ann sees a limit of 170 and 30 missing, so she knows
   that Bob draws 100. And whoever runs the server can read offers before closing, since the data
   folder isn't encrypted, and the log says who offered at which meter. That matters if it's a
   technician, and README.md didn't say so.

## 2027-01-08, second review, at 3bb867f

**Two bugs found.** One needs a server that's short of memory, and the other a clock that's set back.

### Bugs
1. **With memory nearly full, an auction takes every offer, can't close, and is missed.**
   - **Input:** Start the built server with `STET_MEMORY=128M`. Add 2,000 meters of 100 kW, in 20
     rooms of 10 rows. To stand for past repairs, post and cancel 360 auctions that limit `building`
     to 180,000. Post one more, with a `max_price` of 50, that starts two minutes after it closes. At
     each meter, offer ten blocks of 10 kW, at prices 1 to 10. Every offer gets 200.
   - **Right answer:** 2,000 awards of 10 kW at 1.00. The auction is within README.md's largest, which
     closes in about a second, and the server never said that it was too full to take it.
   - **What it did:** It stayed `open`, with `/healthz` at 200, and then became `missed` with no awards,
     though there was no outage. The log repeated `closes is stuck … it ran out of memory`, and had
     warned when half of memory was used. In a second run, a restart didn't help, and one with 1G
     closed it correctly. With 300 past auctions, or three blocks a meter, it closed. With 256M and
     790 past auctions, it closed 18 s late.
2. **A repair that has been done and measured can be canceled if the clock is set back.**
   - **Input:** In a scene, Ann wins 30 kW at 4.00 for 12:00 to 16:00. At 16:05 her `[70]` is entered,
     for a `provisional_payment` of 480.00. After `move_clock(-5h)`, a technician cancels.
   - **Right answer:** 409 `started`, and Ann is paid 480.00. README.md allows canceling only until the
     cuts start, and rule 5 pays for what was really cut. The proofs trust the clock, but NOTES.md
     already takes readings to show that the cuts started, and a new round did get `started` then.
   - **What it did:** 200, with `canceled`. With the clock put right, Ann still had her readings, but
     no award or payment, and settling got 409 `canceled`.

### Also tried, with no bug
- In scenes: a full disk during offers, closing, extending, readings and settling, which lost nothing.
  Offers after closing with the clock set back, and a tie across a power loss and such a step.
- The largest auction under 400 readers, where closing took 5 to 6 s. A tenant's 100,000 idempotency
  keys, which took about 60 MB, and a stranger's 43,000 logins and logouts.
- 150 races between appointing someone and giving them a meter, and 32 posts with one key.
- Other spellings of ids and paths, repeated and unknown fields, and times in microseconds.
- Data from the very first release, taken through a new round, an extension and settling.
- Timing a stranger's 404s, whose median was the same for a real auction and a made-up one.

### More for the owner to decide
I saw each of these, 10 and 11 in scenes. Ann and Bob are as in the first review.

10. **A clock that's fast for a few seconds ends auctions for good.** At 09:00 it ran five hours ahead
    for 3 s. The noon repair became `missed`. The next day's closed four hours early with Ann's offer
    at 9, and Bob's at 1 got `not_open`.
11. **Only the log can show that closing is held up.** On a full disk, an auction was still `open` two
    minutes after `closes_at`, with `/healthz` at 200. It closed once there was room. On a disk that
    stalled for 100 s, Ann had no award 80 s into the repair and then got one, despite rule 13.
12. **A tenant can spoil an auction for free.** Bob offered 30 kW at 0, which shut Ann out, and then cut
    nothing and owed nothing. Once the cuts had started, a new round got `started` and a new auction
    `overlap`, so her cut couldn't be bought. Should a shortfall cost something?
13. **Moving load within a limited zone is paid as a cut.** Ann also held a2, in the same row, and east
    was limited to 270. A reading of 70 at a1 was paid in full, and a2's 130 got `no_award`, so nothing
    records that the room was no cooler.
14. **A far-off repair keeps new tenants out.** With `building` limited to 1,000 for an hour in 180
    days, and only 200 in use, a new meter of 1 kW got `under_limit`.
15. **An offer doesn't say which round it's for.** With east limited to 120, Ann won her 40 kW. The
    same request, sent again with no idempotency key after round 2 had opened, was a new offer, and
    she had to cut 70. Bob sent his again under its old key, and got 200 but won nothing in round 2,
    though he was cheaper.
16. **Canceling is free until the last second.** A technician read Ann's cut and rate, and canceled a
    second before the start. She gets nothing for preparing, and they now know her price.
