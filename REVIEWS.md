# Reviews

## 2027-01-08, at 1f204b2

**No bug found.** Tried on the built server:
- 120 random auctions against a separate model, with up to five rounds, ties, changed offers,
  lowered limits, extensions, kills around closing, and four callers settling at once. Every cut,
  price, missing kilowatt and payment agreed.
- The largest auction in three layouts. A round closed in under 0.9 s, or 3.5 s on one busy core.
  Also 730 planned auctions of 2,000 meters, and paging through 11,000 small ones.
- Odd numbers, names, titles, times and cursors. A stranger, a neighbor, a dismissed technician and
  repeated writes. An outage past the 60 seconds. The README's example.
- Data from the release before rounds, data reached through a link, a second server on the same data,
  and a damaged journal. Damage stops it from starting, except that a torn last change is dropped
  and logged.

### For the owner to decide
These follow from README.md or NOTES.md, so they aren't bugs, but each could hurt someone. I saw
each one. Unless it says otherwise, Ann holds a1 and Bob b1, both in room east at 100 kW. East is
limited to 170, and Ann offers 40 kW at 4.

1. **A mistyped end can't be undone once the cuts start.** After an extension to 30 days, an earlier
   end got 400, canceling got `started`, readings got `not_ended`, and the next day's auction got
   `overlap`. Ann is told to cut for the month, which would earn her 86,400.00. Should a technician be
   able to end a repair early?
2. **Some overruns can't be covered at all.** With a repair in room west started right after east's,
   extending got `overlap`, canceling west's got `started`, and a new auction for east got `overlap`.
   A reading that's entered too soon also stops an extension, and can't be deleted. Either way, east's
   tenants are told that they can stop while its chiller is down.
3. **An auction counts load that has gone since posting.** With b1 deleted before closing, east drew
   100 kW, yet 30 were bought from Ann, or reported as missing if she made no offer. With a1 lowered
   to 10 kW, she still won 30, and a reading of 10 was paid in full. With a1 moved to west and raised
   to 500, she won 30 in east, and a reading of 470 earned nothing. Should such changes be refused?
4. **A meter that changes hands before closing can't be offered.** With a1 given to Cy, he got 404 for
   the auction, and both he and Ann got 404 for an offer in round 2. East stayed 30 kW short.
5. **A tenant can be short on a cut that they weren't told of.** An extension after the old end counts
   the time in between. And a repair of under a minute was awarded after it had ended, following a
   short outage, which left Ann 30 kW short.
6. **A late extension can cover another tenant's use.** After the old end, a1 went to Bob and was then
   put back, or deleted. Extending worked with no warning, and Ann was shown the readings for the whole
   repair, and paid by them.
7. **One watt still lifts a short zone to `max_price`.** With east limited to 150, Ann added 0.001 kW
   at 50 to her offer, and all of her 40 kW earned 50.00.
8. **A wrong reading is final once it's settled.** 700 in place of 70 paid Ann 0.00 for good.
9. **Secrecy has two limits.** With no offers, Ann sees a limit of 170 and 30 missing, so she knows
   that Bob draws 100. And whoever runs the server can read offers before closing, since the data
   folder isn't encrypted, and the log says who offered at which meter. That matters if it's a
   technician, and README.md didn't say so.
