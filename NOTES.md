# Notes

## Open questions about the spec
- **May part of a block be accepted?** Here it may. If a block had to be all or nothing, the
  cheapest choice could skip a cheap block for a dearer one, and no zone price would explain it.
- **Is a shortfall fined?** Here it's reported and goes unpaid, and nobody ever owes money.
- **Where does normal use come from?** Here technicians enter it for each meter, and an auction
  keeps the figure that it was posted with.
- **If a limit can't be met, do the other cuts stand?** Here they do, and all that was offered in
  the short zone is accepted. Technicians can still cancel, until the cuts start.
- **May two repairs overlap?** Here their auctions can't, since both would pay for the same
  kilowatt. Post one auction with the limits that both repairs need.

## What must always hold
1. The accepted cuts satisfy every limit, or we're told the zone and the exact kilowatts missing.
2. No cheaper choice of the offers would have done the same job.
3. Nobody's rate is below their accepted offer.
4. A kilowatt counts toward its row, room and building, but is paid for only once.
5. I'm paid for what I really cut, up to what was accepted, and the rest is my shortfall.
6. Nobody else can see or change my offer, and nobody at all can change it after closing.
7. Prices, awards and payments don't change once they're announced.
