# Notes

## Open questions for the owner
- **May a carton go where most of it will be used?** No, only where all of it will. A clinic with none that could use 9 units of 10 gets nothing, even if all 10 then expire at the giver. The alternative is to send it whenever the county wastes less.
- **Is a good plan enough, or must it be the best?** A carton isn't reconsidered. It takes the earliest trip even if a later one would do, and may take the only trip or the only giver that could have served another clinic. That clinic's shortage is then listed as a purchase.
- **Should stock that expires just after the period be rescued?** It's moved only to relieve a shortage, and isn't listed as waste. A longer `--days` brings it in.
- **Should likely typing mistakes get a warning?** There's none for a trip that's dated outside the period, one batch number with two expiry dates at different facilities, or a delivery that's entered twice. The trip is ignored, and the others are believed.
- **What may a facility give if it has no delivery listed after the trip?** Only stock that it would never use, such as what would expire on its own shelf. That's the safe reading, but it holds back long-dated stock until a later delivery is entered.
- **May a facility give stock that it needs only after its next delivery?** Not if it needs it within the planning period, since that would just move the shortage.
- **Is space counted in cartons enough?** Every carton takes one place on a vehicle, whatever its item. Volume and weight aren't entered.
- **Can cartons change vehicles at the hospital on the same day?** No. Trips have dates and no times, so the onward trip leaves on a later day.
- **Do the fridges have room?** The hospital's is assumed to, and so is that of any facility that uses a chilled item.

## Rules that must always hold
1. Only whole cartons move, and no unit of any batch is created or lost.
2. No clinic gives away stock that it needs before its next delivery.
3. Cartons go only where they can be used before they expire.
4. Chilled goods travel only in cold space.
5. No vehicle is given more cartons than it has spare space for.
6. Cartons travel only on trips already planned, and change vehicles only at the hospital.
7. Every shortage that the transfers leave is on the list of purchases.
8. The same sheets and options give the same notes, whatever day they're printed on.

## Other rules that a user would notice
- The hospital gives and receives under the same rules as a clinic. It doesn't use cartons that it's holding for another facility.
- Stock can be used on its expiry date. A delivery can be used on its date, and a transferred carton from the day after the vehicle calls.
- Cartons that will leave are set aside on the day of the count, and their giver doesn't use them meanwhile.
- Only stock in the count is moved. A delivery can be shared once it has come and has been entered by batch.
- A batch's units are taken to be in full cartons as far as they go. The rest stay where they are.
- Ordinary goods don't take cold space, even if it's empty.
- A trip lasts one day. Rows with the same trip name and another date are another trip, and trips outside the period are ignored.
- Each carton answers to the delivery that follows its own trip. A facility may give fresh stock before its last delivery, and still give what would expire after it.
- A facility doesn't give on the strength of cartons that it's due to receive.
- A delivery dated before the stock count is left out, and gets a warning. One with no expiry is taken not to expire.
- Part of a unit of need is rounded up, so a facility that uses 1 unit in 30 days needs one today, and the next in 30 days. A need that's missed isn't made up later.
- No item is more urgent than another. Shortages on the same day are served in the order of usage.csv.
- A carton goes through the hospital only if that relieves a shortage sooner, or saves more waste, than a direct ride would.
- Waste is what expires unused by the end of the period, including stock that has already expired.
- A purchase is rounded up to whole cartons for each facility.
- A sheet's cells are separated by commas, semicolons, tabs or bars. A column that's read has to be there just once.
- Legs that don't join up are reported only once the rows above them in trips.csv can be read.
- Every number in a sheet is whole and at most 1,000,000,000, which keeps the arithmetic exact.
