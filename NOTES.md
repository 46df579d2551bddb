# Notes

## Rules that must always hold
1. Only whole cartons move, and no unit of any batch is created or lost.
2. No facility, not even the hospital, gives away stock that it needs on any day of the period, or before its next listed delivery. That's so with or without `--keep`, and even if no carton that it's due to receive comes.
3. `--keep` only frees stock: a carton that may be given without it may be given with it.
4. Cartons go only where they can be used before they expire.
5. Chilled goods travel only in cold space, and no leg is given more cartons than it has spare space for, counting transfers and bought cartons together.
6. Cartons travel only on trips already planned, and change vehicles only at the hospital.
7. Every shortage that the transfers leave is on the list of purchases.
8. The order never costs more than the budget.
9. Every carton in the order lessens a shortage.
10. Neither a budget nor prices.csv ever changes a transfer.
11. The same sheets and options give the same notes, whatever day they're printed on.
12. `--driver` prints all of that driver's notes, however the name is spaced.
13. A warning never changes the report or the exit code.
14. No line becomes part of another row without a warning. A header that runs on is warned of just if a heading holds a whole row's separators, since it may only be wrapped.

## Other rules that a user would notice

### Stock and need
- Stock can be used on its expiry date. A delivery can be used on its date, and a transferred carton from the day after the vehicle calls.
- Part of a unit of need is rounded up, so a facility that uses 1 unit in 30 days needs one on the day of the count, and the next 30 days later. A need that's missed isn't made up later.
- A batch's units are taken to be in full cartons as far as they go. The rest stay where they are.
- A delivery with no expiry is taken not to expire, so blank and `never` are the same when deliveries are compared for repeats.
- Waste is what expires unused by the end of the period, including stock that has already expired. Stock that expires later is moved only to relieve a shortage.
- A shortage after the period, such as one that `--keep` leaves a giver with, isn't listed or ordered for.
- Fridges are taken to have room, at the hospital and wherever a chilled item is used.

### Transfers
- Cartons that will leave are set aside on the day of the count, and their giver doesn't use them meanwhile.
- Each carton answers to the delivery that follows its own trip. A facility may give fresh stock before its last delivery, and still give what would expire after it.
- The hospital gives and receives under the same rules as a clinic. It doesn't use cartons that it's holding for another facility.
- No item is more urgent than another. Shortages on the same day are served in the order of usage.csv.
- Every carton takes one place on a vehicle, whatever its item. Ordinary goods don't take cold space, even if it's empty.
- A trip lasts one day, and a change of vehicles takes until a later day. Rows with the same trip name and another date are another trip.
- A carton goes through the hospital only if that relieves a shortage sooner, or saves more waste, than a direct ride would. It's compared only with direct rides that the giver's rule allows, so it may go round by the hospital just to leave before a delivery.

### Purchases and the order
- A purchase is rounded up to whole cartons for each facility, and a carton is bought even if just one of its units is needed in the period.
- The "fewest legs" of a tie are those that the bought carton rides, and not those of the whole trip.
- A trip that takes bought cartons of an item to one clinic twice has a row at each stop of its note, and one row under "Where the order goes".
- A carton that's passed over for its price holds no place, so several shortages may say `budget` where there was room for just one.

### Reading the sheets
- A sheet's cells are separated by commas, semicolons, tabs or bars. A column that's read has to be there just once.
- Every number in a sheet is whole and at most 1,000,000,000, which keeps the arithmetic exact.
- Headings, kinds and storage are compared as names are. In `--driver` or a heading, a tab or a line break counts as a space.
- A row whose cells would all be blank names is skipped, but it's still warned of if it spans lines.
- The "row just above" a leg is the nearest that isn't blank, even if it's dated before the period.
- Legs that don't join up are reported only once the rows above them in trips.csv can be read.
