# Notes

## Open questions for the owner
- **Should a header that runs on be warned of?** The ticket asks for a warning only below the header, but also that no line joins another row without one, and ditto marks on lines 1 and 2 make the first row part of a heading. So a header that spans lines is warned of just if one of its headings holds as many separators as a whole row has. A heading that's only wrapped isn't.

## Rules that must always hold
1. Only whole cartons move, and no unit of any batch is created or lost.
2. No clinic gives away stock that it needs before its next delivery. That goes for the hospital too, and for a listed delivery that's later than `--keep`.
3. Cartons go only where they can be used before they expire.
4. Chilled goods travel only in cold space.
5. No vehicle is given more cartons than it has spare space for, on any leg, counting transfers and bought cartons together.
6. Cartons travel only on trips already planned, and change vehicles only at the hospital.
7. Every shortage that the transfers leave is on the list of purchases.
8. The same sheets and options give the same notes, whatever day they're printed on.
9. A warning never changes the report or the exit code.
10. The order never costs more than the budget.
11. Every carton in the order lessens a shortage.
12. A budget never changes a transfer.
13. With or without `--keep`, what a facility gives never leaves it shorter on any day of the period, even after its next delivery.
14. `--keep` only frees stock: a carton that may be given without it may be given with it.
15. `--driver` prints all of that driver's notes, however the name is spaced.
16. No line becomes part of another row without a warning.

## Other rules that a user would notice
- A carton is transferred only where all of it will be used, even if it otherwise expires at the giver. One is bought even if just one of its units is needed in the period.
- A good plan is enough. A carton isn't reconsidered, so it may take the only trip or giver that could have served another clinic, whose shortage is then a purchase.
- Stock that expires after the period isn't rescued, or listed as waste. It's moved only to relieve a shortage.
- Every carton takes one place on a vehicle, whatever its item.
- Fridges are taken to have room, at the hospital and wherever a chilled item is used.
- The hospital gives and receives under the same rules as a clinic. It doesn't use cartons that it's holding for another facility.
- Stock can be used on its expiry date. A delivery can be used on its date, and a transferred carton from the day after the vehicle calls.
- Cartons that will leave are set aside on the day of the count, and their giver doesn't use them meanwhile.
- A batch's units are taken to be in full cartons as far as they go. The rest stay where they are.
- Ordinary goods don't take cold space, even if it's empty.
- A trip lasts one day, and a change of vehicles takes until a later day. Rows with the same trip name and another date are another trip.
- Each carton answers to the delivery that follows its own trip. A facility may give fresh stock before its last delivery, and still give what would expire after it. With no later delivery, it gives only what it would never use, or with `--keep N`, what it can do without for the first N days.
- A shortage that `--keep` leaves a giver with comes after the period, so it isn't listed or ordered for.
- A facility doesn't give on the strength of cartons that it's due to receive.
- A delivery with no expiry is taken not to expire, so blank and `never` are the same when deliveries are compared for repeats.
- Part of a unit of need is rounded up, so a facility that uses 1 unit in 30 days needs one on the day of the count, and the next 30 days later. A need that's missed isn't made up later.
- For transfers, no item is more urgent than another, whatever prices.csv says. Shortages on the same day are served in the order of usage.csv.
- A carton goes through the hospital only if that relieves a shortage sooner, or saves more waste, than a direct ride would.
- Waste is what expires unused by the end of the period, including stock that has already expired.
- A purchase is rounded up to whole cartons for each facility.
- Items of equal priority take turns by their days of shortage, whatever they cost.
- A trip that takes bought cartons of an item to one clinic twice has a row at each stop of its note, and one row under "Where the order goes".
- The "fewest legs" of a tie are those that the bought carton rides, and not those of the whole trip.
- A carton that's passed over for its price holds no place, so several shortages may say `budget` where there was room for just one.
- A sheet's cells are separated by commas, semicolons, tabs or bars. A column that's read has to be there just once.
- Headings, kinds and storage are compared as names are. A row whose cells would all be blank names is skipped.
- In `--driver` or a heading, a tab or a line break counts as a space.
- A row that spans lines is warned of even if it's blank, and so is skipped.
- The "row just above" a leg is the nearest that isn't blank, even if it's dated before the period.
- Legs that don't join up are reported only once the rows above them in trips.csv can be read.
- Every number in a sheet is whole and at most 1,000,000,000, which keeps the arithmetic exact.
