# Notes

## Open questions for the owner
- **Should "There's nothing to carry." name its plan?** It doesn't, since it has no `Date:` line for a `Plan:` line to follow. But a wrong `--counted` can give that answer to a driver who has cartons waiting, and nothing in it shows the slip.

## Rules that must always hold
1. Only whole cartons move, and no unit of any batch is created or lost.
2. No clinic gives away stock that it needs before its next delivery.
3. Cartons go only where they can be used before they expire.
4. Chilled goods travel only in cold space.
5. No vehicle is given more cartons than it has spare space for.
6. Cartons travel only on trips already planned, and change vehicles only at the hospital.
7. Every shortage that the transfers leave is on the list of purchases.
8. The same sheets and options give the same notes, whatever day they're printed on.
9. A warning never changes the report or the exit code.

## Other rules that a user would notice
- A carton goes only where all of it will be used, even if it otherwise expires at the giver.
- A good plan is enough. A carton isn't reconsidered, so it may take the only trip or giver that could have served another clinic, whose shortage is then a purchase.
- Stock that expires after the period isn't rescued, or listed as waste. It's moved only to relieve a shortage.
- A giver is never left shorter within the period, even after its next delivery.
- Every carton takes one place on a vehicle, whatever its item.
- Fridges are taken to have room, at the hospital and wherever a chilled item is used.
- The hospital gives and receives under the same rules as a clinic. It doesn't use cartons that it's holding for another facility.
- Stock can be used on its expiry date. A delivery can be used on its date, and a transferred carton from the day after the vehicle calls.
- Cartons that will leave are set aside on the day of the count, and their giver doesn't use them meanwhile.
- Only stock in the count is moved. A delivery can be shared once it has come and has been entered by batch.
- A batch's units are taken to be in full cartons as far as they go. The rest stay where they are.
- Ordinary goods don't take cold space, even if it's empty.
- A trip lasts one day, and a change of vehicles takes until a later day. Rows with the same trip name and another date are another trip.
- Each carton answers to the delivery that follows its own trip. A facility may give fresh stock before its last delivery, and still give what would expire after it. With no later delivery, it gives only what it would never use.
- A facility doesn't give on the strength of cartons that it's due to receive.
- A delivery with no expiry is taken not to expire, so blank and `never` are the same when deliveries are compared for repeats.
- Part of a unit of need is rounded up, so a facility that uses 1 unit in 30 days needs one on the day of the count, and the next 30 days later. A need that's missed isn't made up later.
- No item is more urgent than another. Shortages on the same day are served in the order of usage.csv.
- A carton goes through the hospital only if that relieves a shortage sooner, or saves more waste, than a direct ride would.
- Waste is what expires unused by the end of the period, including stock that has already expired.
- A purchase is rounded up to whole cartons for each facility.
- A sheet's cells are separated by commas, semicolons, tabs or bars. A column that's read has to be there just once.
- Legs that don't join up are reported only once the rows above them in trips.csv can be read.
- Every number in a sheet is whole and at most 1,000,000,000, which keeps the arithmetic exact.
