# Notes

## Open questions for the owner
- **What may a facility give if it has no delivery listed after the trip?** Only stock that would expire on its own shelf. That's the safe reading, but it holds back long-dated stock until a later delivery is entered.
- **May a facility give stock that it needs only after its next delivery?** Not if it needs it within the planning period, since that would just move the shortage.
- **Is space counted in cartons enough?** Every carton takes one place on a vehicle, whatever its item. Volume and weight aren't entered.
- **Can cartons change vehicles at the hospital on the same day?** No. Trips have dates and no times, so the onward trip leaves on a later day.
- **Do the fridges have room?** The hospital's is assumed to, and so is that of any facility that uses a chilled item.

## Rules that must always hold
1. Only whole cartons move, and no unit of any batch is created or lost.
2. No clinic gives away stock that it needs before its next delivery.
3. Cartons go only where they can be used before they expire.
4. Chilled goods travel only in cold space.
5. No vehicle is given more cartons than it has spare space for.
6. Cartons travel only on trips already planned, and change vehicles only at the hospital.
7. Every shortage that the transfers leave is on the list of purchases.
