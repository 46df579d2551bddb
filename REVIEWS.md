# Reviews

## 2027-01-08, at c9ea5b1 (after `--keep`)

**No bug found.**

Tried on the built program:
- 3,000 random small counties, with and without `--keep` and `--budget`, and with deliveries on the last days of the period and of `--keep`. A separate day-by-day model followed the printed notes. It agreed on the space, the giver's and receiver's rules, the budget, and the units short and wasted. It didn't judge which of the allowed cartons were chosen.
- Sheets as spreadsheets save them (separators, quotes, line endings, encodings), odd numbers, dates and names, each sheet's rows twice, a file cut short, and a folder reached through a link.
- The edges of each option, the ends of the calendar, a million cartons on one trip, and a full disk.
- Counties of up to 300 facilities, with weekly deliveries, short-dated stock, `--keep` or a period of a year.

### For the owner to decide
None of these breaks a stated rule, but each could hurt. Every run has `--counted 2027-01-08`. In 2 to 4, gloves come 100 to a carton, Ahero uses 10 a day, Kombewa has none and uses 100 a day, and a trip with plenty of room goes from Ahero to Kombewa on January 9.

1. **A round trip that's entered twice is driven twice, with no warning.** Paste the rows of example/trips.csv again below themselves. Otieno's note for January 11 then has 7 stops, and takes 400 malaria tests to Ahero on a second lap that nobody planned. Ahero's purchase falls from 320 to 220, and its shortage of January 16 to 18 isn't listed. Every other sheet refuses a repeated row or warns of it. Should this one warn?
2. **Any delivery after the trip, however small, overrides `--keep`.** Ahero has 2,000 gloves. With `--days 30 --keep 180` it gives 2 cartons. List a delivery of one glove on January 18 and it gives 17, which leaves it 30 days of stock, and nothing says so. This follows from "it only frees stock", but an officer may read `--keep 180` as a floor.
3. **A giver relies on its listed deliveries.** Ahero has 900 gloves, enough for the period, and expects 900 on January 18. It gives 8 cartons, so it runs out that day if the supplier is late. SPEC.md allows this. README.md could be read as proving otherwise, and is corrected in the next commit.
4. **A delivery after N days outranks `--keep N`,** which is the open question in NOTES.md. With 500 gloves and `--days 30 --keep 30`, Ahero gives 2 cartons, but only 1 if it has a delivery on February 17.
5. **A note doesn't show that a sheet was edited,** as README.md says. Delete Ahero's GL-2403 row from the example and print Akinyi's note again. It has the same `Plan:` line, and leaves out the two cartons that are waiting at the hospital.
6. **A date that's cut short can pass for a month.** Drop the last 4 bytes of example/stock.csv, and `2027-03-15` is read as `2027-03`. The notes then say that MT-0712 lasts until March 31, with no warning.
7. **Short-dated stock is much slower than README.md's times.** 300 facilities, 20 items and 1,500 trips took 131 seconds, and 200 facilities, 100 items and 600 trips took 45 (three runs at once). Each facility had 3 batches of each item, all expiring within the period. Each clinic used 3 cartons a month, and the hospital 600. With the expiry dates spread over a year, they took 4 and 5 seconds. A whole county of such stock is unlikely, so I haven't counted this as a bug.

## 2027-01-08, at 8be695c (second review after `--keep`)

**No bug found.**

Tried on the built program, where the review above didn't look:
- Which cartons are chosen. A separate planner, which weighs every route for every carton, made the transfers and the order for 2,000 random small counties, each with and without `--keep`. The notes agreed with it on the cartons of each batch at every stop. No transferred carton could be left out without adding shortage or waste, and a `--driver` note matched the whole plan's.
- Rules that meet: a delivery just before or after a trip, `--keep` against expiring stock, and transfers against the order.
- Slips that leave a sheet valid: invisible characters in names, legs swapped or misdated, wrong years, a forgotten usage row, and ditto marks.
- Other shapes of county: daily trips for a year, rounds of 25 clinics, 20 batches of each item at the hospital, and cartons of one unit. Each took under 5 seconds. 300 clinics with 200 items and roomy vehicles moved 130,000 cartons in 41 seconds.
- The largest rates, lead time and budget, a period of 2,900,000 days, other time zones, and the 23 given cases.

### For the owner to decide
Each of these follows from a stated rule, or from a slip in a sheet, but could hurt. Every run has `--counted 2027-01-08`. Outside the example, cartons hold 100 units and stock never expires unless a date is given.

1. **An invisible difference in a driver's name drops a note from `--driver`, with no warning.** In the example, rename Otieno `John Otieno`, with a no-break space on the two rows of January 18, as pasted text may have. `--driver "John Otieno"` prints only January 11, so he isn't told of the 5 cartons of malaria tests that wait at the hospital. A doubled or zero-width space does the same. The whole plan still has both notes. Should such names count as one, as capitals do?
2. **Saving one unit from waste can block a first-priority purchase.** The only trip to a clinic, on January 11, has one place. The clinic runs out of test kits, priority 1, on January 18, and the order sends it a carton. Now let the hospital have one glove that would expire unused. A carton of gloves takes the place, though the clinic isn't short of them, and it has no kits for 80 days, with `no way in time`. This follows from "a budget never changes a transfer".
3. **`--keep` can make a plan worse.** Kombewa has no gloves and uses 5 a day. Muhoroni uses none, has 100 that expire on February 4, and a trip to Kombewa on January 10. Ahero uses 10 a day, has 400 that expire on February 16, and a trip there on January 9. With `--days 30`, 50 are short and none wasted. Add `--keep 30`, and Ahero's carton wins by a day, so 50 are still short and 100 are wasted. In the random counties, `--keep` added waste in 15 and shortage in 3.
4. **The order buys what the hospital is about to throw away.** The hospital and Kombewa each use 10 gloves a day. The hospital has 50, and expects 5,000 on January 13 that expire on March 9. Kombewa has none, and a roomy trip goes there on January 18. The order buys 8 cartons for that trip, while 4,440 of the delivery are listed as waste. Only NOTES.md says that a delivery is never shared.
5. **`no way in time` can mean one shilling too few,** as NOTES.md allows. A clinic is short of test kits (6,000 a carton, priority 1) and gloves (1,000, priority 2), and its one trip has one place. `--budget 6000` buys the kits. `--budget 5999` buys gloves, and says `no way in time` of the kits, so the officer wouldn't ask for more.
6. **A carton may go round by the hospital just to leave before a delivery.** Ahero has 1,000 gloves, uses 10 a day and expects 100 on January 11. Kombewa has none and uses 100 a day. One trip goes from Ahero to the hospital on January 9, and another from the hospital through Ahero to Kombewa on January 13. With `--days 30`, 8 cartons go to the hospital and ride back through Ahero. NOTES.md's line on going through the hospital seems to rule that out, but the direct ride isn't allowed, since no delivery follows it.
7. **Three more slips change the example's plan in silence.**
   - Dates that count up when filled down (January 11, 12 and 13 on the first Lab run) turn one trip into three.
   - Swapping the Vaccine run's two rows makes it start at Kombewa.
   - A ditto mark `"` typed in a text editor, in an extra column on lines 4 and 5 of stock.csv, makes line 5 part of a cell. Ahero's 4,200 gloves vanish. Ditto marks that are quoted as a spreadsheet saves them are read correctly.
