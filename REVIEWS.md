# Reviews

## 2027-01-08, at c9ea5b1 (after `--keep`)

**No bug found.**

Tried on the built program:
- 3,000 random small counties, with and without `--keep` and `--budget`, and with deliveries on the last days of the period and of `--keep`. A separate day-by-day model followed the printed notes. It agreed on the space, the giver's and receiver's rules, the budget, and the units short and wasted. It didn't judge which of the allowed cartons were chosen.
- Sheets as spreadsheets save them (separators, quotes, line endings, encodings), odd numbers, dates and names, each sheet's rows twice, a file cut short, and a folder reached through a link.
- The edges of each option, the ends of the calendar, a million cartons on one trip, and a full disk.
- Counties of up to 300 facilities, with weekly deliveries, short-dated stock, `--keep` or a period of a year.

### For the owner to decide
None of these breaks a stated rule, but each could hurt. Every run has `--counted 2027-01-08`. In 2 to 4, gloves come 100 to a carton, Ahero uses 10 a day, Kombewa has none and uses 100 a day, and a trip with plenty of room goes from Ahero to Kombewa on January 9.

1. **A round trip that's entered twice is driven twice, with no warning.** Paste the rows of example/trips.csv again below themselves. Otieno's note for January 11 then has 7 stops, and takes 400 malaria tests to Ahero on a second lap that nobody planned. Ahero's purchase falls from 320 to 220, and its shortage of January 16 to 18 isn't listed. Every other sheet refuses a repeated row or warns of it. Should this one warn?
2. **Any delivery after the trip, however small, overrides `--keep`.** Ahero has 2,000 gloves. With `--days 30 --keep 180` it gives 2 cartons. List a delivery of one glove on January 18 and it gives 17, which leaves it 30 days of stock, and nothing says so. This follows from "it only frees stock", but an officer may read `--keep 180` as a floor.
3. **A giver relies on its listed deliveries.** Ahero has 900 gloves, enough for the period, and expects 900 on January 18. It gives 8 cartons, so it runs out that day if the supplier is late. SPEC.md allows this. README.md could be read as proving otherwise, and is corrected in the next commit.
4. **A delivery after N days outranks `--keep N`,** which is the open question in NOTES.md. With 500 gloves and `--days 30 --keep 30`, Ahero gives 2 cartons, but only 1 if it has a delivery on February 17.
5. **A note doesn't show that a sheet was edited,** as README.md says. Delete Ahero's GL-2403 row from the example and print Akinyi's note again. It has the same `Plan:` line, and leaves out the two cartons that are waiting at the hospital.
6. **A date that's cut short can pass for a month.** Drop the last 4 bytes of example/stock.csv, and `2027-03-15` is read as `2027-03`. The notes then say that MT-0712 lasts until March 31, with no warning.
7. **Short-dated stock is much slower than README.md's times.** 300 facilities, 20 items and 1,500 trips took 131 seconds, and 200 facilities, 100 items and 600 trips took 45 (three runs at once). Each facility had 3 batches of each item, all expiring within the period. Each clinic used 3 cartons a month, and the hospital 600. With the expiry dates spread over a year, they took 4 and 5 seconds. A whole county of such stock is unlikely, so I haven't counted this as a bug.
