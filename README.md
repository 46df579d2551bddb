# clinic-share

Moves spare medical supplies among a county's clinics on trips that are already planned, so that stock is used before it expires. It projects shortages and waste, gives whole cartons the spare space on those trips, through the hospital where that's needed, and prints each driver's transfer notes and the shortages that still require a purchase. Given a budget, it turns those into an order.

## Running it

    stet build -o tmp/clinic-share

    tmp/clinic-share example --counted 2027-01-08                      # the whole plan
    tmp/clinic-share example --counted 2027-01-08 --budget 20000       # the same, with an order
    tmp/clinic-share example --counted 2027-01-08 --days 30 --keep 60  # 60 days of stock are enough
    tmp/clinic-share example --counted 2027-01-08 --driver Akinyi      # one driver's notes
    tmp/clinic-share example --counted 2027-01-08 --forecast           # what happens if nothing is moved

[example/plan.txt](example/plan.txt) is what the first prints. Every run needs `--counted`, the date of the stock count. The planning period starts that morning, and lasts 90 days unless you give `--days`. `--budget` is whole shillings, from 0 to 1,000,000,000. `--keep` is how many days of stock are enough, from the value of `--days` to 3650, so a number under 90 needs `--days` too. Both work with each other and with `--driver`, but not with `--forecast`.

**To print a note again on a later day, use the same sheets, `--counted`, `--days`, `--keep` and `--budget`.** Changing any of them can make another plan, which knows nothing of the cartons that are on their way. Each note's `Plan:` line has its plan's first and last days, to compare with the plan's title, and its `--keep` and budget if it had them. A note that's printed without the budget leaves out the bought cartons. It doesn't show whether a sheet was edited, so keep a copy of the folder until the last trip is done.

The command changes no files. It exits with 1 for mistakes in a sheet, which it lists by line, and with 2 for a wrong option or a file that can't be read.

## The sheets

Copy [example/](example) and edit its seven sheets in a spreadsheet. prices.csv is needed, and read, only with a budget. Save them as CSV in UTF-8, with dates written as 2027-03-31. Other columns are ignored. When names are compared, in the sheets or with `--driver`, capitals and the invisible characters U+00AD, U+200B to U+200D, U+2060 and U+FEFF are ignored. A run of spaces of any kind counts as one, or as none at either end, and a name with nothing left is blank. Names are printed as they were typed, and one that has a control character is refused.

| Sheet | Columns | Each row is |
|-|-|-|
| facilities.csv | facility, kind | a `clinic`, or the one `hospital` |
| items.csv | item, units_per_carton, storage | an item, whose storage is `ordinary` or `chilled` |
| usage.csv | facility, item, units, days | a rate, such as 300 units in 30 days. Whatever a facility holds or expects needs one, even if it's 0 units |
| stock.csv | facility, item, batch, units, expires | a batch at a facility. It expires on a date, at the end of a month such as 2027-03, or `never` |
| deliveries.csv | facility, item, date, units, expires | a delivery that isn't in the stock count yet. Leave `expires` blank if it isn't known |
| trips.csv | trip, date, driver, from, to, ordinary_space, cold_space | one leg of a trip, in the order that it's driven, with its spare space in cartons |
| prices.csv | item, price, lead_days, priority | an item that can be bought: its price per carton, the days until it's due at the hospital, and its priority, where 1 comes first |

Likely slips get a warning on standard error, by sheet as read and then by line. On one line, "runs on" comes first. A warning changes neither the report nor the exit code, and a run with mistakes in a sheet lists only those.

| Sheet | There's a warning for | The plan |
|-|-|-|
| any that's read | each row below the header that runs on to another line, inside quotation marks. It may have a real remark of several lines, or two ditto marks `"` may have swallowed the rows between them | reads those lines as one row |
| any that's read | a header that runs on, if one heading holds as many separators as a whole row | reads those lines as the header |
| stock.csv | each row whose expiry differs from that of the first row with its item and batch | believes each row |
| deliveries.csv | each row dated before `--counted` | doesn't count it |
| deliveries.csv | each other row that repeats an earlier one | counts both |
| trips.csv | each row in the period with the same trip, date, `from` and `to` as an earlier one, whatever its space. A true second lap is warned of too | drives both |
| trips.csv | each row in the period that starts a trip where the row just above ended, with the same trip name and the next day's date, unless that row brought its trip back to where it began. A true overnight trip is warned of too | takes it as another trip |
| trips.csv | trips outside the period, once for all of them, after the sheet's other warnings | doesn't use them |

## How it decides

Staff are assumed to use what expires first. The next carton always goes to the earliest shortage that one can reach, and comes from stock that would be wasted where there's a choice. Space that's left goes to cartons that would expire where they are, and that another facility will use in time.

A facility gives a carton only if that adds no shortage of its own, in the planning period or before its next delivery after the trip. **With no such delivery listed, it gives only what it would never use,** such as stock that would expire, unless you give `--keep`. It receives a carton only if it will use all of it in time, without any of its own stock expiring in its place.

With `--keep N`, a facility with no such delivery keeps what it will use in the first N days, starting with the day of the count, and the rest is spare. So a clinic that has 500 gloves and uses 10 a day can give two cartons of 100 with `--keep 30`, and one with `--keep 31`. Stock counts only until it expires, and cartons that it's due to receive don't count. **A facility with a delivery listed after the trip keeps enough to reach it, as above,** whether that's sooner or later than N days.

**A delivery isn't shared until it's counted as stock.** Until it has come and is in stock.csv, only its own facility uses it, even if some of it will expire there while the order buys the same item.

The plan is made a carton at a time, so where space or spare stock is scarce, another arrangement may save more.

### The order

Transfers are decided first, and bought cartons get the space that's left. The order is placed on the day of the count. The hospital can use an item on the day that it's due. A clinic's carton rides one later trip from the hospital, and can be used the day after. **Bought stock is taken not to expire,** so check its dates when it comes.

Each carton is for the item with the first priority, then the earliest day of shortage that a carton can still reach, then the first row of usage.csv. What costs more than is left is passed over. A carton takes the latest trip that's in time. Ties go to the fewest legs, then the trip that starts highest in trips.csv, then the earliest stop.

The drivers' notes show these cartons with the batch `(order)`. The title, the summary and the lists of purchases and waste count only the transfers. After the purchases come the order, where it goes, and what's still short:

| Why | It means |
|-|-|
| `no price` | the item has no row in prices.csv |
| `budget` | a carton for this shortage would have been bought next, but cost more than was left, even if cheaper cartons then took the space |
| `no way in time` | no further carton could reach it when its turn came, because of the lead time, the trips or their space |

## What's proved, checked and tested

The proofs start from the county as it was read from the sheets, and stop before the wording and layout of what's printed. They're about any plan that's made. That the command finishes, and that it moves anything at all, is only tested.

**The proofs take the sheets at their word:** stock is used at the listed rates, and every delivery that's counted comes in full on its date. So a facility that has given stock away can run short if its supplier is late.

**Proved of the projection** (src/projection.stet). It gives the same shortages and the same total of waste as a short day-by-day model, in src/daily.stet. So nothing is used before it arrives or after it expires, what expires first is used first, and a need is missed only when nothing usable is left.

**Proved of the choice of transfers** (src/planner.stet, src/rules.stet). These hold for every plan whose notes are printed:
- No facility gives away stock that it needs in the period. Giving leaves it no shorter on any of those days, with or without `--keep`, even if no carton from another facility reaches it.
- Nor does a carton leave its giver shorter before the next delivery after its trip. If none is listed, the carton never leaves it shorter, or with `--keep N`, not in the first N days.
- Cartons are transferred only where they can be used before expiry. They add nothing to the receiver's waste on any day, so none of its own stock expires in their place either.

Once the period is over and that next delivery has come, however small it is, the giver may run short, even within the N days of `--keep`.

**Proved of `--keep`** (src/stock.stet). A carton that a facility may give without the option, it may also give with it. The plan may still choose other cartons, since it has more to choose from. That the option reaches the plan, and that the stock it frees is then shared, is only tested.

**Proved of the purchases** (src/outlook.stet, src/report.stet). There's one row for each item and facility that the transfers leave short in the period, and no other. Each shortage has exactly the units that are missed, and the fewest cartons that hold them. Its dates cover every day of the period on which a unit is missed, and no day whose need is met. Writing these figures into the row is only tested.

**Proved of the order** (src/order.stet, src/outlook.stet, src/main.stet).
- The order never costs more than the budget.
- Every carton lessens a shortage. With any one of them left out of the finished order, its facility would miss more units in the period.
- A budget never changes a transfer. The transfers that are printed are worked out without the budget or the prices.
- Every shortage that the order leaves is found, once, with exactly its units and days, as for the purchases. Making the table from them, and its column `Why`, are only tested.

**Proved of the command** (src/main.stet). What it prints is the report for the county and the prices that were read, whatever the warnings say. That a row with a warning is read as the table of warnings says, and that the exit code stays 0, is only tested.

**Enforced by the compiler** (src/main.stet). The command reads only its command line and the text of files, and never the clock. So the same sheets and options give the same notes, whatever day they're printed on.

**Checked as each carton is added,** with a proof that no plan gets past those checks (src/plan.stet, src/order.stet). A carton that failed one would stop the command before it printed a plan.
- Only whole cartons move, and what stays of a batch plus what leaves is exactly what was counted.
- On every leg of every trip, the chilled cartons fit the cold space and the others fit the ordinary space, counting transfers and bought cartons together.
- Each transfer rides planned trips from where its batch is to where it's going, and changes vehicles only at the hospital, to one that leaves on a later day.
- Each carton that's bought for a clinic rides one planned trip from the hospital to that clinic, dated after it's due.

**Only tested:** reading the sheets, comparing names, the warnings, which of the allowed cartons are moved or bought, and on which trips, that buying goes on while a carton could help, the lists of waste, the summary, the set-aside list, the drivers' notes and all other printing.

One test follows the printed notes for a thousand random counties, carton by carton, through a separate unit-by-unit model. It checks the rules above, every cell of every table and note, and that no single further carton could have helped. Those counties have items that compete for space, stock that never expires, deliveries that are overdue, repeated or have no expiry, one batch number at several facilities, missing usage rows, shelves with stock to spare both before and after their last delivery, and rates over 1 to 30 days. Another gives those counties prices and a budget, and compares the order and the notes with a model that buys one carton at a time. Both are also run with `--keep`, the first for another thousand plans. The second is also run on a thousand counties where cheap and dear cartons compete for one trip.

Other tests retype names with drawn capitals, spaces and invisible characters, put remarks of several lines in every sheet, and compare the warnings for drawn trips with a plain search.

A county of 200 facilities, 100 items and 600 trips takes a few seconds. One of 300 facilities, 200 items and 1,500 trips took 17 to 30 seconds and 80 MB. The largest budget added under 2 seconds to that, and took up to 170 MB. With no deliveries listed, `--keep 90` added a fifth to the time. Time grows steeply with the batches of one item at one facility: 25 took a hundredth of a second, 100 took 2 seconds and 200 took 26.
