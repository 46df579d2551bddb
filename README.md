# clinic-share

One clinic has gloves that are about to expire, while another has none. clinic-share is a command for a county hospital's supplies officer, which moves such spare stock on vehicle trips that are already planned. It reads the county's stock, usage, deliveries and trips from spreadsheets. It prints a note for each driver, saying which cartons to load and unload at each stop, and lists the shortages that still require a purchase.

## Making a plan

The folder [example/](example) has the sheets of a small county. Its stock.csv lists each batch, in rows such as these:

    facility,item,batch,units,expires
    County Hospital,Oxytocin,OX-114,700,2027-03-31
    Ahero,Gloves,GL-2403,4200,2027-02-28

Build the command, and give it that folder and the date on which the stock was counted:

    stet build -o tmp/clinic-share
    tmp/clinic-share example --counted 2027-01-08

The plan covers 90 days from that morning. It begins with what the transfers achieve:

    Sharing plan for 2027-01-08 to 2027-04-07: 17 cartons to move

    Units short and wasted, before and after the transfers
    ======================================================
    Item          Short before  Short after  Wasted before  Wasted after
    Gloves                3160          780           3680           180
    Malaria test           820          320            616            16
    Oxytocin               125           25            285           185

Next come the cartons that each facility has to set aside, and then a note for each trip. The first note begins like this:

    Transfer note for Akinyi
    ========================
    Trip: Vaccine run
    Date: Wednesday 2027-01-13
    Plan: 2027-01-08 to 2027-04-07

    Stop 1: County Hospital
    Action  Cartons  Units  Item      Batch    Expires     Space     Details
    Load          1    500  Gloves    GL-2611  2029-10-31  ordinary  for Kombewa
    Load          2   1000  Gloves    GL-2403  2027-02-28  ordinary  for Kombewa, left by Lab run on 2027-01-11
    Load          2    100  Oxytocin  OX-114   2027-03-31  COLD      for Kombewa
    Signed for the facility: ____________________  Driver: ____________________

The plan ends with what still has to be bought, and what will still expire. [example/plan.txt](example/plan.txt) has all of it.

To plan for your own county, copy the folder and edit its sheets. The command changes no files. It exits with 1 for mistakes in a sheet, which it lists by line, and with 2 for a wrong option or a file that can't be read.

## Other things to ask for

    tmp/clinic-share example --counted 2027-01-08 --driver Akinyi
    tmp/clinic-share example --counted 2027-01-08 --budget 20000
    tmp/clinic-share example --counted 2027-01-08 --days 30 --keep 60
    tmp/clinic-share example --counted 2027-01-08 --forecast

- `--driver NAME` prints only that driver's notes.
- `--budget N` adds an order for what's still short, which costs at most N whole shillings. N can be from 0 to 1,000,000,000.
- `--days N` plans for N days in place of 90.
- `--keep N` says that N days of stock are enough for a facility with no delivery to come, so it can give the rest. N can be from the value of `--days` to 3650, so a number under 90 needs `--days` too.
- `--forecast` prints only the shortages and waste to expect if nothing is moved.

Every run needs `--counted`. The options work together, except that `--forecast` can't have `--driver`, `--budget` or `--keep`.

**To print a note again on a later day, use the same sheets, `--counted`, `--days`, `--keep` and `--budget`.** Changing any of them can make another plan, which knows nothing of the cartons that are on their way. Each note's `Plan:` line has its plan's first and last days, to compare with the plan's title, and its `--keep` and budget if it had them. A note that's printed without the budget leaves out the bought cartons. It doesn't show whether a sheet was edited, so keep a copy of the folder until the last trip is done.

## The sheets

Save the sheets as CSV in UTF-8, with dates written as 2027-03-31. Other columns are ignored. prices.csv is needed, and read, only with a budget.

| Sheet | Columns | Each row is |
|-|-|-|
| facilities.csv | facility, kind | a `clinic`, or the one `hospital` |
| items.csv | item, units_per_carton, storage | an item, whose storage is `ordinary` or `chilled` |
| usage.csv | facility, item, units, days | a rate, such as 300 units in 30 days. Whatever a facility holds or expects needs one, even if it's 0 units |
| stock.csv | facility, item, batch, units, expires | a batch at a facility. It expires on a date, at the end of a month such as 2027-03, or `never` |
| deliveries.csv | facility, item, date, units, expires | a delivery that isn't in the stock count yet. Leave `expires` blank if it isn't known |
| trips.csv | trip, date, driver, from, to, ordinary_space, cold_space | one leg of a trip, in the order that it's driven, with its spare space in cartons |
| prices.csv | item, price, lead_days, priority | an item that can be bought: its price per carton, the days until it's due at the hospital, and its priority, where 1 comes first |

When names are compared, in the sheets or with `--driver`, capitals and the invisible characters U+00AD, U+200B to U+200D, U+2060 and U+FEFF are ignored. A run of spaces of any kind counts as one, or as none at either end, and a name with nothing left is blank. Names are printed as they were typed, and one that has a control character is refused.

### Warnings

Likely slips get a warning on standard error, by sheet as read and then by line. On one line, "runs on" comes first. A warning changes neither the report nor the exit code, and a run with mistakes in a sheet lists only those.

| Sheet | There's a warning for | The plan |
|-|-|-|
| any that's read | each row below the header that runs on to another line, inside quotation marks. It may have a real remark of several lines, or two ditto marks `"` may have swallowed the rows between them | reads those lines as one row |
| any that's read | a header that runs on, if one heading holds as many separators as a whole row | reads those lines as the header |
| stock.csv | each row whose expiry differs from that of the first row with its item and batch | believes each row |
| deliveries.csv | each row dated before `--counted` | doesn't count it |
| deliveries.csv | each other row that repeats an earlier one | counts both |
| trips.csv | each row in the period with the same trip, date, `from` and `to` as an earlier one, whatever its space. A true second lap is warned of too | drives both |
| trips.csv | each row in the period that starts a trip where the row just above ended, with the same trip name and the next day's date, unless that row brought its trip back to where it began. A true overnight trip is warned of too | takes it as another trip |
| trips.csv | trips outside the period, once for all of them, after the sheet's other warnings | doesn't use them |

## How it decides

Staff are assumed to use what expires first. The next carton always goes to the earliest shortage that one can reach, and comes from stock that would be wasted where there's a choice. Space that's left goes to cartons that would expire where they are, and that another facility will use in time.

A facility gives a carton only if that adds no shortage of its own, in the planning period or before its next delivery after the trip. **With no such delivery listed, it gives only what it would never use,** such as stock that would expire, unless you give `--keep`. It receives a carton only if it will use all of it in time, without any of its own stock expiring in its place. Otherwise the carton stays, even if it will expire where it is.

With `--keep N`, a facility with no such delivery keeps what it will use in the first N days, starting with the day of the count, and the rest is spare. So a clinic that has 500 gloves and uses 10 a day can give two cartons of 100 with `--keep 30`, and one with `--keep 31`. Stock counts only until it expires, and cartons that it's due to receive don't count. **A facility with a delivery listed after the trip keeps enough to reach it, as above,** whether that's sooner or later than N days.

**A delivery isn't shared until it's counted as stock.** Until it has come and is in stock.csv, only its own facility uses it, even if some of it will expire there while the order buys the same item.

### The order

Transfers are decided first, and bought cartons get the space that's left. The order is placed on the day of the count. The hospital can use an item on the day that it's due. A clinic's carton rides one later trip from the hospital, and can be used the day after. **Bought stock is taken not to expire,** so check its dates when it comes.

Each carton is for the item with the first priority, then the earliest day of shortage that a carton can still reach, then the first row of usage.csv. What costs more than is left is passed over. A carton takes the latest trip that's in time. Ties go to the fewest legs, then the trip that starts highest in trips.csv, then the earliest stop.

The drivers' notes show these cartons with the batch `(order)`. The title, the summary and the lists of purchases and waste count only the transfers. After the purchases come the order, where it goes, and what's still short:

| Why | It means |
|-|-|
| `no price` | the item has no row in prices.csv |
| `budget` | a carton for this shortage would have been bought next, but cost more than was left, even if cheaper cartons then took the space |
| `no way in time` | no further carton could reach it when its turn came, because of the lead time, the trips or their space |

## Limits

- The plan is made a carton at a time, and none is reconsidered. A carton may take the only trip or giver that could have served another clinic, so where space or spare stock is scarce, another arrangement may save more.
- `--keep` can make a plan worse, since a carton that it frees may be chosen in place of one that then expires, so compare the plans with and without it.
- A date of expiry that's cut short can pass for a month, so `2027-03-15` without its last three characters is read as March 31, with no warning.
- Stock that all expires in the period is slow to plan, and so are many batches of one item at one facility.

These times were measured in January 2027, one run at a time. With two runs at once, the largest county took 52 seconds. test/large.sh draws the counties of 200 and 300 facilities, apart from the one where all stock expires.

| County | Time | Memory |
|-|-|-|
| the example | under 0.1 s | |
| 200 facilities, 100 items and 600 trips | 7 s | 30 MB |
| 300 facilities, 200 items and 1,500 trips | 40 s | 85 MB |
| the same, with the largest budget | 40 s | 110 MB |
| 200 facilities, 100 items and 600 trips, where all stock expires in the period | 38 s | 45 MB |
| 100 batches of one item at one facility | 2 s | |
| 200 batches of one item at one facility | 23 s | |

## What you can rely on

Stet's compiler proves some rules for every plan that's made, and the rest are only tested. The proofs start from the county as it was read, and stop before the wording and layout of what's printed. **They take the sheets at their word:** stock is used at the listed rates, and every delivery that's counted comes in full on its date. So a facility that has given stock away can run short if its supplier is late.

**These are proved:**
- Giving leaves a facility no shorter on any day of the period, even if no carton from another facility reaches it.
- Nor does a carton leave its giver shorter before the next delivery after its trip. If none is listed, it never does, or with `--keep N`, not in the first N days. Once the period is over and that delivery has come, however small it is, the giver may run short, even within those N days.
- A carton that a facility may give without `--keep`, it may also give with it.
- Transferred cartons are used before they expire, and none of the receiver's own stock expires in their place.
- Every shortage that the transfers or the order leave is found, once, with the units and days that a simple day-by-day model gives. Writing those figures into the tables is only tested.
- The order never costs more than the budget, and with any one of its cartons left out, a facility would miss more units in the period.
- Neither a budget nor a warning changes a transfer. The command never reads the clock, so the same sheets and options give the same notes on any day.

**These are checked as each carton is added,** with a proof that no plan gets past the checks. A carton that failed one would stop the command before it printed a plan.
- Only whole cartons move, and no unit of any batch is created or lost.
- On every leg, the chilled cartons fit the cold space and the others fit the ordinary space, counting transfers and bought cartons together.
- A transfer rides planned trips from its giver to its receiver, and changes vehicles only at the hospital, on a later day. A carton that's bought for a clinic rides one planned trip from the hospital, after it's due.

**Everything else is only tested.** That includes reading the sheets and the options, comparing names, the warnings, the lists of waste, the column `Why`, the drivers' notes and all other printing. It also includes which of the allowed cartons are moved or bought, that any are at all, and that the command finishes. The main tests follow the printed notes for thousands of random counties through a separate model, which checks the rules above, every table and note, and that no single further carton could have helped.

## Changing it

src/main.stet is the command. It reads the sheets with src/load.stet, decides the transfers with src/planner.stet and the order with src/buyer.stet, and prints src/report.stet's text. src/rules.stet and src/daily.stet state what's proved of the transfers, and src/model.tests is the tests' model, so keep those apart from the code that they check. The tests in src/main.tests and src/scenes/ run the whole command. [NOTES.md](NOTES.md) has the rules that must always hold, and the finer ones that aren't given here.

`stet test` runs the tests. A change has to pass `stet prove --thorough` and `stet test --thorough --scripts`.
