#!/bin/sh
# Plans for a large county: 200 facilities that each stock 100 items, and 600 trips.
# FACILITIES, ITEMS and TRIPS set other sizes.
set -e

awk -v facilities="${FACILITIES:-200}" -v items="${ITEMS:-100}" -v trips="${TRIPS:-600}" '
function below(n) { seed = seed * 16807 % 2147483647; return seed % n }
function date(months) { return sprintf("2027-%02d-%02d", 1 + below(months), 1 + below(28)) }

BEGIN {
  seed = 1
  OFS = ","
  print "facility,kind" > "facilities.csv"
  print "item,units_per_carton,storage" > "items.csv"
  print "facility,item,units,days" > "usage.csv"
  print "facility,item,batch,units,expires" > "stock.csv"
  print "facility,item,date,units,expires" > "deliveries.csv"
  print "trip,date,driver,from,to,ordinary_space,cold_space" > "trips.csv"
  print "item,price,lead_days,priority" > "prices.csv"

  for (i = 0; i < items; i++) {
    print "I" i, 10 + below(90), (i % 5 ? "ordinary" : "chilled") > "items.csv"
    if (i % 7) print "I" i, 500 + 37 * i, i % 15, 1 + i % 3 > "prices.csv"
  }

  for (f = 0; f < facilities; f++) {
    print "F" f, (f ? "clinic" : "hospital") > "facilities.csv"
    for (i = 0; i < items; i++) {
      print "F" f, "I" i, below(300), 30 > "usage.csv"
      print "F" f, "I" i, date(5), 1 + below(900), "" > "deliveries.csv"
      for (b = below(4); b > 0; b--) print "F" f, "I" i, "B" b, below(900), date(12) > "stock.csv"
    }
  }

  for (t = 0; t < trips; t++) {
    day = date(3)
    from = 0
    for (leg = 5; leg >= 0; leg--) {
      to = leg ? below(facilities) : 0
      print "T" t, day, "D" (t % 25), "F" from, "F" to, below(20), below(4) > "trips.csv"
      from = to
    }
  }
}'

# Expiry dates are drawn for each row, so most rows of stock.csv get a warning.
"$PROGRAM" . --counted 2027-01-01 > plan 2> err || { tail err; exit 1; }

# Thousands of cartons move, and every unit of each batch that's loaded is unloaded.
awk '
$1 == "Load" { cartons += $2; aboard[$4 " " $5] += $3 }
$1 == "Unload" { aboard[$4 " " $5] -= $3 }
END {
  if (cartons < 10000) { print "only " cartons " cartons were loaded"; exit 1 }
  for (batch in aboard) if (aboard[batch] != 0) { print batch " does not add up"; exit 1 }
}' plan

# A budget changes no transfer.
"$PROGRAM" . --counted 2027-01-01 --budget 100000 > priced 2> err || { tail err; exit 1; }
transfers() { awk '/^(Load|Unload) / && $5 != "(order)" { $1 = $1; print }' "$1"; }
transfers plan > without
transfers priced | cmp - without

# With --keep, no facility ends up shorter of an item than if nothing had moved.
"$PROGRAM" . --counted 2027-01-01 --forecast > forecast 2> err || { tail err; exit 1; }
"$PROGRAM" . --counted 2027-01-01 --keep 90 > freed 2> err || { tail err; exit 1; }
awk '
/^Shortages/ { is_shortage = 1 }
/^$/ { is_shortage = 0 }
is_shortage && /^I[0-9]/ {
  if (FILENAME == "forecast") before[$1 " " $2] = $3
  else after[$1 " " $2] = $3
}
END {
  for (shelf in after) {
    shelves++
    if (after[shelf] > before[shelf] + 0) { print shelf " is left shorter"; exit 1 }
  }
  if (shelves < 1000) { print "only " shelves " shortages were compared"; exit 1 }
}' forecast freed

# Those transfers fill the vehicles. With no stock to share, there's room to spend nearly all of the
# budget, and the order's rows add up to its heading.
echo facility,item,batch,units,expires > stock.csv
"$PROGRAM" . --counted 2027-01-01 --budget 5000000 > priced
awk '
/^Order: / { total = $2; is_order = 1 }
/^$/ { is_order = 0 }
is_order && /^I[0-9]/ { cost += $2 * (500 + 37 * substr($1, 2)) }
END {
  if (cost != total || cost > 5000000 || cost < 4995000) {
    print "the rows cost " cost ", and the heading says " total
    exit 1
  }
}' priced
