// Decides the transfers, a carton at a time. Each goes to the earliest shortage that one can reach.
// Space that's left then goes to cartons that would otherwise expire.
import ./county { BatchId, County, ItemId, ShelfId }
import ./plan { Plan }
import ./projection { Lot, Projection, project }
import ./routes { Route, Timetable }
import ./stock { Stock }

// A batch that may have a carton to give, and the waste in the period that giving it would prevent.
data Spare { batch: BatchId, waste_saved: Int }

// A shelf under the plan so far. The other fields are worked out from `stock`.
data Standing { stock: Stock, projected: Projection, spares: List<Spare> }

// A carton that could be sent. `relieves` is the first day of shortage that it would cover, or the
// period's end if there's none.
data Offer { spare: Spare, to: ShelfId, route: Route, relieves: Int }

type Planner {
  county: read County,
  timetable: Timetable,
  shelves_of: SideTable<ItemId, List<ShelfId>>,
  decided: Plan,
  standings: SideTable<ShelfId, Standing>,
}

pub fn make_plan(county: County) -> Plan {
  claim stock.harms_nobody(result)

  var planner = Planner(county)

  // A shelf that has given a carton away may now be able to use another, so this goes round again.
  loop {
    sent = planner.decided.carton_count()
    planner.relieve_shortages()
    planner.prevent_waste()
    if planner.decided.carton_count() == sent { break }
  }

  if not stock.harms_nobody(planner.decided) { panic("each carton was checked before it was sent") }
  planner.decided
}

fn Planner.new(county: County) -> Planner {
  var shelves_of = SideTable<ItemId, List<ShelfId>>.filled(county.items, [])
  for id: ShelfId, shelf in county.shelves { shelves_of[shelf.item].push(id) }

  decided = Plan(county)
  standings = SideTable<ShelfId, Standing>.filled_by(
    stock.after(decided).items,
    held => Standing(county, held),
  )
  Planner { county, timetable: Timetable(county), shelves_of, decided, standings }
}

// Serving the earliest day first makes facilities take turns when stock or space is scarce.
fn Planner.relieve_shortages(edit self) {
  // Each shelf waits under a day that's no later than the first on which it can be relieved.
  var waiting = Heap<(Int, ShelfId)>()
  for shelf: ShelfId, _ in @county.shelves { waiting.push((0, shelf), is_sooner) }

  while waiting.pop(is_sooner) is some((day, shelf)) {
    offer = @best_relief(shelf) else continue
    if offer.relieves <= day { @send(offer) }
    waiting.push((offer.relieves, shelf), is_sooner)
  }
}

fn is_sooner(a: (Int, ShelfId), b: (Int, ShelfId)) -> Bool { a < b }

fn Planner.best_relief(self, to: ShelfId) -> Offer? {
  if @standings[to].projected.gaps.is_empty() { return none }
  var best: Offer? = none
  for giver in @shelves_of[@county.shelves[to].item] {
    for spare in @standings[giver].spares { @consider(spare, to, edit best) }
  }

  if best is some(offer) and offer.relieves < @county.period_end { offer } else { none }
}

// Moves cartons that would be wasted to shelves that will use them first, even if those aren't
// short.
fn Planner.prevent_waste(edit self) {
  batches = List.filled_by(@county.batches.size, at => BatchId(at))
  for batch in batches.sorted_by(each => @county.batches[each].expired) {
    while @best_rescue(batch) is some(offer) { @send(offer) }
  }
}

fn Planner.best_rescue(self, batch: BatchId) -> Offer? {
  from = @county.batches[batch].shelf
  spare =
    try @standings[from].spares.first_where(each => each.batch == batch and each.waste_saved > 0)
  var best: Offer? = none
  for to in @shelves_of[@county.shelves[from].item] { @consider(spare, to, edit best) }

  best
}

// Replaces `best` if there's a better way, within the rules, to send this carton to this shelf.
fn Planner.consider(self, spare: Spare, to: ShelfId, edit best: Offer?) {
  giver = @county.shelves[@county.batches[spare.batch].shelf]
  receiver = @county.shelves[to]
  if giver.facility == receiver.facility { return }

  storage = @county.items[giver.item].storage
  for route in @timetable.routes(
    giver.facility,
    receiver.facility,
    ride => @decided.has_room(ride, storage),
  ) {
    short_on = @standings[to].projected.next_shortage(receiver.usage, route.ready(@county))
    offer = Offer { spare, to, route, relieves: short_on else @county.period_end }
    if best is some(other) and other.rank(@county) <= offer.rank(@county) { continue }
    if @receiver_after(offer).uses_what_it_receives(@county)
        and @giver_after(offer).keeps_what_it_needs(@county) {
      best = offer
    }
  }
}

// The lowest is the best. So a carton changes vehicles only if that relieves a shortage sooner or
// saves more waste than any direct ride would.
fn Offer.rank(self, county: County) -> (Int, Int, Bool, Int, Int) {
  changes_vehicles = @route.onward is not none
  (@relieves, -@spare.waste_saved, changes_vehicles, @spare.batch.expired, @route.ready(county))
}

fn Planner.giver_after(self, offer: Offer) -> Stock {
  batch = offer.spare.batch
  var giver = without_carton(@county, @standings[@county.batches[batch].shelf].stock, batch)
  giver.note_departure(offer.route.departure(@county))
  giver
}

fn Planner.receiver_after(self, offer: Offer) -> Stock {
  var receiver = @standings[offer.to].stock
  receiver.receive(offer.carton(@county))
  receiver
}

fn Offer.carton(self, county: County) -> Lot {
  county.batches[@spare.batch].lot(@to.item.units_per_carton, @route.ready(county))
}

fn Planner.send(edit self, offer: Offer) {
  @decided.send_carton(offer.spare.batch, offer.to, offer.route)
  for changed in [@giver_after(offer), @receiver_after(offer)] {
    @standings[changed.shelf] = Standing(@county, changed)
  }
}

fn Standing.new(county: County, held: Stock) -> Standing {
  var spares = List<Spare>()
  for at, batch in held.shelf.batches {
    if held.kept[at].units < held.shelf.item.units_per_carton { continue }

    // What can't be spared today can't be spared on a later day either.
    var giver = without_carton(county, held, batch)
    giver.note_departure(0)
    if giver.keeps_what_it_needs(county) {
      spares.push(Spare { batch, waste_saved: waste(county, held) - waste(county, giver) })
    }
  }

  Standing {
    stock: held,
    projected: project(held.lots(), held.shelf.usage, county.period_end),
    spares,
  }
}

fn without_carton(county: County, take held: Stock, batch: BatchId) -> Stock {
  at = held.shelf.batches.find(batch) else panic("a batch is on its own shelf")
  held.kept[at].units -= held.shelf.item.units_per_carton
  held
}

// The units that expire unused in the period. Lots that expire later are used after these, so they
// make no difference.
fn waste(county: County, held: Stock) -> Int {
  expiring = held.lots().filter(lot => lot.expired <= county.period_end)
  project(expiring, held.shelf.usage, county.period_end).unused.sum()
}
