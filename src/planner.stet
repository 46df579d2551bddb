// Decides the transfers, a carton at a time. Each goes to the earliest shortage that one can reach.
// Space that's left then goes to cartons that would otherwise expire.
import ./county { BatchId, County, FacilityId, ItemId, ShelfId, are_linked }
import ./plan { Plan, Transfer }
import ./daily
import ./rules
import ./projection { Day, Lot, Projection, project }
import ./routes { Route, Timetable }
import ./stock { Stock }
import ./waiting_line { WaitingLine }

// A batch that may have a carton to give, and the waste in the period that giving it would prevent.
data Spare { batch: BatchId, from: FacilityId, waste_saved: Int }

// A shelf under the plan so far. `projected` is worked out from `stock`, for the period.
data Standing { stock: Stock, projected: Projection }

// A carton that could be sent. `relieves` is the first day of shortage that it would cover, or the
// period's end if there's none.
data Offer { spare: Spare, to: ShelfId, route: Route, relieves: Int }

spec fn as_transfer(offer: Offer) -> Transfer {
  Transfer { batch: offer.spare.batch, to: offer.to, route: offer.route, cartons: 1 }
}

type Planner {
  county: read County,
  timetable: Timetable,
  shelves_of: SideTable<ItemId, List<ShelfId>>,
  decided: Plan,
  standings: SideTable<ShelfId, Standing>,
  spares: SideTable<ItemId, List<Spare>>,  // those that save the most waste first
}
  claim identical(@county, @decided.county) and are_linked(@county.shelves, @county.batches)

  // Both rules hold after every carton.
  claim rules.harms_nobody(@county, @decided.transfers)

  // The stock that cartons are judged by is never out of date.
  claim @standings.items.size == @county.shelves.size
  claim every at, standing in @standings.items {
    Int(standing.stock.shelf) == at and stock.follows(standing.stock, @county, @decided.transfers)
  }

pub fn make_plan(county: County) -> Plan {
  proved require are_linked(county.shelves, county.batches)
  claim identical(result.county, county)

  // **No facility gives away what it needs, and cartons are used before they expire.**
  claim rules.harms_nobody(county, result.transfers)

  var planner = Planner(county)

  // A shelf that has given a carton away may now be able to use another, so this goes round again.
  loop {
    sent = planner.decided.carton_count()
    planner.relieve_shortages()
    planner.prevent_waste()
    if planner.decided.carton_count() == sent { break }
  }

  planner.decided
}

fn Planner.new(county: County) -> Planner {
  proved require are_linked(county.shelves, county.batches)

  var shelves_of = SideTable<ItemId, List<ShelfId>>.filled(county.items, [])
  for id: ShelfId, shelf in county.shelves { shelves_of[shelf.item].push(id) }

  decided = Plan(county)
  standings = SideTable<ShelfId, Standing>.filled_by(
    stock.after(decided).items,
    held => Standing(county, held),
  )
  spares = SideTable<ItemId, List<Spare>>.filled_by(shelves_of.items, shelves => {
    shelves
      .flat_map(shelf => spares_of(county, standings[shelf].stock))
      .sorted_by(spare => spare.order())
  })

  Planner { county, timetable: Timetable(county), shelves_of, decided, standings, spares }
}

// Serving the earliest day first makes facilities take turns when stock or space is scarce.
fn Planner.relieve_shortages(edit self) {
  var waiting = WaitingLine()
  for shelf: ShelfId, _ in @county.shelves { waiting.join(shelf) }

  while waiting.next() is some(turn) {
    offer = @best_relief(turn.shelf) else continue
    if offer.relieves <= turn.day { @send(offer) }
    waiting.put_back(turn, offer.relieves)
  }
}

fn Planner.best_relief(self, to: ShelfId) -> Offer? {
  claim if result is some(offer) {
    rules.may_add(@county, @decided.transfers, as_transfer(offer))
  }

  soonest = try @soonest_relief(to)
  var best: Offer? = none
  for spare in @spares[@county.shelves[to].item] {
    // Finding routes takes most of the time, so this stops once no carton can outrank the best.
    if best is some(other)
        and other.relieves == soonest
        and other.spare.waste_saved > spare.waste_saved {
      break
    }

    @consider(spare, to, edit best)
  }

  if best is some(offer) and offer.relieves < @county.period_end { offer } else { none }
}

// The shelf's first day of shortage after any vehicle with room has called.
fn Planner.soonest_relief(self, to: ShelfId) -> Int? {
  shelf = @county.shelves[to]
  storage = @county.items[shelf.item].storage
  ready =
    try @timetable.soonest_ready(shelf.facility, ride => @decided.free.has_room(ride, storage))
  @standings[to].projected.next_shortage(shelf.usage, ready)
}

// Moves cartons that would be wasted to shelves that will use them first, even if those aren't
// short.
fn Planner.prevent_waste(edit self) {
  batches = List.filled_by(@county.batches.size, at => BatchId(at))
  for batch in batches.sorted_by(each => @county.batches[each].expired) {
    while @best_rescue(batch) is some(offer) { @send(offer) }
  }
}

fn Planner.best_rescue(self, batch: BatchId) -> Offer? {
  claim if result is some(offer) {
    rules.may_add(@county, @decided.transfers, as_transfer(offer))
  }

  item = @county.shelves[@county.batches[batch].shelf].item
  spare = try @spares[item].first_where(each => each.batch == batch and each.waste_saved > 0)
  var best: Offer? = none
  for to in @shelves_of[item] { @consider(spare, to, edit best) }

  best
}

// Replaces `best` if there's a better way, within the rules, to send this carton to this shelf.
fn Planner.consider(self, spare: Spare, to: ShelfId, edit best: Offer?) {
  claim if best is some(offer) {
    best == old best or rules.may_add(@county, @decided.transfers, as_transfer(offer))
  }

  receiver = @county.shelves[to]
  if spare.from == receiver.facility { return }

  storage = @county.items[receiver.item].storage
  for route in @timetable.routes(
    spare.from,
    receiver.facility,
    ride => @decided.free.has_room(ride, storage),
  ) {
    short_on = @standings[to].projected.next_shortage(receiver.usage, route.ready(@county))
    offer = Offer { spare, to, route, relieves: short_on else @county.period_end }
    if best is some(other) and other.rank(@county) <= offer.rank(@county) { continue }
    if @allows(offer) { best = offer }
  }
}

fn Planner.allows(self, offer: Offer) -> Bool {
  claim if result {
    rules.may_add(@county, @decided.transfers, as_transfer(offer))
  }

  // The two ends are judged apart, so they have to be different shelves.
  if @county.batches[offer.spare.batch].shelf == offer.to { return false }

  spec more = @decided.transfers + [as_transfer(offer)]
  receiver = @receiver_after(offer)

  // Each end's stock is what the plan would leave with this carton, so checking it checks the rule.
  proof stock.checks_are_the_rules(receiver, @county, more)
  if not receiver.uses_what_it_receives(@county) { return false }

  giver = @giver_after(offer)
  proof stock.checks_are_the_rules(giver, @county, more)
  giver.keeps_what_it_needs(@county)
}

// The lowest is the best. So a carton changes vehicles only if that relieves a shortage sooner or
// saves more waste than any direct ride would.
fn Offer.rank(self, county: County) -> (Int, Int, Bool, Int, Int) {
  changes_vehicles = @route.onward is not none
  (@relieves, -@spare.waste_saved, changes_vehicles, @spare.batch.expired, @route.ready(county))
}

fn Planner.giver_after(self, offer: Offer) -> Stock {
  claim Int(result.shelf) < @county.shelves.size
    and rules.is_from(@county, as_transfer(offer), result.shelf)
  claim if result.shelf != offer.to {
    stock.follows(result, @county, @decided.transfers + [as_transfer(offer)])
  }

  batch = offer.spare.batch
  var giver = @standings[@county.batches[batch].shelf].stock
  giver.give(@county, batch, offer.route.departure(@county))
  proof rules.carton_moves(
    @county,
    rules.early_ones(@county, @decided.transfers),
    as_transfer(offer),
    giver.shelf,
  )
  proof rules.carton_moves(@county, @decided.transfers, as_transfer(offer), giver.shelf)

  // The prover is slow to find these three facts unless it takes them one at a time.
  spec more = @decided.transfers + [as_transfer(offer)]
  prove daily.supplies_of(giver.staying) == rules.staying_at(@county, more, giver.shelf)
  prove daily.supplies_of(giver.staying_or_late)
    == rules.staying_at(@county, rules.early_ones(@county, more), giver.shelf)
  prove stock.knows_departures(giver, @county, more)
  giver
}

fn Planner.receiver_after(self, offer: Offer) -> Stock {
  claim Int(result.shelf) < @county.shelves.size and result.shelf == offer.to
  claim if not rules.is_from(@county, as_transfer(offer), offer.to) {
    stock.follows(result, @county, @decided.transfers + [as_transfer(offer)])
  }

  var receiver = @standings[offer.to].stock
  spec had = daily.supplies_of(receiver.received)
  spec coming = rules.cartons_of(@county, as_transfer(offer))
  prove daily.are_alike(
    had + [coming],
    rules.received_by(@county, @decided.transfers, offer.to) + [coming],
  )
  receiver.receive(offer.carton(@county))
  proof rules.carton_moves(@county, @decided.transfers, as_transfer(offer), offer.to)
  proof rules.carton_moves(
    @county,
    rules.early_ones(@county, @decided.transfers),
    as_transfer(offer),
    offer.to,
  )
  receiver
}

fn Offer.carton(self, county: County) -> Lot {
  claim daily.supplies_of([result]) == [rules.cartons_of(county, as_transfer(self))]

  county.batches[@spare.batch].lot(@spare.batch.shelf.item.units_per_carton, @route.ready(county))
}

fn Planner.send(edit self, offer: Offer) {
  proved require rules.may_add(@county, @decided.transfers, as_transfer(offer))

  spec before = @decided.transfers
  (giver, receiver) = (@giver_after(offer), @receiver_after(offer))
  @decided.send_carton(offer.spare.batch, offer.to, offer.route)
  @standings[giver.shelf] = Standing(@county, giver)
  @standings[receiver.shelf] = Standing(@county, receiver)
  prove every at, standing in @standings.items {
    Int(standing.stock.shelf) == at and stock.follows(standing.stock, @county, @decided.transfers)
  } by {
    stock.still_follows(standing.stock, @county, before, @decided.transfers, as_transfer(offer))
  }

  prove every id: ShelfId {
    if Int(id) < @county.shelves.size {
      rules.gives_only_spare(@county, @decided.transfers, id)
        and rules.uses_in_time(@county, @decided.transfers, id)
    }
  } by {
    prove stock.follows(@standings.items[Int(id)].stock, @county, @decided.transfers)
    rules.stays_unharmed(@county, before, @decided.transfers, as_transfer(offer), id)
  }

  @update_spares(giver)
  @update_spares(receiver)
}

fn Planner.update_spares(edit self, changed: Stock) {
  shelf = @county.shelves[changed.shelf]
  edit spares = @spares[shelf.item]
  spares.retain(spare => spare.from != shelf.facility)
  spares.append(spares_of(@county, changed))
  spares.sort_by(spare => spare.order())
}

fn Standing.new(county: County, held: Stock) -> Standing {
  Standing { stock: held, projected: project(held.lots(), held.shelf.usage, county.period_end) }
}

fn Spare.order(self) -> (Int, BatchId) { (-@waste_saved, @batch) }

fn spares_of(county: County, held: Stock) -> List<Spare> {
  var spares = List<Spare>()
  for at, batch in held.shelf.batches {
    if held.staying[at].units < held.shelf.item.units_per_carton { continue }

    // What can't be spared on day 0 can't be spared on a later day either.
    var giver = copy held
    giver.give(county, batch, 0)
    if giver.keeps_what_it_needs(county) {
      waste_saved = waste(county, held) - waste(county, giver)
      spares.push(Spare { batch, from: held.shelf.facility, waste_saved })
    }
  }

  spares
}

// The units that expire unused in the period. Lots that expire later are used after these, so they
// make no difference.
fn waste(county: County, held: Stock) -> Int {
  expiring = held.lots().filter(lot => lot.expired <= county.period_end)
  project(expiring, held.shelf.usage, county.period_end).unused.sum()
}
