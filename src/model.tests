// A slow model of a county, written from the spec. It hands out one unit at a time, day by day, and
// calls none of the program's code.
import random

pub const period = 20
pub const facility_count = 4
const last_expiry = 40
const batch_numbers = 4

// The last day of goods that never expire, or whose expiry is left blank.
pub const no_expiry = 1_000_000

pub type Storage = ordinary | chilled

pub data Product { carton_size: Int, storage: Storage }

// A row of usage.csv.
pub data Rate { facility: Int, item: Int, units: Int, days: Int }

// A delivery has no batch number.
pub data Goods { facility: Int, item: Int, number: Int?, units: Int, first_day: Int, last_day: Int }

// Each leg has its ordinary space and then its cold space. Journeys on other days may share a name.
pub data Journey { name: Int, driver: Int, day: Int, stops: List<Int>, space: List<[Int; 2]> }

// A row of prices.csv.
pub data Terms { price: Int, lead_days: Int, priority: Int }

// `needs` has the day of each unit that's needed, by facility and item.
pub data World {
  hospital: Int,
  items: List<Product>,
  rates: List<Rate> = [],
  batches: List<Goods> = [],
  deliveries: List<Goods> = [],
  journeys: List<Journey> = [],
  terms: Map<Int, Terms> = Map(),
  budget: Int = 0,
  keep: Int? = none,
  needs: Map<(Int, Int), List<Int>> = Map(),
}

// One carton of a batch that leaves or reaches a facility.
pub data Handover { batch: Int, facility: Int, day: Int }

// The part of a journey between two of its stops.
pub data Lift { journey: Int, start: Int, end: Int }

// One carton that's bought. It has no lift if it stays at the hospital.
pub data Purchase { item: Int, facility: Int, lift: Lift? }

// `aboard` has the item of each carton, by journey, leg and kind of space. `too_dear` has each
// carton that would have been bought next, but cost more than was left.
pub data Moves {
  given: List<Handover> = [],
  received: List<Handover> = [],
  bought: List<Purchase> = [],
  too_dear: List<Purchase> = [],
  aboard: Map<(Int, Int, Storage), List<Int>> = Map(),
}

// The day of each unit that was handed out and of each that was missing, and what was thrown away.
pub data Fate { met: List<Int> = [], missed: List<Int> = [], wasted: List<Goods> = [] }

pub fn Fate.in_period(self) -> Fate {
  Fate {
    met: @met.filter(day => day < period),
    missed: @missed.filter(day => day < period),
    wasted: @wasted.filter(goods => goods.last_day < period),
  }
}

pub fn Fate.units_wasted(self) -> Int { @wasted.sum(goods => goods.units) }

pub fn draw(seed: u64) -> World {
  var rng = random.new(seed)
  items = List.filled_by(rng.between(2, 5), _ => Product {
    carton_size: rng.between(1, 6),
    storage: if rng.chance(0.5) { :ordinary } else { :chilled },
  })

  var world = World { hospital: rng.below(facility_count), items }
  world.draw_rates(edit rng)
  for _ in 0..rng.below(10 * items.size) { world.draw_batch(edit rng) }
  for _ in 0..rng.below(6 * items.size) { world.draw_delivery(edit rng) }
  for _ in 0..rng.below(16) { world.draw_journey(edit rng) }
  for item in 0..items.size {
    if rng.chance(0.25) { world.draw_two_kinds_of_spare(edit rng, item) }
  }

  if rng.chance(0.7) { world.draw_shuttle(edit rng) }
  world.draw_terms(edit rng)
  world.budget = rng.below(200)
  world.needs = Map.of(world.rates, rate => ((rate.facility, rate.item), world.days_of_need(rate)))
  world
}

// The days to keep end among the later deliveries, or after them and around the last expiry.
pub fn draw_with_keep(seed: u64) -> World {
  var rng = random.new(~seed)
  World { ..draw(seed), keep: period + rng.below(if rng.chance(0.5) { 5 } else { 30 }) }
}

// There's little stock or money, and one trip with a place or two, which cheap and dear cartons
// compete for.
pub fn draw_scarce(seed: u64) -> World {
  var rng = random.new(~seed)
  var world = World { ..draw(seed), budget: rng.below(20) }
  world.batches.truncate(rng.below(3))
  stops = List.filled_by(3, at => (world.hospital + at) % facility_count)
  space = List.filled_by(2, _ => [rng.between(1, 2), 1])
  world.journeys = [Journey { name: 0, driver: 0, day: rng.between(3, 10), stops, space }]
  for edit item in world.items {
    if rng.chance(0.7) { item.storage = :ordinary }
  }

  for _, edit terms in world.terms {
    terms.price = if rng.chance(0.5) { 1 } else { rng.between(2, 30) }
  }

  world
}

// The rows are in no order, and some facilities have none for an item.
fn World.draw_rates(edit self, edit rng: random.Rng) {
  for facility in 0..facility_count {
    for item in 0..@items.size {
      days = rng.between(1, 30)
      units = rng.below(6) * rng.below(days + 2) / 2
      @rates.push(Rate { facility, item, units, days })
    }
  }

  rng.shuffle(edit @rates)
  @rates.truncate(@rates.size - rng.below(4))
}

// A batch number that's at two facilities usually has one expiry, but nothing makes sure of that.
fn World.draw_batch(edit self, edit rng: random.Rng) {
  var batch = Goods { ..@draw_goods(edit rng, 0, -2), number: rng.below(batch_numbers) }
  namesakes = @batches.filter(other => other.item == batch.item and other.number == batch.number)
  if namesakes.any(other => other.facility == batch.facility) { return }
  if namesakes.first() is some(other) and rng.chance(0.8) { batch.last_day = other.last_day }
  @batches.push(batch)
}

fn World.draw_delivery(edit self, edit rng: random.Rng) {
  day = rng.between(-3, 30)
  due = @draw_goods(edit rng, day, day)
  @deliveries.push(due)
  if rng.chance(0.1) { @deliveries.push(due) }
}

// A shelf has stock that's spare only because a delivery is coming, and stock that will expire
// anyway. Chance alone seldom puts the two together.
fn World.draw_two_kinds_of_spare(edit self, edit rng: random.Rng, item: Int) {
  rate = @rates
      .filter(row => row.item == item and row.units > 0)
      .min_by(row => row.units * period / row.days)
    else return
  lasting = Goods {
    facility: rate.facility,
    item,
    number: batch_numbers,
    units: 50,
    first_day: 0,
    last_day: no_expiry,
  }

  @batches.push(lasting)
  @batches.push(Goods { ..lasting, number: batch_numbers + 1, last_day: rng.between(10, 18) })
  @deliveries.retain(due => due.facility != lasting.facility or due.item != item)
  @deliveries.push(Goods { ..lasting, number: none, first_day: rng.between(2, 10) })
}

fn World.draw_goods(self, edit rng: random.Rng, first_day: Int, soonest_expiry: Int) -> Goods {
  rate = @rates[rng.below(@rates.size)]
  Goods {
    facility: rate.facility,
    item: rate.item,
    number: none,
    units: rng.between(1, 50),
    first_day,
    last_day: if rng.chance(0.2) { no_expiry } else { rng.between(soonest_expiry, last_expiry) },
  }
}

fn World.draw_journey(edit self, edit rng: random.Rng) {
  (day, legs) = (rng.between(-1, period), rng.between(1, 4))
  @journeys.push(Journey {
    name: @journeys.count(other => other.day == day),
    driver: rng.below(3),
    day,
    stops: List.filled_by(legs + 1, _ => if rng.chance(0.3) {
      @hospital
    } else {
      rng.below(facility_count)
    }),
    space: List.filled_by(legs, _ => [rng.below(5), rng.below(4)]),
  })
}

// A journey that goes from the hospital to one facility twice, which chance alone seldom gives.
fn World.draw_shuttle(edit self, edit rng: random.Rng) {
  @draw_journey(edit rng)
  (hospital, other) = (@hospital, rng.below(facility_count))
  edit journey = @journeys[@journeys.size - 1]
  journey.stops = [hospital, other, hospital, other]
  journey.space = List.filled_by(3, _ => [rng.between(1, 2), rng.between(1, 2)])
}

fn World.draw_terms(edit self, edit rng: random.Rng) {
  for item in 0..@items.size {
    if rng.chance(0.15) { continue }
    @terms[item] = Terms {
      price: rng.between(1, 9),
      lead_days: rng.below(if rng.chance(0.2) { period + 2 } else { 5 }),
      priority: rng.between(1, 2),
    }
  }
}

// This goes on past the last expiry, until it would have used up all that never expires.
fn World.days_of_need(self, rate: Rate) -> List<Int> {
  var lasting = (@batches + @deliveries)
    .filter(goods => goods.item == rate.item and goods.last_day == no_expiry)
    .sum(goods => goods.units)
  var days = List<Int>(), day = 0
  while rate.units > 0 and lasting >= 0 {
    while days.size * rate.days < (day + 1) * rate.units {
      days.push(day)
      if day > last_expiry { lasting -= 1 }
    }

    day += 1
  }

  days
}

pub fn World.fate(self, moves: Moves, facility: Int, item: Int) -> Fate {
  var goods = @batches + @deliveries.filter(due => due.first_day >= 0)
  for carton in moves.given {
    goods[carton.batch].units -= @items[@batches[carton.batch].item].carton_size
  }

  for carton in moves.received {
    batch = @batches[carton.batch]
    units = @items[batch.item].carton_size
    goods.push(Goods { ..batch, facility: carton.facility, units, first_day: carton.day + 1 })
  }

  goods.append(moves.bought.map(carton => @goods_of(carton)))
  goods.retain(held => held.facility == facility and held.item == item)
  goods.sort_by(held => held.last_day)
  var outcome = Fate {}
  for day in @needs.get((facility, item)) else [] {
    usable = goods.find_where(held => held.units > 0 and held.first_day <= day <= held.last_day)
    if usable is some(at) {
      goods[at].units -= 1
      outcome.met.push(day)
    } else {
      outcome.missed.push(day)
    }
  }

  outcome.wasted = goods.filter(held => held.units > 0)
  outcome
}

pub fn World.broken_rule(self, moves: Moves) -> Str? {
  for (journey, leg, storage), cartons in moves.aboard {
    if cartons.size > @journeys[journey].space[leg][Int(storage)] {
      return "a vehicle has no such space"
    }
  }

  for at, batch in @batches {
    cartons = moves.given.count(carton => carton.batch == at)
    if cartons * @items[batch.item].carton_size > batch.units { return "units were created" }
  }

  // From the day that a carton leaves, the giver does as well as if it had stopped giving then.
  for carton in moves.given {
    item = @batches[carton.batch].item
    coming = @deliveries.filter(
      due => due.facility == carton.facility and due.item == item and due.first_day > carton.day
    )
    gone = moves.given.filter(other => other.day < carton.day)
    before = @fate(Moves { given: gone }, carton.facility, item).missed
    after = @fate(Moves { given: moves.given }, carton.facility, item).missed
    for day in after {
      is_enough = coming.is_empty() and @keep is some(days) and days <= day
      is_protected = day < period or (coming.all(due => day < due.first_day) and not is_enough)
      if is_protected and after.count(other => other == day) > before.count(other => other == day) {
        return "a facility gave what it needs"
      }
    }
  }

  for carton in moves.received {
    item = @batches[carton.batch].item
    without = @fate(Moves { given: moves.given }, carton.facility, item)
    if @fate(Moves { ..moves, bought: [] }, carton.facility, item).wasted != without.wasted {
      return "a carton added to waste"
    }
  }

  if @cost(moves) > @budget { return "the order costs more than the budget" }
  for at, carton in moves.bought {
    fewer = Moves { ..moves, bought: moves.bought[..at] + moves.bought[at + 1..] }
    if @fate(moves, carton.facility, carton.item).in_period().missed.size
        >= @fate(fewer, carton.facility, carton.item).in_period().missed.size {
      return "a bought carton lessens no shortage"
    }
  }

  none
}

// The units that the whole county misses or wastes in the period.
pub fn World.loss(self, moves: Moves) -> Int {
  var units = 0
  for facility in 0..facility_count {
    for item in 0..@items.size {
      outcome = @fate(moves, facility, item).in_period()
      units += outcome.missed.size + outcome.units_wasted()
    }
  }

  units
}

data Way { from: Int, to: Int, leaves: Int, arrives: Int, legs: List<(Int, Int)> }

fn World.ways(self) -> List<Way> {
  var direct = List<Way>()
  for at, journey in @journeys {
    if not 0 <= journey.day < period { continue }
    for end, to in journey.stops {
      for start, from in journey.stops[..end] {
        if from == to { continue }  // A carton that comes back hasn't been given away yet.
        legs = List.filled_by(end - start, leg => (at, start + leg))
        direct.push(Way { from, to, leaves: journey.day, arrives: journey.day, legs })
      }
    }
  }

  direct + direct.flat_map(first => {
    direct
      .filter(
        second => first.to == @hospital
          and second.from == @hospital
          and first.arrives < second.leaves
      )
      .map(second => Way {
        ..second,
        from: first.from,
        leaves: first.leaves,
        legs: first.legs + second.legs,
      })
  })
}

// Every way to send one more carton, whether or not it keeps the rules.
pub fn World.with_one_more(self, moves: Moves) -> List<Moves> {
  var all = List<Moves>()
  for way in @ways() {
    for at, batch in @batches {
      if way.from != batch.facility or way.to == way.from { continue }
      var more = moves
      more.given.push(Handover { batch: at, facility: way.from, day: way.leaves })
      more.received.push(Handover { batch: at, facility: way.to, day: way.arrives })
      for (journey, leg) in way.legs {
        more.aboard.get_or_insert((journey, leg, @items[batch.item].storage), []).push(batch.item)
      }

      all.push(more)
    }
  }

  all
}

fn World.goods_of(self, carton: Purchase) -> Goods {
  Goods {
    facility: carton.facility,
    item: carton.item,
    number: none,
    units: @items[carton.item].carton_size,
    first_day: if carton.lift is some(lift) {
      @journeys[lift.journey].day + 1
    } else {
      @terms[carton.item].lead_days
    },
    last_day: no_expiry,
  }
}

pub fn World.cost(self, moves: Moves) -> Int {
  moves.bought.sum(carton => @terms[carton.item].price)
}

// Every lift with room that a carton could take once it's due.
fn World.lifts(self, moves: Moves, facility: Int, item: Int) -> List<Lift> {
  storage = @items[item].storage
  var all = List<Lift>()
  for at, journey in @journeys {
    if not @terms[item].lead_days < journey.day < period { continue }
    for start, from in journey.stops {
      if from != @hospital { continue }
      for leg in start..journey.space.size {
        taken = moves.aboard.get((at, leg, storage))?.size else 0
        if taken >= journey.space[leg][Int(storage)] { break }
        if journey.stops[leg + 1] == facility {
          all.push(Lift { journey: at, start, end: leg + 1 })
        }
      }
    }
  }

  all
}

// The earliest day of shortage that one more carton can reach, and that carton.
pub fn World.next_purchase(self, moves: Moves, facility: Int, item: Int) -> (Int, Purchase)? {
  due = (try @terms.get(item)).lead_days
  lifts = @lifts(moves, facility, item)
  for day in @fate(moves, facility, item).in_period().missed {
    if facility == @hospital {
      if due <= day { return (day, Purchase { item, facility, lift: none }) }
      continue
    }

    lift = lifts
        .filter(each => @journeys[each.journey].day < day)
        .min_by(
          each => (-@journeys[each.journey].day, each.end - each.start, each.journey, each.start)
        )
      else continue
    return (day, Purchase { item, facility, lift })
  }

  none
}

// Adds the order to these transfers. It looks at every shelf again for each carton.
pub fn World.with_order(self, take moves: Moves) -> Moves {
  loop {
    var choices = List<((Int, Int, Int), Purchase)>()
    for row, rate in @rates {
      (day, carton) = @next_purchase(moves, rate.facility, rate.item) else continue
      choices.push(((@terms[rate.item].priority, day, row), carton))
    }

    in_turn = choices.sorted_by(choice => choice.0).map(choice => choice.1)
    left = @budget - @cost(moves)
    passed = in_turn.find_where(carton => @terms[carton.item].price <= left) else in_turn.size
    moves.too_dear.extend(in_turn[..passed])
    chosen = in_turn.get(passed) else return moves
    moves.bought.push(chosen)
    lift = chosen.lift else continue
    for leg in lift.start..lift.end {
      moves.aboard.get_or_insert((lift.journey, leg, @items[chosen.item].storage), [])
        .push(chosen.item)
    }
  }
}
