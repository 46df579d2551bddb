// A slow model of a county, written from the spec. It hands out one unit at a time, day by day, and
// calls none of the program's code. Facility 0 is the hospital, and item 1 is chilled.
import random

pub const period = 20
pub const carton_sizes = [5, 3]
pub const facility_count = 4
const last_expiry = 40

// A delivery has no batch number.
pub data Goods { facility: Int, item: Int, number: Int?, units: Int, first_day: Int, last_day: Int }

// `space[leg][item]` is the room for that item's kind of carton.
pub data Journey { day: Int, stops: List<Int>, space: List<[Int; 2]> }

pub data World {
  weekly_use: List<[Int; 2]>,
  batches: List<Goods>,
  deliveries: List<Goods>,
  journeys: List<Journey>,
}

// One carton of a batch that leaves or reaches a facility.
pub data Handover { batch: Int, facility: Int, day: Int }

// `aboard` counts cartons by journey, leg and item.
pub data Moves {
  given: List<Handover> = [],
  received: List<Handover> = [],
  aboard: Map<(Int, Int, Int), Int> = Map(),
}

// The day of each unit that was handed out and of each that was missing, and what was thrown away.
pub data Fate { met: List<Int> = [], missed: List<Int> = [], wasted: List<Goods> = [] }

pub fn Fate.in_period(self) -> Fate {
  Fate {
    met: @met.filter(day => day < period),
    missed: @missed.filter(day => day < period),
    wasted: @wasted.filter(goods => goods.last_day < period),
  }
}

pub fn Fate.units_wasted(self) -> Int { @wasted.sum(goods => goods.units) }

pub fn draw(seed: u64) -> World {
  var rng = random.new(seed)
  World {
    weekly_use: List.filled_by(facility_count, _ => [rng.below(6) * rng.below(5), rng.below(9)]),
    batches: List.filled_by(
      rng.below(12),
      at => draw_goods(edit rng, at, 0, rng.between(-2, last_expiry)),
    ),
    deliveries: List.filled_by(rng.below(12), _ => {
      day = rng.below(30)
      draw_goods(edit rng, none, day, rng.between(day, last_expiry))
    }),
    journeys: List.filled_by(rng.below(16), _ => draw_journey(edit rng)),
  }
}

fn draw_goods(edit rng: random.Rng, number: Int?, first_day: Int, last_day: Int) -> Goods {
  Goods {
    facility: rng.below(facility_count),
    item: rng.below(2),
    number,
    units: rng.between(1, 50),
    first_day,
    last_day,
  }
}

fn draw_journey(edit rng: random.Rng) -> Journey {
  legs = rng.between(1, 4)
  Journey {
    day: rng.between(-1, period),
    stops: List.filled_by(legs + 1, _ => if rng.chance(0.3) {
      0
    } else {
      rng.below(facility_count)
    }),
    space: List.filled_by(legs, _ => [rng.below(5), rng.below(3)]),
  }
}

pub fn World.fate(self, moves: Moves, facility: Int, item: Int) -> Fate {
  var goods = @batches + @deliveries
  for carton in moves.given {
    goods[carton.batch].units -= carton_sizes[@batches[carton.batch].item]
  }

  for carton in moves.received {
    batch = @batches[carton.batch]
    units = carton_sizes[batch.item]
    goods.push(Goods { ..batch, facility: carton.facility, units, first_day: carton.day + 1 })
  }

  goods.retain(held => held.facility == facility and held.item == item)
  goods.sort_by(held => held.last_day)
  var outcome = Fate {}, asked = 0
  for day in 0..=last_expiry {
    while asked * 7 < (day + 1) * @weekly_use[facility][item] {
      asked += 1
      usable = goods.find_where(held => held.units > 0 and held.first_day <= day <= held.last_day)
      if usable is some(at) {
        goods[at].units -= 1
        outcome.met.push(day)
      } else {
        outcome.missed.push(day)
      }
    }
  }

  outcome.wasted = goods.filter(held => held.units > 0)
  outcome
}

pub fn World.broken_rule(self, moves: Moves) -> Str? {
  for (journey, leg, item), cartons in moves.aboard {
    if cartons > @journeys[journey].space[leg][item] { return "a vehicle has no such space" }
  }

  for at, batch in @batches {
    cartons = moves.given.count(carton => carton.batch == at)
    if cartons * carton_sizes[batch.item] > batch.units { return "units were created" }
  }

  for carton in moves.given {
    item = @batches[carton.batch].item
    coming = @deliveries.filter(
      due => due.facility == carton.facility and due.item == item and due.first_day > carton.day
    )
    before = @fate(Moves {}, carton.facility, item).missed
    after = @fate(Moves { given: moves.given }, carton.facility, item).missed
    for day in after {
      is_protected = day < period or coming.all(due => day < due.first_day)
      if is_protected and after.count(other => other == day) > before.count(other => other == day) {
        return "a facility gave what it needs"
      }
    }
  }

  for carton in moves.received {
    item = @batches[carton.batch].item
    without = @fate(Moves { given: moves.given }, carton.facility, item)
    if @fate(moves, carton.facility, item).wasted != without.wasted {
      return "a carton added to waste"
    }
  }

  none
}

// The units that the whole county misses or wastes in the period.
pub fn World.loss(self, moves: Moves) -> Int {
  var units = 0
  for facility in 0..facility_count {
    for item in 0..2 {
      outcome = @fate(moves, facility, item).in_period()
      units += outcome.missed.size + outcome.units_wasted()
    }
  }

  units
}

data Way { from: Int, to: Int, leaves: Int, arrives: Int, legs: List<(Int, Int)> }

fn World.ways(self) -> List<Way> {
  var direct = List<Way>()
  for at, journey in @journeys {
    if not 0 <= journey.day < period { continue }
    for end, to in journey.stops {
      for start, from in journey.stops[..end] {
        if from == to { continue }  // A carton that comes back hasn't been given away yet.
        legs = List.filled_by(end - start, leg => (at, start + leg))
        direct.push(Way { from, to, leaves: journey.day, arrives: journey.day, legs })
      }
    }
  }

  direct + direct.flat_map(first => {
    direct
      .filter(second => first.to == 0 and second.from == 0 and first.arrives < second.leaves)
      .map(second => Way {
        ..second,
        from: first.from,
        leaves: first.leaves,
        legs: first.legs + second.legs,
      })
  })
}

// Every way to send one more carton, whether or not it keeps the rules.
pub fn World.with_one_more(self, moves: Moves) -> List<Moves> {
  var all = List<Moves>()
  for way in @ways() {
    for at, batch in @batches {
      if way.from != batch.facility or way.to == way.from { continue }
      var more = moves
      more.given.push(Handover { batch: at, facility: way.from, day: way.leaves })
      more.received.push(Handover { batch: at, facility: way.to, day: way.arrives })
      for (journey, leg) in way.legs { more.aboard.increment((journey, leg, batch.item)) }
      all.push(more)
    }
  }

  all
}
