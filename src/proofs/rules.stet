// What one more carton does to each shelf.
part of rules

// The rules hold at the two shelves that this carton goes between.
pub spec fn may_add(county: County, transfers: [Transfer], carton: Transfer) -> Bool {
  opaque

  batch = county.batches.get(Int(carton.batch)) else return false
  batch.shelf != carton.to
    and gives_only_spare(county, transfers + [carton], batch.shelf)
    and uses_in_time(county, transfers + [carton], carton.to)
}

proof fn all_stays(county: County, transfers: [Transfer], id: ShelfId) {
  require are_linked(county.shelves, county.batches)
  claim if every transfer in transfers { not is_from(county, transfer, id) } {
    staying_at(county, transfers, id) == staying_at(county, [], id)
  }
}

pub proof fn carton_moves(county: County, transfers: [Transfer], carton: Transfer, id: ShelfId) {
  require are_linked(county.shelves, county.batches), Int(id) < county.shelves.size

  spec was = staying_at(county, transfers, id)
  spec now = staying_at(county, transfers + [carton], id)
  claim now.size == was.size
  claim every at, supply in was {
    now[at]
      == if county.shelves[id].batches.get(at) == carton.batch {
        Supply { ..supply, units: supply.units - cartons_of(county, carton).units }
      } else {
        supply
      }
  }

  claim if not is_from(county, carton, id) { now == was }
  claim received_by(county, transfers + [carton], id)
    == if carton.to == id {
      received_by(county, transfers, id) + [cartons_of(county, carton)]
    } else {
      received_by(county, transfers, id)
    }
}

pub proof fn receives_next(had: [Supply], county: County, transfers: [Transfer], done: Int) {
  require 0 <= done < transfers.size
  require daily.are_alike(had, received_by(county, transfers[..done], transfers[done].to))
  claim daily.are_alike(
    had + [cartons_of(county, transfers[done])],
    received_by(county, transfers[..done + 1], transfers[done].to),
  )
}

// It makes no difference whether a carton joins a transfer or gets one of its own.
pub proof fn carton_joins(
  county: County,
  before: [Transfer],
  after: [Transfer],
  carton: Transfer,
  id: ShelfId,
) {
  require plan.adds_carton(before, after, carton)
  claim staying_at(county, after, id) == staying_at(county, before + [carton], id)
  claim staying_at(county, early_ones(county, after), id)
    == staying_at(county, early_ones(county, before + [carton]), id)
  claim daily.are_alike(received_by(county, after, id), received_by(county, before + [carton], id))
  claim every transfer in after {
    any other in before + [carton] {
      other.batch == transfer.batch and other.route == transfer.route
    }
  }
}

pub proof fn stays_unharmed(
  county: County,
  before: [Transfer],
  after: [Transfer],
  carton: Transfer,
  id: ShelfId,
) {
  require are_linked(county.shelves, county.batches), Int(id) < county.shelves.size
  require plan.adds_carton(before, after, carton), may_add(county, before, carton)
  require gives_only_spare(county, before, id), uses_in_time(county, before, id)
  require every supply in staying_at(county, after, id) { supply.units >= 0 }
  claim gives_only_spare(county, after, id)
  claim uses_in_time(county, after, id)

  more = before + [carton]
  usage = county.shelves[id].usage
  staying = staying_at(county, more, id)
  carton_moves(county, before, carton, id)
  carton_moves(county, early_ones(county, before), carton, id)
  carton_joins(county, before, after, carton, id)
  daily.giving_adds_no_waste(
    staying,
    staying_at(county, before, id),
    received_by(county, before, id),
    usage,
  )
  daily.alike_add_no_waste(
    staying,
    received_by(county, after, id),
    received_by(county, more, id),
    usage,
  )
}
