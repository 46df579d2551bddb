// Why a Stock that follows the transfers can stand for them.
part of stock

pub proof fn checks_are_the_rules(held: Stock, county: County, transfers: [Transfer]) {
  require follows(held, county, transfers), Int(held.shelf) < county.shelves.size
  claim daily.is_part_of(supplies_of(held.staying), supplies_of(held.staying_or_late))
  claim daily.is_part_of(
    supplies_of(held.staying_or_late),
    rules.staying_at(county, [], held.shelf),
  )
  claim if is_never_shorter(held, county) { rules.gives_only_spare(county, transfers, held.shelf) }
  claim wastes_no_more(held, county) == rules.uses_in_time(county, transfers, held.shelf)

  daily.alike_add_no_waste(
    supplies_of(held.staying),
    supplies_of(held.received),
    rules.received_by(county, transfers, held.shelf),
    county.shelves[held.shelf].usage,
  )
}

pub proof fn still_follows(
  held: Stock,
  county: County,
  before: [Transfer],
  now: [Transfer],
  carton: Transfer,
) {
  require are_linked(county.shelves, county.batches), Int(held.shelf) < county.shelves.size
  require plan.adds_carton(before, now, carton)
  require if rules.is_from(county, carton, held.shelf) or carton.to == held.shelf {
    follows(held, county, before + [carton])
  } else {
    follows(held, county, before)
  }

  claim follows(held, county, now)

  rules.carton_moves(county, before, carton, held.shelf)
  rules.carton_moves(county, rules.early_ones(county, before), carton, held.shelf)
  rules.carton_joins(county, before, now, carton, held.shelf)
}
