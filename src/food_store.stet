// Which of a food is used first: its stocks, or this year's produce. Stocks are food that was
// carried in or stocked. It matters because a drought can take produce, but not stocks.
//
// granary.stet says how much counts as eaten, and diet.stet turns these weights into energy.
import ./granary { Flow, Weight, grams, known }
import ./units { Kg, Money }

// Of what was taken from a food's store in a season, the part that the household produced this
// year. Only that part depends on the harvest. Stocks that went to seed or storage are left out.
pub data OwnShare { produced: Kg, taken: Kg } where 0 <= produced <= taken

pub fn OwnShare.of_total(self, total: Int) -> Int {
  if @taken == 0 { return 0 }
  total.mul_div(@produced.units, @taken.units, :half_even)
    else panic("a share is at most the whole")
}

// Where a season's meals and sales of a food came from. Of what's `counted` as eaten, all that
// wasn't `bought` or `received` to eat came out of the store.
pub data Sources {
  counted: Kg,
  bought: Kg,
  received: Kg,
  own_share: OwnShare,
  has_unweighed_own_sale: Bool,
}

// The part of a season's `sales` that came from this year's produce. A sale of unknown weight can't
// be shared out, so if it may have been of that produce, they all count.
pub fn Sources.own_sales(self, sales: Money) -> Money {
  if @has_unweighed_own_sale { sales } else { Money.units(@own_share.of_total(sales.units)) }
}

// What's known to be left in a food's store. `produce` is this year's.
data Store { stocks: Weight = 0, produce: Weight = 0 }

// Puts in what a season brought, and takes out its `meals` and other uses. Stocks first meet its
// seed and storage, and are kept back for later seasons' too. The remaining uses take the other
// stocks, then produce, and only then what was kept back. Any more came from nobody knows where, so
// it isn't taken to be produce.
fn Store.draw(edit self, flows: [Flow], season: Size, meals: Kg) -> OwnShare {
  spec from_stocks = result.taken.units - result.produced.units
  spec stocks_left = (old @stocks).units + stocks_gained(flows, season) - from_stocks
  claim @stocks.units == max(stocks_left, 0)
  claim from_stocks == 0 or @produce == 0 or stocks_left >= put_by_after(flows, season)

  spec harvest = produced_by(flows, season) - produced_by(flows, season - 1)
  spec produce_left = (old @produce).units + harvest - result.produced.units
  claim @produce.units == max(produce_left, 0)
  claim produce_left >= 0 or has_unweighed_harvest(flows, season)

  @stocks += known(flows, flow => flow.season == season and flow.event is :carried_in | :stocked)
  @produce += known(flows, flow => flow.season == season and flow.event is :produced)

  put_by =
    min(@stocks, known(flows, flow => flow.season == season and flow.event is :seed | :stored))
  @stocks -= put_by
  kept_back =
    min(@stocks, known(flows, flow => flow.season > season and flow.event is :seed | :stored))

  taken = meals + known(flows, flow => flow.season == season and flow.event.is_set_aside) - put_by
  wanted = max(taken - (@stocks - kept_back), 0)

  // A harvest of unknown size can meet any other use, but it supplies no meals.
  is_enough = meals == 0 and has_unweighed_harvest(flows, season)
  produced = if is_enough { wanted } else { min(wanted, @produce) }
  @produce -= min(@produce, produced)
  @stocks -= min(@stocks, taken - produced)
  OwnShare { produced, taken }
}

// Whether any of what the household had produced by the end of a season is of unknown size.
fn has_unweighed_harvest(flows: [Flow], season: Int) -> Bool {
  flows.any(flow => flow.event is :produced and flow.season <= season and flow.kg is none)
}

// `eaten` is what counts as eaten in each season.
pub fn by_season(flows: [Flow], eaten: [Kg]) -> List<Sources> {
  claim result.size == eaten.size
  claim every at, sources in result {
    sources.counted == eaten[at]
      and sources.bought.units + sources.received.units
        == min(granary.said_acquired(flows, at), sources.counted.units)
  }

  // A poor harvest can take no more than had been harvested.
  claim every at in 0..eaten.size { may_have_produced(flows, at, produce_used(result[..at + 1])) }

  // Stocks that seed or the store will need are never eaten or sold while there's produce to use.
  claim every at in 0..eaten.size { keeps_back(flows, result[..at + 1]) }

  var seasons = List<Sources>(), store = Store {}
  for season, counted in eaten {
    invariant seasons.size == season
    invariant store.stocks.units == max(stocks_after(flows, seasons), 0)
    invariant every at in 0..season { keeps_back(flows, seasons[..at + 1]) }

    spec used_or_left = produce_used(seasons) + store.produce.units

    invariant produced_by(flows, season - 1) <= used_or_left
      and may_have_produced(flows, season - 1, used_or_left)

    (bought, received) = bought_and_received(flows, season, counted)
    own_share = store.draw(flows, season, meals: counted - bought - received)
    had_produce = own_share.produced + store.produce > 0 or has_unweighed_harvest(flows, season)
    has_unweighed_own_sale = had_produce and flows.has(Flow { season, event: :sold, kg: none })
    seasons.push(Sources { counted, bought, received, own_share, has_unweighed_own_sale })
  }

  seasons
}

// How much of what's `counted` as eaten in a season was bought to eat, and how much was received.
fn bought_and_received(flows: [Flow], season: Int, counted: Kg) -> (Kg, Kg) {
  claim result.0.units + result.1.units == min(granary.said_acquired(flows, season), counted.units)

  bought = known(flows, flow => flow.season == season and flow.event is :bought_to_eat)
  received = known(flows, flow => flow.season == season and flow.event is :received_to_eat)
  (min(bought, counted), min(received, max(counted - bought, 0)))
}

// The rest is only for claims, and shares no arithmetic with the code above.

spec fn produce_used(so_far: [Sources]) -> Int { so_far.sum(part => part.own_share.produced.units) }

// Whether the household may have produced this many grams by the end of a season.
spec fn may_have_produced(flows: [Flow], season: Int, weight: Int) -> Bool {
  (any flow in flows { is_produced_by(flow, season) and flow.kg is none })
    or weight <= produced_by(flows, season)
}

spec fn produced_by(flows: [Flow], season: Int) -> Int {
  flows.sum(flow => if is_produced_by(flow, season) { grams(flow) } else { 0 })
}

spec fn is_produced_by(flow: Flow, season: Int) -> Bool {
  flow.event is :produced and flow.season <= season
}

// What came into a season's stocks, less its seed and what it stored.
spec fn stocks_gained(flows: [Flow], season: Int) -> Int {
  flows.sum(flow => {
    if flow.season == season and flow.event is :carried_in | :stocked { grams(flow) } else { 0 }
  })
    - flows.sum(flow => {
      if flow.season == season and flow.event is :seed | :stored { grams(flow) } else { 0 }
    })
}

spec fn put_by_after(flows: [Flow], season: Int) -> Int {
  flows.sum(flow => {
    if flow.season > season and flow.event is :seed | :stored { grams(flow) } else { 0 }
  })
}

// The grams of stocks that these seasons leave, if those met all that wasn't put down to produce.
// It's negative if the last season had too few.
spec fn stocks_after(flows: [Flow], so_far: [Sources]) -> Int {
  OwnShare { produced, taken } = so_far.last()?.own_share else return 0
  at = so_far.size - 1
  max(stocks_after(flows, so_far[..at]), 0)
    + stocks_gained(flows, at)
    - (taken.units - produced.units)
}

// Whether the last of these seasons used only produce, or used it all, or left enough stocks for
// all the seed and storage to come.
spec fn keeps_back(flows: [Flow], so_far: [Sources]) -> Bool {
  OwnShare { produced, taken } = so_far.last()?.own_share else return true
  at = so_far.size - 1
  produced == taken
    or produce_used(so_far) >= produced_by(flows, at)
    or stocks_after(flows, so_far) >= put_by_after(flows, at)
}
