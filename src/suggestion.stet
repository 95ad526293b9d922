// Suggests moves that make machines whole, on top of those that are planned already.
import ./catalog { Design }
import ./donors { Access, access_to_fill, access_to_take, available_parts, spares_working_machines }
import ./layout { PartId, Spot }
import ./matching {
  Cost, CoverId, Machine, MachineId, Need, NeedId, Offer, OfferId, Problem, StockId,
}
import ./search
import ./workshop { Workshop }

pub data Move { part: PartId, to: Spot }

// Mends as many of the `wanted` machines as the search can, in as little time as it can.
pub fn suggest(shop: Workshop, wanted: [Text]) -> List<Move> {
  claim every move in result { spares_working_machines(shop, move.part) }

  parts = available_parts(shop)
  var moves = List<Move>()
  for (offer, spot) in choose(shop, parts, wanted) {
    moves.push(Move { part: parts[offer], to: spot })
  }

  moves
}

pub fn plan_moves(edit shop: Workshop, moves: [Move]) {
  for move in moves { shop.plan_move(move.part, :slot(move.to)) }
}

// Returns positions in `parts`, each with the slot that it should go to.
fn choose(shop: Workshop, parts: [PartId], wanted: [Text]) -> List<(Int, Spot)> {
  var builder = Builder {}
  for part in parts { builder.add_offer(shop, part) }
  broken = wanted.filter(tag => not shop.is_whole(tag, :planned))
  for tag in broken {
    for kind in shop.faults(tag, :planned) { builder.add_need(shop, Spot { machine: tag, kind }) }
  }

  machines = broken.map(tag => builder.machine(tag))
  suppliers = search.best_suppliers(builder.problem, machines)
  var chosen = List<(Int, Spot)>()
  for at, spot in builder.spots {
    if suppliers[NeedId.at(builder.problem.needs, at)] is some(offer) {
      chosen.push((Int(offer), spot))
    }
  }

  chosen
}

// Numbers the workshop's machines, designs and covers as they come up.
type Builder {
  problem: Problem = Problem {},
  machines: Map<Text, MachineId> = Map(),
  stocks: Map<Design, StockId> = Map(),
  covers: Map<Spot, CoverId> = Map(),
  spots: List<Spot> = [],  // one for each need
}

fn Builder.add_offer(edit self, shop: Workshop, part: PartId) {
  donor = if shop.place(part, :today) is :slot(spot) { some(@machine(spot.machine)) } else { none }
  cost = @cost(access_to_take(shop, part))
  @problem.offers.push(Offer { donor, cost })
  offer = OfferId.at(@problem.offers, @problem.offers.size - 1)
  if donor is some(machine) { @problem.machines[machine].offers.push(offer) }
  stock = @stock(shop.part(part).design)
  @problem.stocks[stock].push(offer)
}

// Every offer has to be added first, so that its stock is known.
fn Builder.add_need(edit self, shop: Workshop, spot: Spot) {
  machine = @machine(spot.machine)
  stocks = @stocks.filter_map((design, stock) => if shop.takes(:slot(spot), design) {
    some(stock)
  } else {
    none
  })

  cost = @cost(access_to_fill(shop, spot))
  @problem.needs.push(Need { machine, stocks, cost })
  @problem.machines[machine].needs.push(NeedId.at(@problem.needs, @problem.needs.size - 1))
  @spots.push(spot)
}

fn Builder.machine(edit self, tag: Text) -> MachineId {
  @machines.get_or_insert_by(tag, () => {
    @problem.machines.push(Machine {})
    MachineId.at(@problem.machines, @problem.machines.size - 1)
  })
}

fn Builder.stock(edit self, design: Design) -> StockId {
  @stocks.get_or_insert_by(design, () => {
    @problem.stocks.push([])
    StockId.at(@problem.stocks, @problem.stocks.size - 1)
  })
}

fn Builder.cost(edit self, access: Access) -> Cost {
  var covers = List<CoverId>()
  for (spot, minutes) in access.clearing {
    covers.push(@covers.get_or_insert_by(spot, () => {
      @problem.cover_minutes.push(minutes)
      CoverId.at(@problem.cover_minutes, @problem.cover_minutes.size - 1)
    }))
  }

  Cost { covers, own_minutes: access.own_minutes }
}
