// Suggests moves that make machines whole, on top of those that are planned already.
part vetting

import ./catalog { Design }
import ./donors {
  Access, access_to_fill, access_to_take, available_parts, is_available, is_free,
  spares_working_machines, stand_in,
}
import ./layout { PartId, Place, Spot }
import ./matching {
  Cost, CoverId, Machine, MachineId, Need, NeedId, Offer, OfferId, Problem, StockId,
}
import ./search
import ./workshop { Workshop, lies_in }

pub data Move { part: PartId, to: Spot }

// Mends as many of the `wanted` machines as the search can, in as little time as it can.
pub fn suggest(shop: Workshop, wanted: [Text]) -> List<Move> {
  claim every move in result { spares_working_machines(shop, move.part) }
  claim are_repairs(shop, result)

  parts = available_parts(shop)
  var moves = List<Move>()
  for (offer, spot) in choose(shop, parts, wanted) {
    moves.push(Move { part: parts[offer], to: spot })
  }

  if not passes_check(shop, moves) { panic("the search only proposes fair repairs") }
  moves
}

// The moves are checked again, so that they can't be added to a plan that has changed since.
pub fn plan_moves(edit shop: Workshop, moves: [Move]) {
  require passes_check(shop, moves)
  claim succeeds and identical(shop.parts, old shop.parts) and identical(shop.today, old shop.today)

  // Each part ends up in its slot, and each machine that gets one will work.
  claim every move in moves {
    shop.planned.places.get(move.part) == Place.slot(move.to)
      and shop.works(move.to.machine, shop.planned)
  }

  // No machine that gives a part works today, or under the new plan.
  claim every move in moves {
    if shop.today.places.get(move.part) is some(:slot(source)) {
      not shop.works(source.machine, shop.today) and not shop.works(source.machine, shop.planned)
    }
  }

  // Each machine that was going to work still will, and no other good part's plan changes.
  claim every tag: Text {
    if (old shop).works(tag, old shop.planned) { shop.works(tag, shop.planned) }
  }

  claim every id, part in shop.parts {
    if part.condition is :good and every move in moves { move.part != id } {
      shop.planned.places.get(id) == (old shop).planned.places.get(id)
    }
  }

  // A move to a bin that the technician chose still stands.
  claim every id: PartId {
    if (old shop).is_sent_to_bin(id) { shop.keeps(old shop, id) }
  }

  for at, move in moves {
    invariant every id: PartId {
      if (old shop).is_sent_to_bin(id) { shop.keeps(old shop, id) }
    }

    invariant has_made(old shop, shop, moves, at)

    prove every done in moves[..at] {
      done.part != move.part
        and shop.planned.occupant(:slot(move.to)) != done.part
        and not shop.pushed.has(done.part)
    }

    shop.plan_move(move.part, :slot(move.to))
    prove every done in moves[..at] { shop.planned.places.get(done.part) == Place.slot(done.to) }
  }

  proof good_parts_stay(old shop, shop, moves)
  prove every move in moves { shop.works(move.to.machine, shop.planned) } by {
    receiver_works(old shop, shop, moves, move)
  }

  prove every move in moves {
    if shop.today.places.get(move.part) is some(:slot(source)) {
      not shop.works(source.machine, shop.planned)
    }
  } by {
    donor_stays_broken(old shop, shop, moves, move)
  }
}

// Returns positions in `parts`, each with the slot that it should go to.
fn choose(shop: Workshop, parts: [PartId], wanted: [Text]) -> List<(Int, Spot)> {
  broken = wanted.filter(tag => not shop.is_whole(tag, :planned))
  spots =
    broken.flat_map(tag => shop.faults(tag, :planned).map(kind => Spot { machine: tag, kind }))

  // A repair may end a stand-in's move, so the covers that it clears can't be counted on.
  stand_ins = spots.map(spot => stand_in(shop, spot))
  var certain = copy shop
  for id in stand_ins { certain.cancel_move(id else continue) }

  var builder = Builder {}
  for part in parts { builder.add_offer(certain, part) }
  for spot in spots { builder.add_need(certain, spot) }
  for at, id in stand_ins { builder.add_stand_in(certain, at, id else continue) }

  machines = broken.map(tag => builder.machine(tag))
  suppliers = search.best_suppliers(builder.problem, machines)
  var chosen = List<(Int, Spot)>()
  for at, spot in builder.spots {
    if suppliers[NeedId.at(builder.problem.needs, at)] is some(offer) {
      chosen.push((Int(offer), spot))
    }
  }

  chosen
}

// Numbers the workshop's machines, designs and covers as they come up.
type Builder {
  problem: Problem = Problem {},
  machines: Map<Text, MachineId> = Map(),
  stocks: Map<Design, StockId> = Map(),
  covers: Map<Spot, CoverId> = Map(),
  spots: List<Spot> = [],  // one for each need
}

fn Builder.add_offer(edit self, shop: Workshop, part: PartId) {
  donor = if shop.place(part, :today) is :slot(spot) { some(@machine(spot.machine)) } else { none }
  cost = @cost(access_to_take(shop, part))
  @problem.offers.push(Offer { donor, cost })
  offer = OfferId.at(@problem.offers, @problem.offers.size - 1)
  if donor is some(machine) { @problem.machines[machine].offers.push(offer) }
  stock = @stock(shop.part(part).design)
  @problem.stocks[stock].push(offer)
}

// Every offer has to be added first, so that its stock is known.
fn Builder.add_need(edit self, shop: Workshop, spot: Spot) {
  machine = @machine(spot.machine)
  stocks = @stocks.filter_map((design, stock) => if shop.takes(:slot(spot), design) {
    some(stock)
  } else {
    none
  })

  cost = @cost(access_to_fill(shop, spot))
  @problem.needs.push(Need { machine, stocks, cost })
  @problem.machines[machine].needs.push(NeedId.at(@problem.needs, @problem.needs.size - 1))
  @spots.push(spot)
}

// The stand-in for need number `at` is moved unless that need is met. `shop` doesn't have its move,
// and every need has to be added first.
fn Builder.add_stand_in(edit self, shop: Workshop, at: Size, id: PartId) {
  taking = @cost(access_to_take(shop, id))
  edit need = @problem.needs[at]
  need.unmet_cost = Cost { ..need.cost, covers: need.cost.covers + taking.covers }

  // Taking it saves refitting its slot. That saving is lost if it stays, or if its own machine gets
  // a part there, but only once. So those two needs share it, as they would a cover.
  @problem.cover_minutes.push(-taking.own_minutes)
  refitting = CoverId.at(@problem.cover_minutes, @problem.cover_minutes.size - 1)
  need.cost.covers.push(refitting)
  if shop.place(id, :today) is :slot(home) and @spots.find(home) is some(own_need) {
    @problem.needs[own_need].cost.covers.push(refitting)
  }
}

fn Builder.machine(edit self, tag: Text) -> MachineId {
  @machines.get_or_insert_by(tag, () => {
    @problem.machines.push(Machine {})
    MachineId.at(@problem.machines, @problem.machines.size - 1)
  })
}

fn Builder.stock(edit self, design: Design) -> StockId {
  @stocks.get_or_insert_by(design, () => {
    @problem.stocks.push([])
    StockId.at(@problem.stocks, @problem.stocks.size - 1)
  })
}

fn Builder.cost(edit self, access: Access) -> Cost {
  var covers = List<CoverId>()
  for (spot, minutes) in access.clearing {
    covers.push(@covers.get_or_insert_by(spot, () => {
      @problem.cover_minutes.push(minutes)
      CoverId.at(@problem.cover_minutes, @problem.cover_minutes.size - 1)
    }))
  }

  Cost { covers, own_minutes: access.own_minutes }
}
