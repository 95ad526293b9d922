// The search is too clever to prove, so its answer is checked. What follows from the check is
// proved.
part of suggestion

// Each move is a fair repair, and no two of them share a part or a slot.
pub spec fn are_repairs(shop: Workshop, moves: [Move]) -> Bool {
  (every move in moves { is_repair(shop, moves, move) }) and every i, move in moves {
    every j in 0..i { moves[j].part != move.part and moves[j].to != move.to }
  }
}

// A free part goes to a slot that it fits, and that lacks a good one. That machine gives none of
// its own parts, and gets all else that it lacks.
spec fn is_repair(shop: Workshop, moves: [Move], move: Move) -> Bool {
  is_free(shop, move.part)
    and shop.parts.get(move.part) is some(part)
    and shop.takes(:slot(move.to), part.design)
    and not shop.holds_good(move.to.machine, move.to.kind, shop.planned)
    and (every other in moves { not lies_in(shop.today, move.part, other.to.machine) })
    and every kind: Text {
      if shop.has_slot(move.to.machine, kind)
          and not shop.holds_good(move.to.machine, kind, shop.planned) {
        any other in moves { other.to == Spot { machine: move.to.machine, kind } }
      }
    }
}

fn passes_check(shop: Workshop, moves: [Move]) -> Bool {
  claim if result { are_repairs(shop, moves) }

  var parts = Set<PartId>(), spots = Set<Spot>(), mended = Set<Text>()
  for at, move in moves {
    invariant every done in moves[..at] {
      parts.has(done.part) and spots.has(done.to) and mended.has(done.to.machine)
    }

    invariant every spot in spots {
      any done in moves { done.to == spot }
    }

    invariant every i in 0..at {
      every j in 0..i {
        moves[j].part != moves[i].part and moves[j].to != moves[i].to
      }
    }

    if not parts.add(move.part) or not spots.add(move.to) { return false }
    _ = mended.add(move.to.machine)
  }

  for at, move in moves {
    invariant every done in moves[..at] { is_repair(shop, moves, done) }

    machine = move.to.machine
    if not is_available(shop, move.part) { return false }
    if not shop.takes(:slot(move.to), shop.part(move.part).design) { return false }
    if shop.has_good(machine, move.to.kind, :planned) { return false }
    if shop.place(move.part, :today) is :slot(source) and mended.has(source.machine) {
      return false
    }

    if shop.faults(machine, :planned).any(kind => not spots.has(Spot { machine, kind })) {
      return false
    }

    prove every kind: Text {
      if shop.has_slot(machine, kind) and not shop.holds_good(machine, kind, shop.planned) {
        spots.has(Spot { machine, kind })
      }
    }

    prove is_repair(shop, moves, move)
  }

  true
}

// The first `count` moves are in the plan, and the only other change is that bad parts go to bins
// or stay where they are.
spec fn has_made(before: Workshop, after: Workshop, moves: [Move], count: Int) -> Bool {
  identical(after.parts, before.parts)
    and identical(after.today, before.today)
    and identical(after.machines, before.machines)
    and identical(after.catalog, before.catalog)
    and 0 <= count <= moves.size
    and (every done in moves[..count] {
      after.planned.places.get(done.part) == Place.slot(done.to)
    })
    and every id, part in after.parts {
      after.planned.places.get(id) == before.planned.places.get(id)
        or (any done in moves[..count] { done.part == id })
        or (part.condition is :bad
          and (after.stays(id) or after.planned.places.get(id) is some(:bin(_))))
    }
}

// A good part stays in a machine that gets parts, or that was going to work.
proof fn good_parts_stay(before: Workshop, after: Workshop, moves: [Move]) {
  require are_repairs(before, moves) and has_made(before, after, moves, moves.size)
  claim every tag: Text {
    if before.works(tag, before.planned) { after.works(tag, after.planned) }
  }

  prove every tag: Text {
    if before.works(tag, before.planned) { after.works(tag, after.planned) }
  } by {
    prove every kind: Text {
      if before.holds_good(tag, kind, before.planned) { after.holds_good(tag, kind, after.planned) }
    } by {
      keeps_good(before, after, moves, tag, kind)
    }
  }
}

proof fn keeps_good(before: Workshop, after: Workshop, moves: [Move], tag: Text, kind: Text) {
  require are_repairs(before, moves) and has_made(before, after, moves, moves.size)
  require before.works(tag, before.planned) or any move in moves { move.to.machine == tag }
  claim if before.holds_good(tag, kind, before.planned) {
    after.holds_good(tag, kind, after.planned)
  }

  if before.planned.occupants.get(Spot { machine: tag, kind }) is some(id)
      and before.holds_good(tag, kind, before.planned) {
    prove every move in moves { move.part != id }
    prove after.planned.places.get(id) == before.planned.places.get(id)
  }
}

proof fn receiver_works(before: Workshop, after: Workshop, moves: [Move], move: Move) {
  require are_repairs(before, moves)
    and has_made(before, after, moves, moves.size)
    and moves.has(move)
  claim after.works(move.to.machine, after.planned)

  tag = move.to.machine
  prove is_repair(before, moves, move)
  prove every other in moves {
    after.holds_good(other.to.machine, other.to.kind, after.planned)
  }

  prove every kind: Text {
    if before.has_slot(tag, kind) { after.holds_good(tag, kind, after.planned) }
  } by {
    keeps_good(before, after, moves, tag, kind)
  }
}

proof fn donor_stays_broken(before: Workshop, after: Workshop, moves: [Move], move: Move) {
  require are_repairs(before, moves)
    and has_made(before, after, moves, moves.size)
    and moves.has(move)
  claim if after.today.places.get(move.part) is some(:slot(source)) {
    not after.works(source.machine, after.planned)
  }

  prove is_repair(before, moves, move)

  if after.today.places.get(move.part) is some(:slot(source)) {
    prove every other in moves { other.to.machine != source.machine }
    prove before.planned.occupants.get(source) == move.part
    prove after.planned.places.get(move.part) == Place.slot(move.to) and move.to != source
    if after.planned.occupants.get(source) is some(held) {
      prove after.planned.places.get(held) == Place.slot(source) and after.parts.has(held)
      prove every other in moves { other.part != held }
      prove before.planned.places.get(held) == Place.slot(source)
    }

    prove after.planned.occupants.get(source) is none
    prove after.has_slot(source.machine, source.kind)
  }
}
