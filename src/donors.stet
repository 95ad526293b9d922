// Which parts may be suggested for a repair, and what each would add to the plan's time.
import ./layout { Layout, PartId, Spot }
import ./opening { Handling, cleared_kinds }
import ./workshop { Workshop }

// A part may be suggested if it's good, the plan has no other use for it, and it's in a bin or in a
// machine that's broken today and stays broken under the plan.
pub fn is_available(shop: Workshop, id: PartId) -> Bool {
  claim result == is_free(shop, id)

  shop.part(id).condition is :good and not shop.is_moving(id) and match shop.place(id, :today) {
    :slot(spot) =>
      not shop.is_whole(spot.machine, :today) and not shop.is_whole(spot.machine, :planned)
    :bin(_) => true
  }
}

pub spec fn is_free(shop: Workshop, id: PartId) -> Bool {
  shop.parts.get(id) is some(part)
    and part.condition is :good
    and shop.stays(id)
    and spares_working_machines(shop, id)
}

// Taking this part robs no machine that works today, or that the plan gets working.
pub spec fn spares_working_machines(shop: Workshop, id: PartId) -> Bool {
  is_in_no_working_machine(shop, shop.today, id)
    and is_in_no_working_machine(shop, shop.planned, id)
}

spec fn is_in_no_working_machine(shop: Workshop, parts: Layout, id: PartId) -> Bool {
  not (parts.places.get(id) is some(:slot(spot)) and shop.works(spot.machine, parts))
}

// Parts in bins come first, and then those of the most broken machines, which are the least likely
// to be worth mending themselves.
pub fn available_parts(shop: Workshop) -> List<PartId> {
  claim every id: PartId { result.has(id) == is_free(shop, id) }

  shop.parts.keys()
    .filter(id => is_available(shop, id))
    .sorted_by(id => match shop.place(id, :today) {
      :bin(_) => (0, 0)
      :slot(spot) => (1, -shop.faults(spot.machine, :planned).size)
    })
}

// What one more move costs at one end. The slots in `clearing` are paid for once, however many
// moves need them cleared, and `own_minutes` is this move's alone.
pub data Access { clearing: List<(Spot, Int)>, own_minutes: Int }

pub fn Access.minutes(self) -> Int { @clearing.sum(((_, minutes)) => minutes) + @own_minutes }

// Clearing a slot pays for putting its part back, which a donor then doesn't have to do.
pub fn access_to_take(shop: Workshop, id: PartId) -> Access {
  :slot(spot) = shop.place(id, :today) else return Access { clearing: [], own_minutes: 0 }
  Access { clearing: clearing(shop, spot), own_minutes: -slot_minutes(shop, spot) }
}

// If the slot was to hold a part anyway, fitting this one instead takes no longer.
pub fn access_to_fill(shop: Workshop, spot: Spot) -> Access {
  is_empty = shop.occupant(spot.machine, spot.kind, :planned) is none
  Access {
    clearing: clearing(shop, spot),
    own_minutes: if is_empty { slot_minutes(shop, spot) } else { 0 },
  }
}

// Returns the part that the plan brings to this slot from a machine, if it would stay in that
// machine were another to come instead.
pub fn stand_in(shop: Workshop, spot: Spot) -> PartId? {
  id = try shop.planned.occupants.get(spot)
  :slot(home) = shop.place(id, :today) else return none
  if shop.planned.occupants.has(home) { none } else { id }
}

// Returns the time that's saved by not taking out this slot's stand-in.
fn minutes_saved(shop: Workshop, spot: Spot) -> Int {
  id = stand_in(shop, spot) else return 0
  var without = copy shop
  without.cancel_move(id)
  access_to_take(without, id).minutes()
}

fn slot_minutes(shop: Workshop, spot: Spot) -> Int {
  (shop.model_of(spot.machine).slot(spot.kind)
    else panic("a spot is one of its model's slots")).minutes
}

// Returns the slots to clear to reach this one, less those that the plan clears already.
fn clearing(shop: Workshop, spot: Spot) -> List<(Spot, Int)> {
  model = shop.model_of(spot.machine)
  needed = model.to_clear(Set.of([spot.kind])).difference(cleared_kinds(shop, spot.machine))
  model.slots.filter(slot => needed.has(slot.kind)).map(slot => {
    (
      Spot { machine: spot.machine, kind: slot.kind },
      Handling.new(shop, spot.machine, slot).minutes(),
    )
  })
}

pub data Candidate { part: PartId, extra_minutes: Int }

// Returns the parts that could go in a slot, with the quickest first.
pub fn candidates(shop: Workshop, spot: Spot) -> List<Candidate> {
  claim every candidate in result {
    is_free(shop, candidate.part)
      and shop.parts.get(candidate.part) is some(part)
      and shop.takes(:slot(spot), part.design)
  }

  // No donor is overlooked.
  claim every id, part in shop.parts {
    if is_free(shop, id) and shop.takes(:slot(spot), part.design) {
      any candidate in result { candidate.part == id }
    }
  }

  claim every i in 1..result.size { result[i - 1].extra_minutes <= result[i].extra_minutes }

  fitting = access_to_fill(shop, spot).minutes() - minutes_saved(shop, spot)
  var found = List<Candidate>()
  free = available_parts(shop)
  for at, part in free {
    invariant every candidate in found { is_free(shop, candidate.part) }
    invariant every id in free[..at] {
      if shop.parts.get(id) is some(seen) and shop.takes(:slot(spot), seen.design) {
        any candidate in found { candidate.part == id }
      }
    }

    if shop.takes(:slot(spot), shop.part(part).design) {
      found.push(Candidate { part, extra_minutes: fitting + access_to_take(shop, part).minutes() })
    }
  }

  found.sorted_by(candidate => candidate.extra_minutes)
}
