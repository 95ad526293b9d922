// The screwdriver work that the plan asks for on each machine, and how long it takes.
import ./layout { PartId, Spot }
import ./model { Model, Slot }
import ./workshop { Workshop, lies_in }

// What happens at one slot. A part that's only in the way both comes out and goes in.
pub data Handling { slot: Slot, comes_out: PartId?, goes_in: PartId? }

// Everything that's done to a machine between opening and closing it. Parts come out in the order
// of `handlings`, and go in the other way round.
pub data Opening { machine: Text, handlings: List<Handling> }

pub fn Handling.new(shop: Workshop, machine: Str, slot: Slot) -> Handling {
  Handling {
    slot,
    comes_out: shop.occupant(machine, slot.kind, :today),
    goes_in: shop.occupant(machine, slot.kind, :planned),
  }
}

pub fn Handling.minutes(self) -> Int {
  removal = if @comes_out is none { 0 } else { @slot.minutes }
  fitting = if @goes_in is none { 0 } else { @slot.minutes }
  removal + fitting
}

pub fn Opening.minutes(self) -> Int { @handlings.sum(handling => handling.minutes()) }

// Returns the kinds whose part the plan changes, or that cover one of those.
pub fn cleared_kinds(shop: Workshop, machine: Str) -> Set<Text> {
  claim every slot in shop.model_of(machine).slots {
    result.has(slot.kind)
      == (shop.occupant(machine, slot.kind, :today) != shop.occupant(machine, slot.kind, :planned)
        or any inner in shop.model_of(machine).slots {
          result.has(inner.kind) and inner.under.has(slot.kind)
        })
  }

  claim result.is_empty()
    or any slot in shop.model_of(machine).slots { is_swapped(shop, machine, slot.kind) }

  model = shop.model_of(machine)
  changed = model.slots.map(slot => slot.kind).filter(kind => {
    shop.occupant(machine, kind, :today) != shop.occupant(machine, kind, :planned)
  })

  model.to_clear(Set.of(changed))
}

pub fn Opening.new(shop: Workshop, machine: Str) -> Opening {
  // Each slot that has to be cleared is charged once for the part that comes out, and once for the
  // part that goes in. No other slot is charged.
  claim result.minutes()
    == charge(shop, machine, shop.model_of(machine).slots, cleared_kinds(shop, machine))

  // There's work to do just when a part goes into or out of the machine.
  claim result.machine == machine and result.handlings.is_empty() == not is_changed(shop, machine)

  cleared = cleared_kinds(shop, machine)
  handlings = shop.model_of(machine).slots
    .filter(slot => cleared.has(slot.kind))
    .map(slot => Handling.new(shop, machine, slot))
  proof changes_are_in_slots(shop, machine, shop.model_of(machine))
  prove every slot in shop.model_of(machine).slots {
    if is_swapped(shop, machine, slot.kind) { cleared.has(slot.kind) }
  }

  prove handlings.is_empty()
    == every slot in shop.model_of(machine).slots { not cleared.has(slot.kind) }
  Opening { machine, handlings }
}

spec fn charge(shop: Workshop, machine: Str, slots: [Slot], cleared: Set<Text>) -> Int {
  slots.sum(slot => {
    comes_out = cleared.has(slot.kind) and shop.occupant(machine, slot.kind, :today) is not none
    goes_in = cleared.has(slot.kind) and shop.occupant(machine, slot.kind, :planned) is not none
    (if comes_out { slot.minutes } else { 0 }) + (if goes_in { slot.minutes } else { 0 })
  })
}

// This is worded by where the parts are, and the code goes by what the slots hold.
spec fn is_changed(shop: Workshop, machine: Str) -> Bool {
  any id, _ in shop.parts {
    lies_in(shop.today, id, machine) != lies_in(shop.planned, id, machine)
  }
}

spec fn is_swapped(shop: Workshop, machine: Str, kind: Str) -> Bool {
  shop.today.occupants.get(Spot { machine, kind })
    != shop.planned.occupants.get(Spot { machine, kind })
}

proof fn changes_are_in_slots(shop: Workshop, machine: Str, model: Model) {
  require shop.machines.get(machine) is some(name) and shop.catalog.models.get(name) == model
  claim is_changed(shop, machine)
    == any slot in model.slots { is_swapped(shop, machine, slot.kind) }

  prove every id, part in shop.parts {
    if lies_in(shop.today, id, machine) != lies_in(shop.planned, id, machine) {
      is_swapped(shop, machine, part.design.kind)
        and any slot in model.slots { slot.kind == part.design.kind }
    }
  }

  prove every slot in model.slots {
    if is_swapped(shop, machine, slot.kind) { is_changed(shop, machine) }
  } by {
    spot = Spot { machine, kind: slot.kind }
    prove if shop.today.occupants.get(spot) is some(id) {
      shop.parts.has(id)
        and lies_in(shop.today, id, machine)
        and not lies_in(shop.planned, id, machine)
    }

    prove if shop.planned.occupants.get(spot) is some(id) {
      shop.parts.has(id)
        and lies_in(shop.planned, id, machine)
        and not lies_in(shop.today, id, machine)
    }
  }
}

pub fn openings(shop: Workshop) -> List<Opening> {
  // Each machine that the plan changes is opened exactly once, and no other is opened.
  claim result.map(one => one.machine) == shop.machines.keys().filter(tag => is_changed(shop, tag))
  claim result.sum(one => one.minutes())
    == shop.machines.keys().sum(tag => Opening.new(shop, tag).minutes())

  tags = shop.machines.keys()
  var found = List<Opening>()
  for at, tag in tags {
    invariant found.map(one => one.machine) == tags[..at].filter(done => is_changed(shop, done))
    invariant found.sum(one => one.minutes())
      == tags[..at].sum(done => Opening.new(shop, done).minutes())

    work = Opening.new(shop, tag)
    if not work.handlings.is_empty() { found.push(work) }
  }

  found
}

pub fn plan_minutes(shop: Workshop) -> Int {
  // The total is the sum of every machine's time, each counted once.
  claim result == shop.machines.keys().sum(tag => Opening.new(shop, tag).minutes())

  openings(shop).sum(one => one.minutes())
}
