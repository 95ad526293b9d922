// The screwdriver work that the plan asks for on each machine, and how long it takes.
import ./layout { PartId }
import ./model { Slot }
import ./workshop { Workshop }

// What happens at one slot. A part that's only in the way both comes out and goes in.
pub data Handling { slot: Slot, comes_out: PartId?, goes_in: PartId? }

// Everything that's done to a machine between opening and closing it. Parts come out in the order
// of `handlings`, and go in the other way round.
pub data Opening { machine: Text, handlings: List<Handling> }

pub fn Handling.new(shop: Workshop, machine: Str, slot: Slot) -> Handling {
  Handling {
    slot,
    comes_out: shop.occupant(machine, slot.kind, :today),
    goes_in: shop.occupant(machine, slot.kind, :planned),
  }
}

pub fn Handling.minutes(self) -> Int {
  removal = if @comes_out is none { 0 } else { @slot.minutes }
  fitting = if @goes_in is none { 0 } else { @slot.minutes }
  removal + fitting
}

pub fn Opening.minutes(self) -> Int { @handlings.sum(handling => handling.minutes()) }

// Returns the kinds whose part the plan changes, or that cover one of those.
pub fn cleared_kinds(shop: Workshop, machine: Str) -> Set<Text> {
  claim every slot in shop.model_of(machine).slots {
    result.has(slot.kind)
      == (shop.occupant(machine, slot.kind, :today) != shop.occupant(machine, slot.kind, :planned)
        or any inner in shop.model_of(machine).slots {
          result.has(inner.kind) and inner.under.has(slot.kind)
        })
  }

  model = shop.model_of(machine)
  changed = model.slots.map(slot => slot.kind).filter(kind => {
    shop.occupant(machine, kind, :today) != shop.occupant(machine, kind, :planned)
  })

  model.to_clear(Set.of(changed))
}

pub fn Opening.new(shop: Workshop, machine: Str) -> Opening {
  // Each slot that has to be cleared is charged once for the part that comes out, and once for the
  // part that goes in. No other slot is charged.
  claim result.minutes()
    == charge(shop, machine, shop.model_of(machine).slots, cleared_kinds(shop, machine))

  cleared = cleared_kinds(shop, machine)
  handlings = shop.model_of(machine).slots
    .filter(slot => cleared.has(slot.kind))
    .map(slot => Handling.new(shop, machine, slot))
  Opening { machine, handlings }
}

spec fn charge(shop: Workshop, machine: Str, slots: [Slot], cleared: Set<Text>) -> Int {
  slots.sum(slot => {
    comes_out = cleared.has(slot.kind) and shop.occupant(machine, slot.kind, :today) is not none
    goes_in = cleared.has(slot.kind) and shop.occupant(machine, slot.kind, :planned) is not none
    (if comes_out { slot.minutes } else { 0 }) + (if goes_in { slot.minutes } else { 0 })
  })
}

// Returns an opening for each machine that the plan changes.
pub fn openings(shop: Workshop) -> List<Opening> {
  shop.machines.map((tag, _) => Opening.new(shop, tag)).filter(one => not one.handlings.is_empty())
}

pub fn plan_minutes(shop: Workshop) -> Int { openings(shop).sum(one => one.minutes()) }
