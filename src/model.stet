// How one model of laptop comes apart: its slots, and what has to come out to reach each one.
import ./refusal { Refusal, check_name }

pub type Minutes = Int where 0 <= it <= 999

// The place for one kind of part, such as "screen".
pub data Slot {
  kind: Text,
  minutes: Minutes,        // to take the part out, and as long again to put one in
  under: List<Text> = [],  // the kinds that directly cover it
}

pub type Model { pub readonly slots: List<Slot> }
  // No two slots are for the same kind of part.
  claim every i, slot in @slots {
    every j in 0..i { @slots[j].kind != slot.kind }
  }
  // The outermost slots come first, so taking parts out in this order always works.
  claim every i, slot in @slots {
    every cover in slot.under {
      any j in 0..i { @slots[j].kind == cover }
    }
  }

// Keeps the slots in the order given, except that each one's covers are moved ahead of it.
pub fn Model.new(slots: [Slot]) -> Model {
  claim if succeeds { is_permutation(result.slots, slots) }

  for slot in slots {
    check_name(slot.kind)
    for cover in slot.under {
      if not has_kind(slots, cover) { fail Refusal.unknown(cover) }
    }
  }

  var waiting = copy slots, ordered = List<Slot>()
  while not waiting.is_empty() {
    invariant is_permutation(ordered + waiting, slots)

    next = waiting.find_where(slot => slot.under.all(cover => has_kind(ordered, cover)))
    slot = waiting.remove(next else fail Refusal.covers_itself)
    if has_kind(ordered, slot.kind) { fail Refusal.taken(slot.kind) }
    ordered.push(slot)
  }

  Model { slots: ordered }
}

fn has_kind(slots: [Slot], kind: Str) -> Bool { slots.any(slot => slot.kind == kind) }

pub fn Model.has(self, kind: Str) -> Bool { has_kind(@slots, kind) }

pub fn Model.slot(self, kind: Str) -> read Slot? { @slots.first_where(slot => slot.kind == kind) }

// Returns the kinds whose slots have to be emptied to change the `wanted` ones.
pub fn Model.to_clear(self, wanted: Set<Text>) -> Set<Text> {
  // A slot is cleared if it's wanted or covers one that's cleared, and for no other reason.
  claim every slot in @slots {
    result.has(slot.kind)
      == (wanted.has(slot.kind)
        or any inner in @slots { result.has(inner.kind) and inner.under.has(slot.kind) })
  }

  claim if wanted.is_empty() { result.is_empty() }

  var cleared = wanted
  for slot in reverse @slots {
    if cleared.has(slot.kind) { cleared.extend(slot.under) }
  }

  cleared
}

pub fn Model.with_new_slot(self, slot: Slot) -> Model { Model.new(@slots + [slot]) }

// Returns this model with a new version of one of its slots.
pub fn Model.with_changed_slot(self, slot: Slot) -> Model {
  require @has(slot.kind)

  Model.new(@slots.map(other => if other.kind == slot.kind { slot } else { other }))
}

// Whatever covered the slot still covers what lay under it.
pub fn Model.without_slot(self, kind: Str) -> Model {
  gone = @slot(kind) else fail Refusal.unknown(kind)
  var rest = @slots.filter(slot => slot.kind != kind)
  for edit slot in rest {
    if not slot.under.has(gone.kind) { continue }
    slot.under.retain(cover => cover != kind)
    for cover in gone.under { slot.under.push_unique(cover) }
  }

  Model.new(rest)
}

// What a new model starts with, for the technician to correct.
pub const typical_slots: List<Slot> = [
  Slot { kind: "bottom cover", minutes: 3 },
  Slot { kind: "battery", minutes: 1, under: ["bottom cover"] },
  Slot { kind: "keyboard", minutes: 4, under: ["battery"] },
  Slot { kind: "board", minutes: 8, under: ["battery"] },
  Slot { kind: "bezel", minutes: 2 },
  Slot { kind: "screen", minutes: 4, under: ["bezel"] },
]
