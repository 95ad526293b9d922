// Where each part is. A workshop has one layout for today, and one for after its plan.

pub type PartId = distinct Int

// One slot of one machine.
pub data Spot { machine: Text, kind: Text }

pub type Place = slot(Spot) | bin(Text)

// A machine's tag, or a bin's name.
pub Place is Shown {
  fn text(self) -> Text {
    match self {
      :slot(spot) => spot.machine
      :bin(name) => "the {name} bin"
    }
  }
}

// A whole machine, or a bin.
pub type Holder = machine(Text) | bin(Text)

pub fn Place.holder(self) -> Holder {
  match self {
    :slot(spot) => :machine(spot.machine)
    :bin(name) => :bin(name)
  }
}

pub fn Holder.name(self) -> Text {
  match self {
    :machine(name) | :bin(name) => name
  }
}

pub fn Holder.place_for(self, kind: Str) -> Place {
  match self {
    :machine(tag) => :slot(Spot { machine: tag, kind })
    :bin(name) => :bin(name)
  }
}

pub type Layout {
  pub readonly places: Map<PartId, Place>,
  pub readonly occupants: Map<Spot, PartId>,
}
  // The two maps agree. So a part is in one place, and a slot holds at most one part.
  claim every part, place in @places {
    if place is :slot(spot) { @occupants.get(spot) == part }
  }
  claim every spot, part in @occupants { @places.get(part) == Place.slot(spot) }

pub fn Layout.new() -> Layout { Layout { places: Map(), occupants: Map() } }

// A bin is never full.
pub fn Layout.occupant(self, place: Place) -> PartId? {
  if place is :slot(spot) { @occupants.get(spot) } else { none }
}

// Adds a part, or moves it from where it was.
pub fn Layout.put(edit self, part: PartId, place: Place) {
  proved require @occupant(place) is none
  claim every other: PartId {
    @places.get(other) == if other == part { some(place) } else { (old @places).get(other) }
  }

  if @places.get(part) is some(:slot(left)) { _ = @occupants.swap_remove(left) }
  @places[part] = place
  if place is :slot(spot) { @occupants[spot] = part }
}

pub fn Layout.remove(edit self, part: PartId) {
  claim every other: PartId {
    @places.get(other) == if other == part { none } else { (old @places).get(other) }
  }

  if @places.swap_remove(part) is some(:slot(left)) { _ = @occupants.swap_remove(left) }
}

test "a part that moves leaves its slot empty" {
  part = PartId(1)
  slot = Place.slot(Spot { machine: "CB-1", kind: "screen" })
  var layout = Layout.new()
  layout.put(part, slot)
  expect layout.occupant(slot) == part

  layout.put(part, :bin("Spares"))
  expect layout.occupant(slot) is none and layout.places.get(part) == Place.bin("Spares")

  layout.put(part, slot)
  layout.remove(part)
  expect layout.occupant(slot) is none and layout.places.is_empty()
}
