// The cart as an outline: machines and bins, with the parts of those that are unfolded.
import ../layout { Holder, PartId, Place, Spot }
import ../workshop { Part, Stage, Workshop }

// A part that moves has two rows: one where it is today, and one where it's planned to be.
pub type Row = heading(Holder) | part(PartId, Stage) | gap(Spot)

pub fn holders(shop: Workshop) -> List<Holder> {
  shop.machines.keys().map(tag => Holder.machine(tag))
    + shop.bins.keys().map(name => Holder.bin(name))
}

pub fn rows(shop: Workshop, unfolded: Set<Holder>) -> List<Row> {
  holders(shop).flat_map(holder => section(shop, unfolded, holder))
}

// Returns the heading of a machine or a bin, and the rows under it.
pub fn section(shop: Workshop, unfolded: Set<Holder>, holder: Holder) -> List<Row> {
  [Row.heading(holder)] + if unfolded.has(holder) { contents(shop, holder) } else { List<Row>() }
}

fn contents(shop: Workshop, holder: Holder) -> List<Row> {
  var inside = List<Row>()
  match holder {
    :machine(tag) => for slot in shop.model_of(tag).slots {
      present = shop.occupant(tag, slot.kind, :today)
      inside.push(
        if present is some(id) {
          :part(id, :today)
        } else {
          :gap(Spot { machine: tag, kind: slot.kind })
        }
      )
      if shop.occupant(tag, slot.kind, :planned) is some(id) and present != id {
        inside.push(:part(id, :planned))
      }
    }
    :bin(name) => {
      for id in shop.bin_contents(name, :today) { inside.push(:part(id, :today)) }
      for id in shop.bin_contents(name, :planned) {
        if shop.is_moving(id) { inside.push(:part(id, :planned)) }
      }
    }
  }

  inside
}

// Returns the machine or bin that the row is, or is listed under.
pub fn Row.holder(self, shop: Workshop) -> Holder {
  match self {
    :heading(holder) => holder
    :part(id, stage) => shop.place(id, stage).holder()
    :gap(spot) => :machine(spot.machine)
  }
}

// Returns the slot that the row is about, if it's inside a machine.
pub fn Row.spot(self, shop: Workshop) -> Spot? {
  match self {
    :heading(_) => none
    :part(id, stage) => if shop.place(id, stage) is :slot(spot) { some(spot) } else { none }
    :gap(spot) => spot
  }
}
