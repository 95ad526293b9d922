// The cart as an outline: machines and bins, with the parts of those that are unfolded.
import ./layout { Holder, PartId, Place, Spot }
import ./workshop { Part, Stage, Workshop }

// A part that moves has two rows: one where it is today, and one where it's planned to be.
pub type Row = heading(Holder) | part(PartId, Stage) | gap(Spot)

pub fn holders(shop: Workshop) -> List<Holder> {
  shop.machines.keys().map(tag => Holder.machine(tag))
    + shop.bins.keys().map(name => Holder.bin(name))
}

pub fn rows(shop: Workshop, unfolded: Set<Holder>) -> List<Row> {
  holders(shop).flat_map(holder => section(shop, unfolded, holder))
}

fn section(shop: Workshop, unfolded: Set<Holder>, holder: Holder) -> List<Row> {
  [Row.heading(holder)] + if unfolded.has(holder) { contents(shop, holder) } else { List<Row>() }
}

// Returns the position after a change of the row that was at `at`. If that row is gone, its slot
// stands in for it, or else the nearest row of its machine or bin. Unless the two workshops share
// their ids, a part's row is taken to be the nearest that looks the same.
pub fn follow_row(
  at: Size,
  before: Workshop,
  after: Workshop,
  unfolded: Set<Holder>,
  shares_ids: Bool,
) -> Size {
  earlier = rows(before, unfolded)
  row = earlier.get(at) else return at
  (holder, spot) = (row.holder(before), row.spot(before))
  start = rows(after, unfolded).find(:heading(holder)) else return at
  old_start = earlier.find(:heading(holder)) else panic("every holder has a heading")

  nearby = section(after, unfolded, holder)
  same_row = if shares_ids or row is not :part(_, _) {
    nearby.find_where(other => other == row and other.spot(after) == spot)
  } else {
    var alike = List<Size>()
    for position, other in nearby {
      if other.looks(after) == row.looks(before) { alike.push(position) }
    }

    alike.min_by(position => (old_start + position - at).abs())
  }

  same_slot = nearby.find_where(other => spot is not none and other.spot(after) == spot)
  start + (same_row else same_slot else min(at - old_start, nearby.size - 1))
}

// All that the screen shows of a part's row.
fn Row.looks(self, shop: Workshop) -> (Stage, Part, Place, Place)? {
  :part(id, stage) = self else return none
  (stage, shop.part(id), shop.place(id, :today), shop.place(id, :planned))
}

fn contents(shop: Workshop, holder: Holder) -> List<Row> {
  var inside = List<Row>()
  match holder {
    :machine(tag) => for slot in shop.model_of(tag).slots {
      present = shop.occupant(tag, slot.kind, :today)
      inside.push(
        if present is some(id) {
          :part(id, :today)
        } else {
          :gap(Spot { machine: tag, kind: slot.kind })
        }
      )
      if shop.occupant(tag, slot.kind, :planned) is some(id) and present != id {
        inside.push(:part(id, :planned))
      }
    }
    :bin(name) => {
      for id in shop.bin_contents(name, :today) { inside.push(:part(id, :today)) }
      for id in shop.bin_contents(name, :planned) {
        if shop.is_moving(id) { inside.push(:part(id, :planned)) }
      }
    }
  }

  inside
}

// Returns the machine or bin that the row is, or is listed under.
pub fn Row.holder(self, shop: Workshop) -> Holder {
  match self {
    :heading(holder) => holder
    :part(id, stage) => shop.place(id, stage).holder()
    :gap(spot) => :machine(spot.machine)
  }
}

// Returns the slot that the row is about, if it's inside a machine.
pub fn Row.spot(self, shop: Workshop) -> Spot? {
  match self {
    :heading(_) => none
    :part(id, stage) => if shop.place(id, stage) is :slot(spot) { some(spot) } else { none }
    :gap(spot) => spot
  }
}
