// For the tests of renaming. These describe a workshop with each name as `named` shows it.
import ./catalog { Design }
import ./layout { PartId, Place }
import ./names { Subject }
import ./workshop { Workshop, is_built_in }

pub fn part_named(shop: Workshop, id: PartId, named: fn(Subject, Str) -> Text) -> Text {
  part = shop.part(id)
  route = [shop.place(id, :today), shop.place(id, :planned)].map(at => place_named(at, named))
  "{part.condition} {design_named(part.design, named)} goes {route} {shop.pushed.has(id)}"
}

pub fn design_named(design: Design, named: fn(Subject, Str) -> Text) -> Text {
  "{named(:model, design.model)}/{named(:kind, design.kind)}"
}

pub fn place_named(place: Place, named: fn(Subject, Str) -> Text) -> Text {
  match place {
    :slot(spot) => "{named(:machine, spot.machine)}/{named(:kind, spot.kind)}"
    :bin(name) => "bin {named(:bin, name)}"
  }
}

pub fn names_to_change(shop: Workshop, subject: Subject) -> List<Text> {
  match subject {
    :machine => shop.machines.keys()
    :bin => shop.bins.keys().filter(name => not is_built_in(name))
    :model => shop.catalog.models.keys()
    :kind => Set.of(shop.catalog.designs().map(design => design.kind)).keys()
  }
}
