// Names are what tie a workshop together, so one is changed by building the workshop again.
// Everything is added in the order that it was in, so that no row of an outline moves.
import ./catalog { Catalog, Design }
import ./layout { Place, Spot }
import ./model { Model, Slot }
import ./names { Names, Subject }
import ./refusal { Refusal }
import ./workshop { Part, Workshop, is_built_in }

// A kind is renamed in every model, since that's how models know which slots correspond.
pub data Renaming { subject: Subject, from: Text, to: Text }

pub fn Renaming.apply(self, shop: Workshop) -> Workshop {
  if @subject is :bin and is_built_in(@from) { fail Refusal.built_in(@from) }
  names = match @subject {
    :machine => shop.machines.keys()
    :bin => shop.bins.keys()
    :model => shop.catalog.models.keys()
    // Two models may have the same kind, and Model.new refuses one that has it twice.
    :kind => List<Text>()
  }

  // The new name is tried last, so that a refusal names the one that was there first.
  var taken = Names.new()
  for name in names.filter(name => name != @from) + [@to] { taken.add(name) }

  var renamed = Workshop.new()
  renamed.set_catalog(@catalog(shop.catalog))
  for tag, model in shop.machines {
    renamed.add_empty_machine(@name(:machine, tag), @name(:model, model))
  }

  for name in shop.bins {
    if not is_built_in(name) { renamed.add_bin(@name(:bin, name)) }
  }

  for id, part in shop.parts {
    _ = renamed.add_part(
      Part { ..part, design: @design(part.design) },
      @place(shop.place(id, :today)),
    )
  }

  // The pushes follow from the technician's own moves.
  ids = renamed.parts.keys()
  for at, id in shop.parts.keys() {
    if shop.is_moving(id) and not shop.pushed.has(id) {
      renamed.plan_move(ids[at], @place(shop.place(id, :planned)))
    }
  }

  renamed
}

fn Renaming.catalog(self, models: Catalog) -> Catalog {
  var renamed = Catalog.new()
  for name, model in models.models {
    slots = model.slots.map(slot => Slot {
      ..slot,
      kind: @name(:kind, slot.kind),
      under: slot.under.map(cover => @name(:kind, cover)),
    })

    renamed.add_model(@name(:model, name), Model.new(slots))
  }

  for listing in models.listings {
    renamed.set_fit(@design(listing.design), @name(:model, listing.model), true)
  }

  renamed
}

fn Renaming.design(self, design: Design) -> Design {
  Design { model: @name(:model, design.model), kind: @name(:kind, design.kind) }
}

fn Renaming.place(self, place: Place) -> Place {
  match place {
    :slot(spot) =>
      :slot(Spot { machine: @name(:machine, spot.machine), kind: @name(:kind, spot.kind) })
    :bin(name) => :bin(@name(:bin, name))
  }
}

fn Renaming.name(self, subject: Subject, name: Text) -> Text {
  if subject == @subject and name == @from { @to } else { name }
}
