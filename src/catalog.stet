// The models, and which of them share parts.
import ./model { Model, Slot }
import ./names { Names, are_alike }
import ./refusal { Refusal, check_name }

// A sort of part, such as the screen that's made for a Dell 3100.
pub data Design { model: Text, kind: Text }

pub Design is Shown {
  fn text(self) -> Text { "{@model} {@kind}" }
}

// Lists another model for a design. That says nothing about the other way round, or a third model.
pub data Listing { design: Design, model: Text }

pub type Catalog {
  pub readonly models: Map<Text, Model>,
  pub readonly listings: Set<Listing>,
  names: Names,
}
  // No two models have names that differ only in case.
  claim every one, _ in @models {
    every other, _ in @models { one == other or not are_alike(one, other) }
  }
  claim every name: Text { @names.has(name) == @models.has(name) }

pub fn Catalog.new() -> Catalog {
  Catalog { models: Map(), listings: Set(), names: Names.new() }
}

pub fn Catalog.has(self, design: Design) -> Bool { @has_slot(design.model, design.kind) }

fn Catalog.has_slot(self, model: Str, kind: Str) -> Bool {
  @models.get(model) is some(found) and found.has(kind)
}

pub fn Catalog.slots(self, model: Str) -> [Slot] {
  (@models.get(model) else panic("a model's name comes from the catalog")).slots
}

pub fn Catalog.slot(self, design: Design) -> Slot {
  @slots(design.model).first_where(slot => slot.kind == design.kind)
    else panic("a design comes from the catalog")
}

pub fn Catalog.fits(self, design: Design, model: Str) -> Bool {
  claim if result {
    model == design.model or @listings.has(Listing { design, model })
  }

  // Any such model takes the part, if it has a slot for it.
  claim if model == design.model or @listings.has(Listing { design, model }) {
    result
      == (@models.get(model) is some(found)
        and any slot in found.slots { slot.kind == design.kind })
  }

  @has_slot(model, design.kind)
    and (model == design.model or @listings.has(Listing { design, model }))
}

pub fn Catalog.designs(self) -> List<Design> {
  var designs = List<Design>()
  for name, found in @models {
    for slot in found.slots { designs.push(Design { model: name, kind: slot.kind }) }
  }

  designs
}

// Returns the models that a design fits, apart from its own.
pub fn Catalog.also_fits(self, design: Design) -> List<Text> {
  @models.keys().filter(name => name != design.model and @fits(design, name))
}

pub fn Catalog.add_model(edit self, name: Str, take added: Model) {
  check_name(name)
  @names.add(name)
  @models[name] = added
}

pub fn Catalog.change_model(edit self, name: Str, change: fn(Model) -> Model fails Refusal) {
  changed = change(@models.get(name) else fail Refusal.unknown(name))
  @models[name] = changed
  @drop_stale_listings()
}

pub fn Catalog.remove_model(edit self, name: Str) {
  @models.retain((other, _) => other != name)
  @names.remove(name)
  @drop_stale_listings()
}

// Otherwise a model or a slot that's added later would inherit the listings of its namesake.
fn Catalog.drop_stale_listings(edit self) {
  @listings = Set.of(@listings.keys().filter(listing => {
    @has(listing.design) and @has_slot(listing.model, listing.design.kind)
  }))
}

pub fn Catalog.set_fit(edit self, design: Design, model: Str, fits: Bool) {
  // This lists or unlists one pair, one way.
  claim if fails {
    identical(self, old self)
  } else {
    every other: Listing {
      @listings.has(other)
        == if other == Listing { design, model } { fits } else { (old @listings).has(other) }
    }
  }

  claim identical(@models, old @models)

  for needed in [design, Design { model, kind: design.kind }] {
    if not @has(needed) { fail Refusal.unknown("{needed}") }
  }

  listing = Listing { design, model }
  if fits { _ = @listings.add(listing) } else { _ = @listings.swap_remove(listing) }
}
