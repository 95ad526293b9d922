import random
import ./catalog { Design }
import ./helpers { cart, part_in, sample_cart, slot_of }
import ./history { used_cart }
import ./layout { Holder, PartId, Place }
import ./modeling
import ./outline
import ./record
import ./typist { Typist, down, has_line }

fn planned_cart() -> Workshop {
  var shop = cart(["a1 screen", "b1 board"])
  shop.add_bin("Shelf")
  shop.plan_move(part_in(shop, "b1", "screen"), slot_of("a1", "screen"))
  shop.plan_move(part_in(shop, "b1", "bezel"), :bin("Shelf"))
  shop
}

test "a name changes everywhere, and nothing else does" {
  (subject, from) = each((Subject.machine, "a1"), (:bin, "Shelf"), (:model, "A"), (:kind, "bezel"))
  shop = planned_cart()
  renamed = Renaming { subject, from, to: "new" }.apply(shop)
  expect record.encode(renamed) == record.encode(shop).replace("\"{from}\"", "\"new\"")
}

// Lists all that a workshop holds, without going through its record. Each name is shown by `named`.
fn facts(shop: Workshop, named: fn(Subject, Str) -> Text) -> List<Text> {
  var facts = shop.bins.keys().map(name => "bin {named(:bin, name)}")
  for tag, name in shop.machines {
    facts.push("{named(:machine, tag)} is a {named(:model, name)}")
  }

  for name, model in shop.catalog.models {
    slots = model.slots.map(slot => {
      (named(:kind, slot.kind), slot.minutes, slot.under.map(cover => named(:kind, cover)))
    })

    facts.push("{named(:model, name)} has {slots}")
  }

  for listing in shop.catalog.listings {
    facts.push("{design_named(listing.design, named)} fits {named(:model, listing.model)}")
  }

  for id, _ in shop.parts { facts.push(part_named(shop, id, named)) }

  facts.sorted()
}

fn part_named(shop: Workshop, id: PartId, named: fn(Subject, Str) -> Text) -> Text {
  part = shop.part(id)
  route = [shop.place(id, :today), shop.place(id, :planned)].map(at => place_named(at, named))
  "{part.condition} {design_named(part.design, named)} goes {route} {shop.pushed.has(id)}"
}

fn design_named(design: Design, named: fn(Subject, Str) -> Text) -> Text {
  "{named(:model, design.model)}/{named(:kind, design.kind)}"
}

fn place_named(place: Place, named: fn(Subject, Str) -> Text) -> Text {
  match place {
    :slot(spot) => "{named(:machine, spot.machine)}/{named(:kind, spot.kind)}"
    :bin(name) => "bin {named(:bin, name)}"
  }
}

fn names_to_change(shop: Workshop, subject: Subject) -> List<Text> {
  match subject {
    :machine => shop.machines.keys()
    :bin => shop.bins.keys().filter(name => not is_built_in(name))
    :model => shop.catalog.models.keys()
    :kind => Set.of(shop.catalog.designs().map(design => design.kind)).keys()
  }
}

// A machine, a bin and a model may share a name in these carts, and only one of them may change.
test "renaming anything keeps every part and planned move" (seed: Size, subject: Subject) {
  shop = used_cart(seed, 3)
  for from in names_to_change(shop, subject) {
    renamed = Renaming { subject, from, to: "new" }.apply(shop)
    expect facts(renamed, (_, name) => name)
      == facts(shop, (what, name) => if what == subject and name == from { "new" } else { name })
  }
}

// Lists the rows of both outlines, what's unfolded, and which rows are selected.
fn outlines(state: App, named: fn(Subject, Str) -> Text) -> List<Text> {
  cart_rows = state.cart_rows().map(row => match row {
    :heading(:machine(tag)) =>
      "{named(:machine, tag)} {state.selection.unfolded.has(:machine(tag))}"
    :heading(:bin(name)) => "bin {named(:bin, name)} {state.selection.unfolded.has(:bin(name))}"
    :part(id, stage) => "{stage} {part_named(state.shop, id, named)}"
    :gap(spot) => "gap {place_named(:slot(spot), named)}"
  })

  model_rows = modeling.rows(state.shop).map(row => match row {
    :model(name) => named(:model, name)
    :slot(design) => design_named(design, named)
  })

  cart_rows + model_rows + ["rows {state.selection.cart_row} and {state.selection.model_row}"]
}

// The new name may be that of something that was unfolded when it was removed.
fn look_around(edit state: App, edit rng: random.Rng) {
  holders = outline.holders(state.shop) + [Holder.machine("new"), :bin("new")]
  state.selection.unfolded = Set.of(holders.filter(_ => rng.below(3) > 0))
  state.selection.cart_row = rng.below(state.cart_rows().size)
  state.selection.model_row = rng.below(modeling.rows(state.shop).size)
}

test "renaming, undoing and redoing change no row's place, nor what's unfolded or selected" (
  seed: Size,
  subject: Subject,
) {
  var state = App.new(used_cart(seed, 3)), rng = random.new(u64(seed))
  from = rng.choice(names_to_change(state.shop, subject)) else return
  for (key, was, now) in [("r", from[..], "new"), ("u", "new", from[..]), ("U", from[..], "new")] {
    look_around(edit state, edit rng)
    wanted =
      outlines(state, (what, name) => if what == subject and name == was { now } else { name })
    match key {
      "r" => rename(edit state, subject, from, "new")
      "u" => state.undo()
      else => state.redo()
    }

    expect outlines(state, (_, name) => name) == wanted
  }
}

test "a name that's taken, blank or built in is refused" {
  shop = planned_cart()
  expect Renaming { subject: :machine, from: "a1", to: "B1" }.apply(shop) fails :taken("b1")
  expect Renaming { subject: :bin, from: "Shelf", to: "Scrap" }.apply(shop) fails :taken("Scrap")
  expect Renaming { subject: :bin, from: "Scrap", to: "Junk" }.apply(shop) fails :built_in(_)
  expect Renaming { subject: :bin, from: "Shelf", to: "tray" }.apply(shop) fails :taken("Tray")
  expect Renaming { subject: :bin, from: "Tray", to: "Dish" }.apply(shop) fails :built_in(_)
  expect Renaming { subject: :model, from: "A", to: "" }.apply(shop) fails :bad_name
  expect Renaming { subject: :kind, from: "bezel", to: "board" }.apply(shop) fails :taken("board")
}

test "r renames on both screens" {
  var user = Typist.new(cart(["a1"]))
  expect has_line(user.press("rA1\r"), "▸ A1 A works")
  expect has_line(user.press("2rDell\r"), "Dell (1 machine)")
  expect has_line(user.press("{down}rBase\r"), "battery 1 min base")
}

// Spares then has a screen, a battery, a keyboard and a board, and its heading is selected.
fn with_four_parts_recorded() -> Typist {
  var user = Typist.new(sample_cart())
  for (bin, kind) in [
    ("Spares", "battery"),
    ("Scrap", "bezel"),
    ("Spares", "keyboard"),
    ("Spares", "board"),
  ] {
    _ = user.press("/{bin}\rnDell 3100 {kind}\r")
  }

  user
}

test "renaming a model leaves the Cart screen's selection on its part" {
  var user = with_four_parts_recorded()
  expect has_line(user.press("{down.repeat(3)}2rDell\r1 "), "The keyboard is bad.")
}

test "undoing a machine's new name leaves the selection on its part in a bin" {
  var user = with_four_parts_recorded()
  expect has_line(user.press("/CB-101\rrZZ\r/Spares\r{down.repeat(4)}u "), "The board is bad.")
}

test "undoing a machine's new name leaves it unfolded, with the selection inside" {
  var user = Typist.new(sample_cart())
  screen = user.press("rZZ\r\r{down}{down}ux")
  expect has_line(screen, "▾ CB-101 Dell 3100 needs battery")
    and user.state.shop.machines.size == 12
}
