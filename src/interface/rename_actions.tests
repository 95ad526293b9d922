import random
import ../helpers { cart, sample_cart }
import ../history { used_cart }
import ../layout { Holder }
import ../naming { design_named, names_to_change, part_named, place_named }
import ./model_outline
import ./outline
import ./typist { Typist, down, has_line }

// Lists the rows of both outlines, what's unfolded, and which rows are selected.
fn outlines(state: App, named: fn(Subject, Str) -> Text) -> List<Text> {
  cart_rows = state.cart_rows().map(row => match row {
    :heading(:machine(tag)) =>
      "{named(:machine, tag)} {state.selection.unfolded.has(:machine(tag))}"
    :heading(:bin(name)) => "bin {named(:bin, name)} {state.selection.unfolded.has(:bin(name))}"
    :part(id, stage) => "{stage} {part_named(state.shop, id, named)}"
    :gap(spot) => "gap {place_named(:slot(spot), named)}"
  })

  model_rows = model_outline.rows(state.shop).map(row => match row {
    :model(name) => named(:model, name)
    :slot(design) => design_named(design, named)
  })

  cart_rows + model_rows + ["rows {state.selection.cart_row} and {state.selection.model_row}"]
}

// The new name may be that of something that was unfolded when it was removed.
fn look_around(edit state: App, edit rng: random.Rng) {
  holders = outline.holders(state.shop) + [Holder.machine("new"), :bin("new")]
  state.selection.unfolded = Set.of(holders.filter(_ => rng.below(3) > 0))
  state.selection.cart_row = rng.below(state.cart_rows().size)
  state.selection.model_row = rng.below(model_outline.rows(state.shop).size)
}

test "renaming, undoing and redoing change no row's place, nor what's unfolded or selected" (
  seed: Size,
  subject: Subject,
) {
  var state = App.new(used_cart(seed, 3)), rng = random.new(u64(seed))
  from = rng.choice(names_to_change(state.shop, subject)) else return
  for (key, was, now) in [("r", from[..], "new"), ("u", "new", from[..]), ("U", from[..], "new")] {
    look_around(edit state, edit rng)
    wanted =
      outlines(state, (what, name) => if what == subject and name == was { now } else { name })
    match key {
      "r" => rename(edit state, subject, from, "new")
      "u" => state.undo()
      else => state.redo()
    }

    expect outlines(state, (_, name) => name) == wanted
  }
}

test "r renames on both screens" {
  var user = Typist.new(cart(["a1"]))
  expect has_line(user.press("rA1\r"), "▸ A1 A works")
  expect has_line(user.press("2rDell\r"), "Dell (1 machine)")
  expect has_line(user.press("{down}rBase\r"), "battery 1 min base")
}

// Spares then has a screen, a battery, a keyboard and a board, and its heading is selected.
fn with_four_parts_recorded() -> Typist {
  var user = Typist.new(sample_cart())
  for (bin, kind) in [
    ("Spares", "battery"),
    ("Scrap", "bezel"),
    ("Spares", "keyboard"),
    ("Spares", "board"),
  ] {
    _ = user.press("/{bin}\rnDell 3100 {kind}\r")
  }

  user
}

test "renaming a model leaves the Cart screen's selection on its part" {
  var user = with_four_parts_recorded()
  expect has_line(user.press("{down.repeat(3)}2rDell\r1 "), "The keyboard is bad.")
}

test "undoing a machine's new name leaves the selection on its part in a bin" {
  var user = with_four_parts_recorded()
  expect has_line(user.press("/CB-101\rrZZ\r/Spares\r{down.repeat(4)}u "), "The board is bad.")
}

test "undoing a machine's new name leaves it unfolded, with the selection inside" {
  var user = Typist.new(sample_cart())
  screen = user.press("rZZ\r\r{down}{down}ux")
  expect has_line(screen, "▾ CB-101 Dell 3100 needs battery")
    and user.state.shop.machines.size == 12
}
