import random
import ../catalog { Catalog }
import ../helpers { cart, inventory, part_in, sample_cart }
import ../history { used_cart }
import ./plan_actions
import ./typist { Typist, dialog_rows, down, escape, has_line, listed }

// Starts on the Models screen, at model A's part in this row.
fn at_row(shop: Workshop, row: Size) -> Typist {
  var user = Typist.new(shop)
  _ = user.press("2")
  _ = user.press(down.repeat(row))
  user
}

test "an empty workshop starts by asking for a model" {
  var user = Typist.new(Workshop.new())
  expect user.press("").contains("Start here")
  expect user.press("1a").contains("Add a model first")
  expect has_line(user.press("2aDell 3100\r"), "screen 4 min bezel")
  expect has_line(user.press("1a\rCB-1\r"), "▾ CB-1 Dell 3100 works")
}

test "a part is added, given a time and removed" {
  var user = at_row(cart(["a1"]), 0)
  expect has_line(user.press("nWebcam\rt3\r"), "webcam 3 min")
  expect user.state.shop.parts.size == 7
  expect not user.press("x").contains("webcam") and user.state.shop.parts.size == 6
}

test "a time has to be whole minutes in range" {
  var user = at_row(cart([]), 1)
  expect user.press("t{each("", "-1", "1000", "1.5")}\r").contains("Enter whole minutes")
  expect user.state.revision == 0
}

test "covers are ticked off a list, which refuses a loop" {
  var user = at_row(cart([]), 6)
  screen = user.press("c{down.repeat(4)}\r")
  expect screen.contains("[x] keyboard") and screen.contains("[x] bezel")
  expect user.press("\r").contains("[ ] keyboard")

  var other = at_row(cart([]), 1)
  expect other.press("cboard\r").contains("underneath itself") and other.state.revision == 0
}

test "a fit is listed one way at a time" {
  var user = at_row(cart([]), 4)
  screen = user.press("f\r")
  expect screen.contains("[x] A board fits B") and screen.contains("[ ] B board fits A")
  expect has_line(user.press(escape), "board 8 min battery B")
}

test "after a tick, the list of fits is still narrowed, with the same line selected" {
  var user = at_row(sample_cart(), 3)
  first = "[ ] Dell 3100 keyboard fits Lenovo 100e"
  expect user.press("fLenovo{down}\r").contains("[x] Lenovo 100e keyboard fits Dell 3100")
  expect listed(user) == [first, "[x] Lenovo 100e keyboard fits Dell 3100"]
  _ = user.press("\r")
  expect listed(user) == [first, "[ ] Lenovo 100e keyboard fits Dell 3100"]
}

test "a refused cover leaves its list open, and a part that no other model has gets no list" {
  var user = at_row(sample_cart(), 1)
  expect has_line(user.press("cboard\r"), "That would put a part underneath itself.")
  expect listed(user) == ["[ ] board", "[ ] keyboard"]
  _ = user.press(escape)
  expect has_line(user.press("nFan\rf"), "No other model has a fan.") and user.state.dialog is none
}

test "a model stays while it has machines" {
  var user = at_row(cart(["a1"]), 0)
  expect user.press("x").contains("The A is still used by a1.")
  expect not has_line(user.press("{down.repeat(7)}x"), "B (0 machines)")
  expect user.state.shop.catalog.models.keys() == ["A", "C"]
}

fn minutes_to_take_out(edit user: Typist, kind: Str) -> Int {
  plan_actions.move(edit user.state, part_in(user.state.shop, "a1", kind), :bin("Spares"))
  user.state.totals.minutes
}

test "a part whose time is set still lies under its covers" {
  var user = at_row(cart(["a1 battery", "a2 board", "a3 board", "a4 board"]), 4)
  expect has_line(user.press("t9\r"), "board 9 min battery")
  expect minutes_to_take_out(edit user, "board") == 17
}

test "unticking one cover leaves the other" {
  var user = at_row(cart(["a1 battery", "a2 board", "a3 board", "a4 board"]), 6)
  expect user.press("ckeyboard\r").contains("[x] keyboard")
  expect user.press("\r").contains("[ ] keyboard")
  expect has_line(user.press(escape), "screen 4 min bezel B")
  expect minutes_to_take_out(edit user, "screen") == 8
}

type Fact = takes(Design, Int) | lies_under(Design, Text) | fits(Design, Text)

fn facts(models: Catalog) -> Set<Fact> {
  var found = Set.of(models.listings.keys().map(one => Fact.fits(one.design, one.model)))
  for name, model in models.models {
    for slot in model.slots {
      design = Design { model: name, kind: slot.kind }
      _ = found.add(:takes(design, slot.minutes))
      for cover in slot.under { _ = found.add(:lies_under(design, cover)) }
    }
  }

  found
}

// Sets one time, or ticks or unticks one cover or fit. Returns the facts that should come or go.
fn edit_one_fact(edit state: App, edit rng: random.Rng) -> List<Fact> {
  designs = state.shop.catalog.designs()
  design = copy designs[rng.below(designs.size)]
  match rng.below(4) {
    0 => {
      (was, minutes) = (state.shop.catalog.slot(design).minutes, rng.below(1000))
      set_minutes(edit state, design, "{minutes}")
      expect state.notice is some(:done(_))
      if was == minutes { [] } else { [:takes(design, was), :takes(design, minutes)] }
    }
    1 => {
      others = designs.filter(other => other.kind == design.kind and other != design)
      other = rng.choice(others) else return []
      toggle_fit(edit state, design, other.model)
      [:fits(design, other.model)]
    }
    else => {
      cover = rng.choice(designs.filter(other => other.model == design.model)) else return []
      toggle_cover(edit state, design, cover.kind)
      [:lies_under(design, cover.kind)]
    }
  }
}

test "editing one fact about a model changes that one, and no other" (seed: Size) {
  var state = App.new(used_cart(seed, 2)), rng = random.new(u64(seed))
  for _ in 0..40 {
    before = copy state.shop
    edited = edit_one_fact(edit state, edit rng)
    (was, now) = (facts(before.catalog), facts(state.shop.catalog))
    is_refused = state.notice is some(:refused(_))
    expect was.difference(now).union(now.difference(was))
      == if is_refused { Set<Fact>() } else { Set.of(edited) }
    expect inventory(state.shop) == inventory(before)
  }
}

const lenovo = "Lenovo 100e Chromebook 2nd Gen"

fn with_three_lenovos() -> Typist {
  var user = Typist.new(Workshop.new())
  for chip in ["MTK", "AST", "Intel"] { _ = user.press("a{lenovo} {chip}\r") }
  user
}

test "the list of fits shows both models' long names whole" {
  var user = with_three_lenovos()
  screen = user.press("{down.repeat(6)}f")
  rows = dialog_rows(screen)
  expect rows[1..9] == [
    "[ ] {lenovo} Intel screen",
    "fits {lenovo} MTK",
    "[ ] {lenovo} MTK screen",
    "fits {lenovo} Intel",
    "[ ] {lenovo} Intel screen",
    "fits {lenovo} AST",
    "[ ] {lenovo} AST screen",
    "fits {lenovo} Intel",
  ]
}

test "long names of models and machines keep their ends" {
  var user = with_three_lenovos()
  models = user.press("")
  for chip in ["MTK", "AST", "Intel"] { expect models.contains(" {chip} ") }

  machines = user.press("1a\rLCSD-2024-CB-0001\ra\rLCSD-2024-CB-0002\r")
  expect machines.lines()
      .filter_map(line => line.strip_prefix("▾ LCSD"))
      .map(line => "{line.cut(' ').0.last_bytes(4)}")
    == ["0001", "0002"]
}
