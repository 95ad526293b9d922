import unicode
import ../catalog { Design }
import ../helpers { cart, expect_same, part_in, random_cart, send_part }
import ../model { Model, typical_slots }
import ../record
import ../workshop { Workshop }
import ./outline
import ./typist { Typist, dialog_rows, down, escape, has_line, up }

test "the keys for the selected row are listed above those that always work" {
  var user = Typist.new(cart(["a1 screen"]))
  screen = user.press("\r{down.repeat(6)}")
  expect has_line(screen, "enter fold s suggest donors m move space good/bad x missing")
  expect has_line(screen, "S suggest for all a add machine b add bin / find u undo q quit")
}

test "a broken machine's heading has the most keys, and they're all listed" {
  var user = Typist.new(cart(["a1 screen"]))
  screen = user.press("")
  expect has_line(screen, "enter unfold s suggest donors c give up t tick off r rename x remove")
  expect has_line(screen, "S suggest for all a add machine b add bin / find u undo q quit M model")
}

fn any_keys(choice: u8) -> Text {
  letters = "123abcdfmMnrsStuUx/ ".char_list().map(char => "{char}")
  answered = "7mMscfn".char_list().map(char => "{char}\r")
  all = letters + answered + ["\r", "\r", "\r", escape, escape, up, down, down, down]
  all[choice % all.size]
}

test "whatever is typed, the cart can be drawn, saved and read back" (seed: u8, choices: List<u8>) {
  set_time_limit(120s)
  var user = Typist.new(random_cart(seed, 3))
  _ = user.press("\r")
  for choice in choices.first_items(60) {
    _ = user.press(any_keys(choice))
    saved = record.encode(user.state.shop)
    again = record.decode(saved)
    expect record.encode(again) == saved
    expect_same(again, user.state.shop)
  }
}

test "every screen and dialog can be drawn at any size" (columns: u8, rows: u8) {
  var user = Typist.new(cart(["a1 screen", "a2 board"]))
  user.session.resize((Int(columns), Int(rows)))
  for typed in ["\r", "s", "\r", "b", escape, "/", escape, "2", "3"] { _ = user.press(typed) }
  expect user.state.totals.whole_planned == 1 and user.state.screen is :bench
}

// Three models, two machines and a bin, whose names are "Q", the filler and a digit. The first
// model's battery fits the others. The first machine gives its own to the second, whose own goes to
// the bin.
fn cart_of_long_names(filler: Str) -> Workshop {
  names = List.filled_by(6, at => "Q{filler}{at}")
  var shop = Workshop.new()
  shop.change_catalog((edit models) => {
    for name in names[..3] { models.add_model(name, Model.new(typical_slots[..2])) }
    for host in names[1..3] {
      models.set_fit(Design { model: names[0], kind: "battery" }, host, true)
    }
  })

  for tag in names[3..5] { shop.add_machine(tag, names[0]) }
  shop.add_bin(names[5])
  shop.plan_move(part_in(shop, names[4], "battery"), :bin(names[5]))
  send_part(edit shop, "battery", names[3], names[4])
  shop
}

// Returns the last digit of each name on the screen, once it has checked how the name is shown.
fn name_ends(screen: Str, filler: Str) -> Text {
  shown = screen.words().filter(word => word.starts_with("Q")).map(word => word.trim_suffix(","))
  for name in shown {
    if name.cut_text("…") is (start, some(end)) {
      expect "Q{filler}".starts_with(start) and filler.ends_with(end[..end.size - 1])
      expect unicode.display_width(end) >= unicode.display_width(start)
    } else {
      expect name[..name.size - 1] == "Q{filler}"
    }
  }

  shown.map(name => name.last_bytes(1)).join("")
}

test "at any width, each name in an outline is whole, or has lost only its middle" (
  length: u8,
  extra_columns: u8,
  is_wide: Bool,
) {
  filler = (if is_wide { "箱" } else { "x" }).repeat(length % 64)
  var user = Typist.new(cart_of_long_names(filler))
  user.state.selection.unfolded = Set.of(outline.holders(user.state.shop))
  for columns in [80, 60 + Int(extra_columns)] {
    user.session.resize((columns, 24))
    expect name_ends(user.press("1"), filler) == "30" + "004" + "40" + "00503" + "504"
    models = name_ends(user.press("2"), filler)
    expect models == "01212" or (columns < 80 and models == "0112")
  }
}

test "at any width, the selected fit is shown whole" (
  length: u8,
  extra_columns: u8,
  is_wide: Bool,
) {
  filler = (if is_wide { "箱x" } else { "xx " }).repeat(length % 40)
  var user = Typist.new(cart_of_long_names(filler))
  user.session.resize((40 + Int(extra_columns), 24))
  _ = user.press("2{down}{down}f")
  for at, label in typist.listed(user) {
    screen = user.press(if at == 0 { "" } else { down })
    inside = dialog_rows(screen).join("")
    expect inside.replace("┃", "").replace(" ", "").contains(label.replace(" ", ""))
  }
}
