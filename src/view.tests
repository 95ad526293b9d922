import ./helpers { cart, expect_same, random_cart }
import ./record
import ./typist { Typist, down, escape, has_line, up }

test "the keys for the selected row are listed above those that always work" {
  var user = Typist.new(cart(["a1 screen"]))
  screen = user.press("\r{down.repeat(6)}")
  expect has_line(screen, "enter fold s suggest donors m move space good/bad x missing")
  expect has_line(screen, "S suggest for all a add machine b add bin / find u undo q quit")
}

test "a broken machine's heading has the most keys, and they're all listed" {
  var user = Typist.new(cart(["a1 screen"]))
  screen = user.press("")
  expect has_line(screen, "enter unfold s suggest donors c give up t tick off r rename x remove")
  expect has_line(screen, "S suggest for all a add machine b add bin / find u undo q quit M model")
}

fn any_keys(choice: u8) -> Text {
  letters = "123abcdfmMnrsStuUx/ ".char_list().map(char => "{char}")
  answered = "7mMscfn".char_list().map(char => "{char}\r")
  all = letters + answered + ["\r", "\r", "\r", escape, escape, up, down, down, down]
  all[choice % all.size]
}

test "whatever is typed, the cart can be drawn, saved and read back" (seed: u8, choices: List<u8>) {
  set_time_limit(120s)
  var user = Typist.new(random_cart(seed, 3))
  _ = user.press("\r")
  for choice in choices.first_items(60) {
    _ = user.press(any_keys(choice))
    saved = record.encode(user.state.shop)
    again = record.decode(saved)
    expect record.encode(again) == saved
    expect_same(again, user.state.shop)
  }
}

test "every screen and dialog can be drawn at any size" (columns: u8, rows: u8) {
  var user = Typist.new(cart(["a1 screen", "a2 board"]))
  user.session.resize((Int(columns), Int(rows)))
  for typed in ["\r", "s", "\r", "b", escape, "/", escape, "2", "3"] { _ = user.press(typed) }
  expect user.state.totals.whole_planned == 1 and user.state.screen is :bench
}
