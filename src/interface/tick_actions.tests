import ../helpers { dells, four_dells, four_dells_planned, sample_cart, send_part, swap_parts }
import ../record
import ./typist { Typist, choices, dialog_rows, down, escape, has_line, moves_and_minutes, restart }

test "a donor is ticked off with no question, and then each machine that it helps" {
  var user = Typist.new(four_dells_planned())
  screen = user.press("/B\rt")
  expect user.state.dialog is none and moves_and_minutes(user) == (6, 36)
  expect has_line(screen, "▸ Tray bin 3 parts 0 parts")
  expect user.state.shop.faults("B", :today) == ["battery", "keyboard", "board", "screen"]
  expect not user.state.sheet.any(line => line.starts_with("Open B"))
  expect user.state.sheet.has("  [ ] Fit a good Dell 3100 battery from the Tray bin (1 min)")

  restart(edit user)
  expect has_line(user.press("t"), "▸ A Dell 3100 works") and moves_and_minutes(user) == (2, 16)

  last = user.press("/D\rt")
  expect moves_and_minutes(user) == (0, 0) and last.contains("2 of 4 work")
  expect has_line(last, "▸ Tray bin 0 parts") and has_line(last, "▸ Scrap bin 3 parts")
}

test "t says so on a heading that has nothing to tick off" {
  var user = Typist.new(four_dells_planned())
  _ = user.press("/B\rt")
  expect user.press("/{each("B", "C", "Scrap", "Tray")}\rt").contains("nothing to tick off")
  expect user.state.revision == 1
}

test "a machine that waits for a donor is asked about, and the two are one step to undo" {
  var user = Typist.new(four_dells_planned())
  expect named(user.press("/D\rt")) == ["B"]
  _ = user.press(escape)
  expect user.state.dialog is none and user.state.revision == 0

  expect has_line(user.press("t\r"), "▾ D Dell 3100 works") and moves_and_minutes(user) == (4, 20)
  expect helpers.on_tray(user.state.shop) == ["good battery", "good screen"]
  expect has_line(user.press("u"), "▸ Tray bin 0 parts") and moves_and_minutes(user) == (6, 55)
}

test "a donor can't be removed, and each tick's message says what it recorded" {
  var user = Typist.new(sample_cart())
  refused = user.press("/CB-104\r{down.repeat(6)}mCB-102\r/CB-104\rx")
  expect has_line(refused, "The plan moves parts for CB-104. Cancel those moves first.")

  machines = user.press("/CB-102\rt\r")
  expect has_line(machines, "Ticked off CB-102 and CB-104. u takes that back.")
  expect machines.contains("2 of 12 work")

  bin = user.press("/Spares\r{down}mScrap\r/Spares\rt")
  expect has_line(bin, "Ticked off 1 move from the Spares bin. u takes that back.")
}

// Returns the machines that the question on the screen names.
fn named(screen: Str) -> List<Text> {
  inside = dialog_rows(screen).join(" ")
  (_, some(rest)) = inside.cut_text("waits for ") else panic("nothing is asked: {screen}")
  rest.cut('.').0.split(',').map(tag => "{tag.trim()}")
}

fn trading_screens() -> Typist {
  var shop = four_dells()
  swap_parts(edit shop, "screen", "C", "A")
  Typist.new(shop)
}

test "machines that trade in a circle are ticked off together" {
  var user = trading_screens()
  expect moves_and_minutes(user) == (2, 24)
  expect user.state.sheet.has("  [ ] Fit the bad screen from A, which is on the tray (4 min)")

  (one, other) = each(("A", "C"), ("C", "A"))
  expect named(user.press("/{one}\rt")) == [other]
  expect has_line(user.press("\r"), "▸ Tray bin 0 parts") and moves_and_minutes(user) == (0, 0)
  expect user.state.shop.faults("A", :today) == ["battery"]
  expect user.state.shop.faults("C", :today) == ["board", "screen"]
}

// Each machine gives its screen to the one before it.
fn chain(tags: [Text]) -> Typist {
  var shop = dells(tags.map(tag => tag[..]))
  for at in 1..tags.size { send_part(edit shop, "screen", tags[at], tags[at - 1]) }

  Typist.new(shop)
}

test "the question names every machine down a chain of 100" {
  tags = List.filled_by(100, at => "CB-{100 + at}")
  var user = chain(tags)
  expect named(user.press("t")) == tags[1..]
  expect user.press("\r").contains("Ticked off CB-100 and 99 others.")
  expect moves_and_minutes(user) == (0, 0)
}

test "a question that's too long for the screen scrolls" {
  var user = chain(List.filled_by(300, at => "CB-{100 + at}"))
  screen = user.press("t")
  expect screen.contains("Tick off 300 machines together?") and screen.contains("Enter ticks")
  expect not screen.contains("CB-399") and user.press(down.repeat(30)).contains("CB-399.")
}

test "the cart can't change under the question" {
  var user = Typist.new(four_dells_planned())
  _ = user.press("/C\rx")
  _ = user.press("/D\rt{each("u", "c", "t", "3x")}\r")
  expect moves_and_minutes(user) == (4, 20) and user.state.revision == 2
}

const file_with_own_tray = """
  \{
    "models": [
      \{"name": "Dell 3100", "slots": [
        \{"kind": "battery", "minutes": 1, "under": [], "also_fits": []}
      ]}
    ],
    "machines": [],
    "bins": [
      \{"name": "Spares", "parts": []},
      \{"name": "Scrap", "parts": []},
      \{"name": "tray", "parts": [
        \{"kind": "battery", "model": "Dell 3100", "condition": "good",
          "move_to": \{"bin": "Spares"}, "why": "chosen"}
      ]}
    ]
  }
  """

test "an older file's tray is the Tray, which can be ticked off, but not removed or renamed" {
  var user = Typist.new(record.decode(file_with_own_tray))
  expect user.state.shop.bins.keys() == ["Spares", "Scrap", "Tray"]
  expect has_line(user.press("/Tray\r"), "battery Dell 3100 good → the Spares bin")

  screen = user.press("t")
  expect has_line(screen, "▸ Spares bin 1 part") and has_line(screen, "▾ Tray bin 0 parts")
  expect user.press(each("x", "rDish\r")).contains("The Tray bin has to stay")
  expect user.state.revision == 1
}

test "t on the Bench screen lists the machines that are left, until there are none" {
  var user = Typist.new(four_dells_planned())
  _ = user.press("3t")
  expect choices(user) == ["B 19 min", "A 20 min", "D 16 min"]
  expect named(user.press("{down}{down}\r")) == ["B"] and user.state.revision == 0
  _ = user.press("\rt")
  expect choices(user) == ["A 20 min"]
  expect user.press("\r").contains("No moves are planned.")
  expect user.press("t").contains("There's no machine left to tick off.")
}

test "in a circle, the list goes by when each machine is closed, and not opened" {
  var user = trading_screens()
  _ = user.press("3t")
  expect choices(user) == ["C 12 min", "A 12 min"] and named(user.press("\r")) == ["A"]
}
