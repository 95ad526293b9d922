import ./helpers { cart, expect_same, part_in, sample_file, send_part }
import ./history { used_cart }
import ./interface/typist { Typist, moves_and_minutes }

const small_file = """
  \{
    "models": [
      \{"name": "A", "slots": [\{"kind": "screen", "minutes": 4, "also_fits": ["B"]}]},
      \{"name": "B", "slots": [\{"kind": "screen", "minutes": 5}]}
    ],
    "machines": [
      \{"tag": "a1", "model": "A", "parts": [
        \{"kind": "screen", "model": "A", "condition": "good", "move_to": \{"machine": "b1"}}
      ]},
      \{"tag": "b1", "model": "B", "parts": [
        \{"kind": "screen", "model": "B", "condition": "bad", "move_to": \{"bin": "Scrap"}}
      ]}
    ],
    "bins": []
  }
  """

test "a file is read with its plan" {
  shop = decode(small_file)
  expect shop.is_whole("a1", :today) and not shop.is_whole("a1", :planned)
  expect shop.is_whole("b1", :planned) and not shop.is_whole("b1", :today)
}

test "a move counts as a push if it could be one, unless the file says that it was chosen" {
  (why, is_push) = each(("", true), (`, "why": "pushed"`, true), (`, "why": "chosen"`, false))
  contents = small_file.replace(`{"bin": "Scrap"}`, `{"bin": "Scrap"}` + why)
  shop = decode(contents)
  expect shop.pushed.keys()
    == if is_push { [part_in(shop, "b1", "screen")] } else { List<PartId>() }

  // Nothing takes the slot, or the bin isn't one that parts are pushed to.
  expect decode(contents.replace(`, "move_to": {"machine": "b1"}`, "")).pushed.is_empty()
  expect decode(with_bins(["Shelf"]).replace("Scrap", "Shelf")).pushed.is_empty()
}

test "a file's push goes to the bin for its part's condition, and a chosen move keeps its bin" {
  (why, is_push) = each(("", true), (`, "why": "pushed"`, true), (`, "why": "chosen"`, false))
  (condition, saved_bin, right_bin) = each(("good", "Scrap", "Spares"), ("bad", "Spares", "Scrap"))
  contents = small_file
    .replace(`{"bin": "Scrap"}`, `{"bin": "` + saved_bin + `"}` + why)
    .replace(`"bad"`, "\"{condition}\"")

  shop = decode(contents)
  screen = part_in(shop, "b1", "screen")
  expect shop.place(screen, :planned) == :bin(if is_push { right_bin } else { saved_bin })
  expect shop.pushed.has(screen) == is_push

  // With nothing to take its slot, it's my own move.
  alone = decode(contents.replace(`, "move_to": {"machine": "b1"}`, ""))
  expect alone.place(part_in(alone, "b1", "screen"), :planned) == :bin(saved_bin)
}

test "the sample cart is read, and reads back the same once it's saved" {
  shop = decode(sample_file)
  expect shop.catalog.models.keys() == ["Dell 3100", "HP 11 G8", "Lenovo 100e"]
  expect shop.is_whole("CB-101", :today) and shop.faults("CB-102", :today) == ["screen"]
  expect_same(decode(encode(shop)), shop)
}

test "a file that breaks a rule is refused" {
  expect decode(small_file.replace(`["B"]`, "[]")) fails Refusal.misfit("A screen", "b1")
  expect decode(small_file.replace(`"Scrap"`, `"Attic"`)) fails Refusal.misfit(_, _)
  expect decode(small_file.replace(`"tag": "b1"`, `"tag": "a1"`)) fails Refusal.taken("a1")
  expect decode(small_file.replace(`, "move_to": {"bin": "Scrap"}`, "")) fails Refusal.occupied(
    "screen",
    "b1",
  )
  expect decode(small_file.replace(`"minutes": 4`, `"minutes": -4`)) fails json.Error { .. }
  expect decode(small_file.replace("also_fits", "fits")) fails json.Error { .. }
}

test "a file with two names that differ only in case is refused" {
  expect decode(small_file.replace(`"b1"`, `"A1"`)) fails Refusal.taken("a1")
  expect decode(small_file.replace(`"B"`, `"a"`)) fails Refusal.taken("A")
  expect decode(with_bins(["Shelf", "SHELF"])) fails Refusal.taken("Shelf")
  expect decode(with_bins(["Étagère", "étagère"])) fails Refusal.taken("Étagère")
  expect decode(with_bins(["spares"])) fails Refusal.taken("Spares")
  expect decode(with_bins(["Étagère", "Etagere", "A1"])).bins.size == 6
}

test "a file's own tray becomes the Tray, with the moves into it, and a machine keeps that name" {
  name = each("tray", "Tray", "TRAY")
  shop = decode(with_bins(["Shelf", name]).replace("Scrap", name).replace("b1", name))
  expect shop.bins.keys() == ["Spares", "Scrap", "Tray", "Shelf"]
  expect shop.place(part_in(shop, name, "screen"), :planned) == :bin("Tray")
}

test "a file with two trays is still refused" {
  first = each("tray", "Tray")
  expect decode(with_bins([first, each("tray", "Tray", "TRAY")])) fails Refusal.taken(_)
}

test "a file's kinds of part are put in lower case, as typed ones are" {
  expect_same(
    decode(small_file.replace(`"screen", "model"`, `"Screen", "model"`)),
    decode(small_file),
  )
  expect_same(decode(small_file.replace("screen", "SCREEN")), decode(small_file))

  twice = small_file.replace(`"minutes": 5}`, `"minutes": 5}, {"kind": "Screen", "minutes": 5}`)
  expect decode(twice) fails Refusal.taken("screen")
}

test "an older file can need its kinds, its tray and a push repaired, all at once" {
  var saved = json.decode_saved<Record>(sample_file)
  spare = PartRecord {
    kind: "SCREEN",
    model: "Dell 3100",
    condition: :good,
    move_to: :machine("CB-102"),
  }

  saved.bins.push(BinRecord { name: "TRAY", parts: [spare] })
  saved.machines[1].parts[5].kind = "Screen"
  saved.machines[1].parts[5].move_to = :bin("Spares")

  var user = Typist.new(decode(json.encode(saved)))
  expect user.state.sheet.has("1 machine to open, once each. 12 min of screwdriver time.")
  expect user.state.sheet.has("  [ ] Take out the bad screen and put it in the Scrap bin (4 min)")
  expect user.state.sheet.has("  [ ] Fit a good Dell 3100 screen from the Tray bin (4 min)")
  _ = user.press("/CB-102\rc")
  expect moves_and_minutes(user) == (0, 0)
}

fn with_bins(names: [Str]) -> Text {
  bins = names.map(name => `{"name": "` + name + `", "parts": []}`)
  small_file.replace(`"bins": []`, `"bins": [` + bins.join(", ") + "]")
}

test "a workshop reads back as it was saved" {
  var shop = cart(["a1 screen", "b1 board", "c1"])
  shop.add_bin("Shelf")
  shop.remove_part(part_in(shop, "c1", "battery"))
  send_part(edit shop, "screen", "b1", "a1")
  shop.plan_move(part_in(shop, "c1", "bezel"), :bin("Shelf"))
  if each(true, false) { shop.finish_plan() }

  expect_same(decode(encode(shop)), shop)
}

test "any workshop reads back with every model, part and planned move" (seed: Size) {
  shop = used_cart(seed, 5)
  expect_same(decode(encode(shop)), shop)
}
