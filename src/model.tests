fn slot(kind: Str, under: List<Text> = []) -> Slot { Slot { kind, minutes: 1, under } }

fn kinds(model: Model) -> List<Text> { model.slots.map(one => one.kind) }

test "covers come before what they cover" {
  model = Model.new([slot("board", ["fan"]), slot("fan", ["lid"]), slot("lid"), slot("screen")])
  expect kinds(model) == ["lid", "fan", "board", "screen"]
}

test "a model that couldn't be taken apart is refused" {
  expect Model.new([slot("lid", ["lid"])]) fails :covers_itself
  expect Model.new([slot("lid", ["fan"]), slot("fan", ["lid"])]) fails :covers_itself
  expect Model.new([slot("fan", ["lid"])]) fails :unknown("lid")
  expect Model.new([slot("lid"), slot("lid")]) fails :taken("lid")
  expect Model.new([slot("")]) fails :bad_name
}

test "reaching a part clears its covers, and theirs" {
  model = Model.new(typical_slots)
  expect model.to_clear(Set.of(["board"])) == Set.of(["board", "battery", "bottom cover"])
  expect model.to_clear(Set.of(["bezel"])) == Set.of(["bezel"])
  expect model.to_clear(Set()).is_empty()
}

test "a slot can be added or changed" {
  model =
    Model.new([slot("fan")]).with_new_slot(slot("lid")).with_changed_slot(slot("fan", ["lid"]))
  expect model.slots == [slot("lid"), slot("fan", ["lid"])]
}

test "dropping a slot leaves what it covered under its own covers" {
  model = Model.new(typical_slots).without_slot("battery")
  expect not model.has("battery")
  expect model.to_clear(Set.of(["board"])) == Set.of(["board", "bottom cover"])
}
