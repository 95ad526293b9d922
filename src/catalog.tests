import ./model { Slot, typical_slots }

fn three_models() -> Catalog {
  var catalog = Catalog.new()
  for name in ["A", "B", "C"] { catalog.add_model(name, Model.new(typical_slots)) }
  catalog
}

fn screen(name: Str) -> Design { Design { model: name, kind: "screen" } }

test "a part fits its own model and those listed for it, and no others" {
  var catalog = three_models()
  catalog.set_fit(screen("A"), "B", true)
  catalog.set_fit(screen("B"), "C", true)
  expect catalog.fits(screen("A"), "A") and catalog.also_fits(screen("A")) == ["B"]
  expect catalog.also_fits(screen("B")) == ["C"]
  expect not catalog.fits(Design { model: "A", kind: "board" }, "B")

  catalog.set_fit(screen("A"), "B", false)
  expect not catalog.fits(screen("A"), "B")
}

test "both models need a slot for a part that they share" {
  var catalog = three_models()
  catalog.change_model("B", found => found.without_slot("screen"))
  expect catalog.set_fit(screen("A"), "B", true) fails :unknown("B screen")
  expect catalog.set_fit(screen("B"), "A", true) fails :unknown("B screen")
}

test "a model or a slot that comes back isn't listed any more" {
  var catalog = three_models()
  catalog.set_fit(screen("A"), "B", true)
  catalog.set_fit(screen("A"), "C", true)
  catalog.remove_model("B")
  catalog.add_model("B", Model.new(typical_slots))
  catalog.change_model("C", found => found.without_slot("screen"))
  catalog.change_model("C", found => found.with_new_slot(Slot { kind: "screen", minutes: 1 }))
  expect catalog.also_fits(screen("A")).is_empty()
}

test "two models can't have one name" {
  var catalog = three_models()
  expect catalog.add_model("A", Model.new([])) fails :taken("A")
}
