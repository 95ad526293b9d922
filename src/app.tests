import ./helpers { cart }

fn add_bins(edit state: App, count: Size) {
  for number in 0..count {
    _ = state.change("", (edit shop) => shop.add_bin("b{number}"))
  }
}

test "undo goes back 100 changes, and redo comes all the way forward" {
  var state = App.new(cart([]))
  add_bins(edit state, 103)
  latest = state.shop
  for _ in 0..100 { state.undo() }
  expect state.notice is some(:done(_)) and state.shop.bins.size == 2 + 3

  state.undo()
  expect state.notice is some(:refused(_)) and state.shop.bins.size == 2 + 3

  for _ in 0..100 { state.redo() }
  expect state.shop == latest
}

test "a change that's refused halfway leaves nothing behind, and a new change ends redo" {
  var state = App.new(cart([]))
  expect not state.change("", (edit shop) => for _ in 0..2 { shop.add_bin("Shelf") })
  expect state.shop.bins.size == 2 and state.revision == 0

  add_bins(edit state, 2)
  state.undo()
  _ = state.change("", (edit shop) => shop.add_bin("Shelf"))
  state.redo()
  expect state.shop.bins.keys()[2..] == ["b0", "Shelf"]
}
