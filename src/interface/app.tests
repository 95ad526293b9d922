import ../catalog { Design }
import ../helpers { cart }
import ../history { used_cart }
import ../record
import ../workshop { Part }
import ./model_outline

fn add_bins(edit state: App, count: Size) {
  for number in 0..count {
    _ = state.change("", (edit shop) => shop.add_bin("b{number}"))
  }
}

test "undo goes back 100 changes, and redo comes all the way forward" {
  var state = App.new(cart([]))
  add_bins(edit state, 103)
  latest = state.shop
  for _ in 0..100 { state.undo() }
  expect state.notice is some(:done(_)) and state.shop.bins.size == 3 + 3

  state.undo()
  expect state.notice is some(:refused(_)) and state.shop.bins.size == 3 + 3

  for _ in 0..100 { state.redo() }
  expect state.shop == latest
}

test "a change that's refused halfway leaves nothing behind, and a new change ends redo" {
  var state = App.new(cart([]))
  expect not state.change("", (edit shop) => for _ in 0..2 { shop.add_bin("Shelf") })
  expect state.shop.bins.size == 3 and state.revision == 0

  add_bins(edit state, 2)
  state.undo()
  _ = state.change("", (edit shop) => shop.add_bin("Shelf"))
  state.redo()
  expect state.shop.bins.keys()[3..] == ["b0", "Shelf"]
}

type PlanChange = scrap_a_part | cancel | clear | finish

fn change_plan(edit shop: Workshop, change: PlanChange, seed: Size) {
  id = shop.parts.keys().get(seed % max(shop.parts.size, 1)) else return
  match change {
    :scrap_a_part => shop.plan_move(id, :bin("Scrap"))
    :cancel => shop.cancel_move(shop.moving_parts().first() else id)
    :clear => shop.clear_plan()
    :finish => shop.finish_plan()
  }
}

// The selection keeps to its machine or bin and its slot, and to its part if that's still there.
fn expect_kept_selection(before: App, after: App) {
  (was, now) =
    (before.cart_rows()[before.selection.cart_row], after.cart_rows()[after.selection.cart_row])
  holder = was.holder(before.shop)
  expect now.holder(after.shop) == holder and now.spot(after.shop) == was.spot(before.shop)
  if after.cart_rows().has(was) and was.holder(after.shop) == holder { expect now == was }
}

test "whichever row is selected, a change of plan or its undoing leaves the selection there" (
  seed: Size,
  change: PlanChange,
) {
  var start = App.new(used_cart(seed, 2))
  start.selection.unfolded = Set.of(outline.holders(start.shop))
  for at in 0..start.cart_rows().size {
    start.selection.cart_row = at
    var changed = copy start
    expect changed.change("", (edit shop) => change_plan(edit shop, change, seed))
    expect_kept_selection(start, changed)

    var undone = copy changed
    undone.undo()
    expect_kept_selection(changed, undone)
  }
}

test "on the Models screen too, the selection keeps to its row as others come and go" {
  var state = App.new(cart([]))
  expect state.change("", (edit shop) => shop.change_catalog((edit all) => all.remove_model("A")))
  state.selection.model_row = each(0..model_outline.rows(state.shop).size)
  selected = model_outline.rows(state.shop)[state.selection.model_row]
  state.undo()
  expect model_outline.rows(state.shop)[state.selection.model_row] == selected
}

fn selected_kind(state: App) -> Text {
  :part(id, _) = state.cart_rows()[state.selection.cart_row] else panic("no part is selected")
  state.shop.part(id).design.kind
}

test "someone else's version, or undoing it, leaves the selection on its part in a bin" {
  var shop = cart([])
  for (bin, kind) in [("Scrap", "bezel"), ("Spares", "battery"), ("Spares", "board")] {
    _ = shop.add_part(Part { design: Design { model: "A", kind }, condition: :good }, :bin(bin))
  }

  var state = App.new(shop), theirs = record.decode(record.encode(shop))
  if each(false, true) { theirs.add_machine("a1", "A") }
  state.go_to(:bin("Spares"), true)
  state.selection.cart_row = 1
  state.give_way_to(theirs)
  expect selected_kind(state) == "battery"
  state.undo()
  expect selected_kind(state) == "battery"
}

// Says all that the screen shows of the selected row, and nothing of a part's id.
fn selected_row(state: App) -> Text {
  row = state.cart_rows()[state.selection.cart_row]
  :part(id, stage) = row else return "{row}"
  "{stage} {state.shop.part(id)} {state.shop.place(id, :today)} {state.shop.place(id, :planned)}"
}

test "whichever row is selected, it still is in someone else's version, and in mine again" (
  seed: Size,
) {
  var start = App.new(used_cart(seed, 2))
  start.selection.unfolded = Set.of(outline.holders(start.shop))
  theirs = record.decode(record.encode(start.shop))
  for at in 0..start.cart_rows().size {
    start.selection.cart_row = at
    var state = copy start
    state.give_way_to(theirs)
    expect selected_row(state) == selected_row(start)
    state.undo()
    expect selected_row(state) == selected_row(start)
  }
}
