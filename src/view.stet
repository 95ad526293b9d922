// What surrounds every screen: the totals above it, and the keys below.
import extra/term_ui as ui
import ./app { App }
import ./cart_screen

// This runs again after every key or timer, so change the state only inside a handler, such as
// `if ui.is_pressed(…)` or `if ui.every(…)`.
pub fn show(edit state: App) {
  ui.label(summary(state), align: :right)
  ui.separator()
  cart_screen.show(edit state)
  ui.separator()
  if ui.is_pressed(:char('q'), help: "quit") { ui.quit() }
  ui.key_help()
}

fn summary(state: App) -> Text {
  totals = state.totals
  today = "{totals.whole_today} of {state.shop.machines.size} work"
  if totals.moves == 0 { return today }
  "{today} → {totals.whole_planned} after {totals.moves.with_noun("move", "moves")}, {totals.minutes} min"
}
