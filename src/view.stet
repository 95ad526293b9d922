// What surrounds every screen: the totals above it, and the keys below.
import extra/term_ui as ui
import ./app { App }
import ./cart_screen
import ./dialog_view
import ./look

// This runs again after every key or timer, so change the state only inside a handler, such as
// `if ui.is_pressed(…)` or `if ui.every(…)`.
pub fn show(edit state: App) {
  ui.intercept_keys(event => {
    if event is :key(_, _) { state.notice = none }
    false
  })

  ui.label(summary(state), align: :right)
  ui.separator()
  cart_screen.show(edit state)
  ui.separator()
  if ui.is_pressed(:char('u'), help: "undo") { state.undo() }
  if ui.is_pressed(:char('U')) { state.redo() }
  if ui.is_pressed(:char('q'), help: "quit") { ui.quit() }
  notice_line(state)
  ui.key_help()
  dialog_view.show(edit state)
}

fn notice_line(state: App) {
  if state.save_warning is some(warning) { ui.styled_text([look.bad(warning)]) }
  match state.notice {
    some(:done(text)) => ui.text(text)
    some(:refused(text)) => ui.styled_text([look.bad(text)])
    none => ui.label("")
  }
}

fn summary(state: App) -> Text {
  totals = state.totals
  today = "{totals.whole_today} of {state.shop.machines.size} work"
  if totals.moves == 0 { return today }
  "{today} → {totals.whole_planned} after {totals.moves.with_noun("move", "moves")}, {totals.minutes} min"
}
