// The bench instructions, and the keys that print, tick off or clear them.
import extra/term_ui as ui
import ./app { App }
import ./key_help { KeyHelp, on_every_screen }
import ./look { plain, strong }
import ./plan_actions
import ./tick_actions

// Returns the keys for the last line of help.
pub fn show(edit state: App) -> List<KeyHelp> {
  ui.scroll_list("sheet", state.sheet.size, at => {
    line = state.sheet[at]
    ui.styled_text([if line.starts_with(" ") { plain(line) } else { strong(line) }])
  })

  if ui.is_pressed(:char('t'), help: "tick off") { tick_actions.choose_machine(edit state) }
  if state.totals.moves > 0 { plan_keys(edit state) }
  on_every_screen
}

fn plan_keys(edit state: App) {
  if ui.is_pressed(:char('p'), help: "print") { state.wants_printing = true }
  if ui.is_pressed(:char('d'), help: "all done") { plan_actions.finish(edit state) }
  if ui.is_pressed(:char('x'), help: "clear plan") { plan_actions.clear(edit state) }
}
