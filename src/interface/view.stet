// What surrounds every screen: the tabs and totals above it, and the keys below.
import extra/term_ui as ui
import extra/tui { Style }
import ./app { App, Screen }
import ./bench_screen
import ./cart_screen
import ./dialog_view
import ./key_help
import ./look
import ./model_screen

// This runs again after every key or timer, so change the state only inside a handler, such as
// `if ui.is_pressed(…)` or `if ui.every(…)`.
pub fn show(edit state: App) {
  ui.intercept_keys(event => {
    if event is :key(_, _) { state.notice = none }
    false
  })

  header(edit state)
  ui.separator()
  standing_keys = match state.screen {
    :cart => cart_screen.show(edit state)
    :models => model_screen.show(edit state)
    :bench => bench_screen.show(edit state)
  }

  ui.separator()
  if ui.is_pressed(:char('u')) { state.undo() }
  if ui.is_pressed(:char('U')) { state.redo() }
  if ui.is_pressed(:char('q')) { ui.quit() }
  notice_line(state)
  ui.column(height: :fixed(1), () => ui.key_help())
  if state.dialog is none { key_help.show(standing_keys) } else { ui.label("") }
  dialog_view.show(edit state)
}

fn header(edit state: App) {
  ui.row(gap: 1, () => {
    for screen in Screen.all {
      ui.label(" {screen.key} {screen.title} ", style: Style { reverse: screen == state.screen })
      if ui.is_pressed(:char(screen.key)) { state.screen = screen }
    }

    ui.label(summary(state), align: :right, width: :fill)
  })
}

fn notice_line(state: App) {
  if state.save_warning is some(warning) { ui.styled_text([look.bad(warning)]) }
  match state.notice {
    some(:done(text)) => ui.text(text)
    some(:refused(text)) => ui.styled_text([look.bad(text)])
    none => ui.label("")
  }
}

fn summary(state: App) -> Text {
  totals = state.totals
  today = "{totals.whole_today} of {state.shop.machines.size} work"
  if totals.moves == 0 { return today }
  "{today} → {totals.whole_planned} after {totals.moves.with_noun("move", "moves")}, {totals.minutes} min"
}
