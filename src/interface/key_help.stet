// The last line of help, which lists the keys that work on any row. So it holds still as the
// selection moves.
import extra/term_ui as ui
import ./look

pub data KeyHelp { key: Char, does: Text }

pub fn KeyHelp.new(key: Char, does: Str) -> KeyHelp { KeyHelp { key, does } }

pub const on_every_screen: List<KeyHelp> = [KeyHelp('u', "undo"), KeyHelp('q', "quit")]

pub fn show(keys: [KeyHelp]) {
  runs = keys.flat_map(help => [look.strong("{help.key}"), look.muted(" {help.does}  ")])
  ui.styled_text(runs, wraps: false)
}
