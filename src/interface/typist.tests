// Types into the view, with no terminal.
import extra/term_ui as ui
import ../record
import ../workshop { Workshop }
import ./app { App }
import ./search_actions
import ./view

pub const up = "\x1b[A"
pub const down = "\x1b[B"
pub const right = "\x1b[C"
pub const left = "\x1b[D"
pub const escape = "\x1b"

pub data Typist { state: App, session: ui.Session }

pub fn Typist.new(take shop: Workshop) -> Typist {
  Typist { state: App.new(shop), session: ui.Session.new((80, 24)) }
}

// Returns the screen after these keys.
pub fn Typist.press(edit self, keys: Str) -> Text {
  @session.send_keys(keys)
  @session
    .render((edit provider) => with ui.View = edit provider {
      view.show(edit @state)
      search_actions.run_search(edit @state)
    })
    .text()
}

pub fn moves_and_minutes(user: Typist) -> (Int, Int) {
  (user.state.totals.moves, user.state.totals.minutes)
}

// Returns the open menu's lines, with single spaces between their words.
pub fn choices(user: Typist) -> List<Text> {
  some(:menu(menu)) = user.state.dialog else panic("no menu is open")
  menu.choices.map(choice => "{choice.label} {choice.detail}".words().list().join(" "))
}

// Returns the labels that the open menu shows for what has been typed.
pub fn listed(user: Typist) -> List<Text> {
  some(:menu(menu)) = user.state.dialog else panic("no menu is open")
  menu.matches().map(at => menu.choices[at].label)
}

// Returns the text between the borders of the dialog that's on the screen.
pub fn dialog_rows(screen: Str) -> List<Text> {
  screen.lines().filter_map(line => line.split_text("│").get(1)).map(row => "{row.trim()}")
}

// Quits, and starts again from the file.
pub fn restart(edit user: Typist) {
  user = Typist.new(record.decode(record.encode(user.state.shop)))
}

// Says whether the screen has this line, whatever the spaces between its words, and any scrollbar.
pub fn has_line(screen: Str, wanted: Str) -> Bool {
  screen.lines().any(line => line.trim_suffix("┃").words().list().join(" ") == wanted)
}
