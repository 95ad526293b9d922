// What the technician does to change a name, on either screen.
import ../names { Subject, kind_named }
import ../renaming { Renaming }
import ./app { App }

pub fn ask(edit state: App, subject: Subject, name: Str) {
  scope = if subject is :kind { ", in every model" } else { "" }
  state.ask("New name for {name}{scope}", :rename(subject, name))
}

pub fn rename(edit state: App, subject: Subject, from: Str, typed: Str) {
  to: Text = if subject is :kind { kind_named(typed) } else { typed }
  renaming = Renaming { subject, from, to }
  _ = state.change("{from} is now {to}.", (edit shop) => shop = renaming.apply(shop), :renamed)
}
