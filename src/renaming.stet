// Names are what tie a workshop together, so one is changed by rewriting the workshop's record and
// reading that back.
import ./app { App }
import ./names { Names, kind_named }
import ./record { Record, Subject }
import ./refusal { Refusal }
import ./workshop { Workshop, is_built_in }

// A kind is renamed in every model, since that's how models know which slots correspond.
data Renaming { subject: Subject, from: Text, to: Text }

pub fn ask(edit state: App, subject: Subject, name: Str) {
  scope = if subject is :kind { ", in every model" } else { "" }
  state.ask("New name for {name}{scope}", :rename(subject, name))
}

pub fn rename(edit state: App, subject: Subject, from: Str, typed: Str) {
  to: Text = if subject is :kind { kind_named(typed) } else { typed }
  _ = state.change("{from} is now {to}.", (edit shop) => {
    shop = Renaming { subject, from, to }.apply(shop)
  })
}

fn Renaming.apply(self, shop: Workshop) -> Workshop {
  if @subject is :bin and is_built_in(@from) { fail Refusal.built_in(@from) }
  names = match @subject {
    :machine => shop.machines.keys()
    :bin => shop.bins.keys()
    :model => shop.catalog.models.keys()
    // Two models may have the same kind, and Model.new refuses one that has it twice.
    :kind => List<Text>()
  }

  // The new name is tried last, so that a refusal names the one that was there first.
  var taken = Names.new()
  for name in names.filter(name => name != @from) + [@to] { taken.add(name) }

  var saved = Record.of(shop)
  saved.edit_names((subject, edit name) => {
    if subject == @subject and name == @from { name = @to }
  })

  saved.to_workshop()
}
