// Names are what tie a workshop together, so one is changed by rewriting the workshop's record and
// reading that back.
import ./app { App }
import ./modeling { kind_named }
import ./names { Names }
import ./record { PartRecord, Record }
import ./refusal { Refusal }
import ./workshop { Workshop, scrap, spares }

// A kind is renamed in every model, since that's how models know which slots correspond.
pub type Subject = machine | bin | model | kind

data Renaming { subject: Subject, from: Text, to: Text }

pub fn ask(edit state: App, subject: Subject, name: Str) {
  scope = if subject is :kind { ", in every model" } else { "" }
  state.ask("New name for {name}{scope}", :rename(subject, name))
}

pub fn rename(edit state: App, subject: Subject, from: Str, typed: Str) {
  to: Text = if subject is :kind { kind_named(typed) } else { typed }
  _ = state.change("{from} is now {to}.", (edit shop) => {
    shop = Renaming { subject, from, to }.apply(shop)
  })
}

fn Renaming.apply(self, shop: Workshop) -> Workshop {
  if @subject is :bin and (@from == spares or @from == scrap) { fail Refusal.built_in(@from) }
  names = match @subject {
    :machine => shop.machines.keys()
    :bin => shop.bins.keys()
    :model => shop.catalog.models.keys()
    // Two models may have the same kind, and Model.new refuses one that has it twice.
    :kind => List<Text>()
  }

  // The new name is tried last, so that a refusal names the one that was there first.
  var taken = Names.new()
  for name in names.filter(name => name != @from) + [@to] { taken.add(name) }

  var saved = Record.of(shop)
  @rewrite(edit saved)
  saved.to_workshop()
}

fn Renaming.rewrite(self, edit saved: Record) {
  for edit listed in saved.models {
    @replace(:model, edit listed.name)
    for edit slot in listed.slots {
      @replace(:kind, edit slot.kind)
      for edit cover in slot.under { @replace(:kind, edit cover) }
      for edit host in slot.also_fits { @replace(:model, edit host) }
    }
  }

  for edit machine in saved.machines {
    @replace(:machine, edit machine.tag)
    @replace(:model, edit machine.model)
    for edit part in machine.parts { @rewrite_part(edit part) }
  }

  for edit bin in saved.bins {
    @replace(:bin, edit bin.name)
    for edit part in bin.parts { @rewrite_part(edit part) }
  }
}

fn Renaming.rewrite_part(self, edit part: PartRecord) {
  @replace(:kind, edit part.kind)
  @replace(:model, edit part.model)
  match edit part.move_to {
    some(:machine(tag)) => @replace(:machine, edit tag)
    some(:bin(name)) => @replace(:bin, edit name)
    none => {}
  }
}

fn Renaming.replace(self, subject: Subject, edit name: Text) {
  if subject == @subject and name == @from { name = @to }
}
