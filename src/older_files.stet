// Brings the record from an older file, or one that was edited by hand, up to date.
part of record

// Pushes come last, since they're found by comparing kinds.
fn Record.repair(edit self) {
  @lower_kinds()
  @adopt_tray()
  @settle_pushes()
}

fn Record.lower_kinds(edit self) {
  for edit listed in @models {
    for edit slot in listed.slots {
      slot.kind = kind_named(slot.kind)
      for edit cover in slot.under { cover = kind_named(cover) }
    }
  }

  @edit_parts((edit listed) => listed.kind = kind_named(listed.kind))
}

// An older file may have a bin of the technician's own called "tray", which becomes the Tray.
fn Record.adopt_tray(edit self) {
  names = @bins.map(bin => bin.name).filter(name => name.equals_no_case_ascii(tray))
  own = names.first() else return
  if names.size > 1 { fail Refusal.taken(own) }
  for edit bin in @bins {
    if bin.name == own { bin.name = tray }
  }

  @edit_parts((edit listed) => {
    if listed.move_to is some(:bin(name)) and name == own { listed.move_to = :bin(tray) }
  })
}

// Decides which moves are pushes. An older file doesn't say, and may push a bad part to Spares or a
// good one to Scrap. So unless it says that a move was chosen, that's a push if it could be one.
fn Record.settle_pushes(edit self) {
  filled = Set.of(@entries().filter(one => one.planned != one.today).map(one => one.planned))
  for edit machine in @machines {
    for edit listed in machine.parts {
      if listed.move_to is none or listed.why is some(:chosen) { continue }
      is_push = listed.move_to is some(:bin(name))
        and (name == spares or name == scrap)
        and filled.has(:slot(Spot { machine: machine.tag, kind: listed.kind }))

      listed.why = if is_push { :pushed } else { :chosen }
      if is_push { listed.move_to = :bin(bin_for(listed.condition)) }
    }
  }
}

fn Record.edit_parts(edit self, change: fn(edit PartRecord)) {
  for edit machine in @machines {
    for edit listed in machine.parts { change(edit listed) }
  }

  for edit bin in @bins {
    for edit listed in bin.parts { change(edit listed) }
  }
}
