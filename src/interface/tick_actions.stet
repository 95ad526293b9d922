// What the technician does to record his work as he goes.
import ../layout { Holder }
import ../opening { Opening }
import ../schedule { closing_order }
import ./app { App }
import ./dialog { Batch, Choice }

pub fn choose_machine(edit state: App) {
  choices = closing_order(state.shop).map(work => Choice {
    label: work.machine,
    name: work.machine,
    detail: "{"{work.minutes()}".pad_start(3)} min",
    action: :tick_off(:machine(work.machine)),
  })

  state.offer("Which machine is done?", choices, "There's no machine left to tick off.")
}

pub fn tick_off(edit state: App, holder: Holder) {
  match holder {
    :machine(tag) => tick_off_machine(edit state, tag)
    :bin(name) => tick_off_bin(edit state, name)
  }
}

// Asks first, if the machine is to get a part that's still in another.
fn tick_off_machine(edit state: App, tag: Text) {
  if Opening.new(state.shop, tag).handlings.is_empty() {
    return state.refuse("There's nothing to tick off for {tag}.")
  }

  together = state.shop.with_donors(tag)
  donors = state.shop.machines.keys().filter(other => other != tag and together.has(other))
  batch = Batch { machine: tag, donors }
  if donors.is_empty() {
    record_batch(edit state, batch)
  } else {
    state.dialog = :batch(Frozen.of(batch))
  }
}

pub fn record_batch(edit state: App, batch: Batch) {
  others: Text = match batch.donors {
    [] => ""
    [donor] => " and {donor}"
    else => " and {batch.donors.size} others"
  }

  done = "Ticked off {batch.machine}{others}. u takes that back."
  _ = state.change(done, (edit shop) => shop.tick_off(batch.machine))
}

fn tick_off_bin(edit state: App, name: Str) {
  moves = state.shop.bound_for_other_bins(name).size
  if moves == 0 {
    return state.refuse("There's nothing to tick off: no part goes from {name} to another bin.")
  }

  done = "Ticked off {moves.with_noun("move", "moves")} from the {name} bin. u takes that back."
  _ = state.change(done, (edit shop) => shop.tick_off_bin(name))
}
