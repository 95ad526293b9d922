// Keeps the file up to date with the screen, and warns when it can't.
import extra/term_ui as ui
import ../storage { Storage }
import ../workshop { Workshop }
import ./app { App }

const save_interval = 250ms

// Any timer would do, since the screen is drawn before one falls due.
const time_to_draw = 50ms

pub type Autosave {
  pub readonly file: Storage,
  saved_revision: Int = 0,
  has_unseen_warning: Bool = false,  // A save has failed, and the screen may not say so yet.
  // The technician's version, from when it gives way to someone else's until the next save.
  displaced: Frozen<Workshop>? = none,
}

pub fn Autosave.new(take file: Storage) -> Autosave { Autosave { file } }

pub fn Autosave.run_timers(edit self, edit state: App) {
  if @is_behind(state) and ui.every("save", save_interval) { @save(edit state) }
  if @has_unseen_warning and ui.after("warning", time_to_draw) { @has_unseen_warning = false }
}

// Saves without waiting for the timer. Returns false while a warning that a save has failed is
// still to be drawn.
pub fn Autosave.save_or_warn(edit self, edit state: App) -> Bool {
  if @is_behind(state) and not @has_unseen_warning { @save(edit state) }
  not @has_unseen_warning
}

// Returns the technician's work if it isn't in the file, with the reason.
pub fn Autosave.save_at_exit(edit self, state: App) -> (Frozen<Workshop>, Text)? {
  conflict = "someone else has changed the file"
  if not @is_behind(state) { return (try @displaced, conflict) }

  outcome = @file.save(state.shop) catch failure { return (state.shop, failure.reason) }
  if outcome is :saved { none } else { (state.shop, conflict) }
}

fn Autosave.is_behind(self, state: App) -> Bool { state.revision != @saved_revision }

// After a failure the work goes on, with a warning, and the save is tried again.
fn Autosave.save(edit self, edit state: App) {
  outcome = @file.save(state.shop) catch failure {
    if state.save_warning is none { @has_unseen_warning = true }
    state.save_warning = "Not saved: {failure.reason}"
    return
  }

  match take outcome {
    :saved => {
      @displaced = none
      state.save_warning = none
    }
    :changed_elsewhere(theirs) => {
      @displaced = state.shop
      state.give_way_to(theirs)
    }
  }

  @saved_revision = state.revision
}
