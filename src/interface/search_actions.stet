// Asking for a search for repairs, and deciding when it runs.
import cores
import extra/term_ui as ui
import ../opening { plan_minutes }
import ../suggestion
import ../workshop { Workshop }
import ./app { App, Search }
import ./autosave { Autosave }
import ./dialog { Proposal }

pub fn suggest_for_machine(edit state: App, tag: Text) {
  otherwise = "The bins and the broken machines can't spare all that {tag} needs."
  state.wanted_search = Search { machines: [tag], otherwise }
}

pub fn suggest_for_cart(edit state: App) {
  otherwise = "No more machines can be made whole from the parts that are free."
  state.wanted_search = Search { machines: state.shop.machines.keys(), otherwise }
}

// The screen and the timers wait for a search, however long it takes. So one that's wanted only
// begins once the cart is in the file, or the screen says that it isn't. Call this after each pass
// of the view.
pub fn save_and_search(edit state: App, edit saver: Autosave) {
  if state.wanted_search is none { return }

  // A key calls off a search that's still waiting, since its proposal would otherwise replace
  // whatever that key opened, and take the keys that follow.
  ui.intercept_keys(event => {
    if event is :key(_, _) { state.wanted_search = none }
    false
  })

  is_ready = saver.save_or_warn(edit state)

  // A save may have found someone else's version, which isn't the cart that was asked about.
  if state.dialog is some(:changed_elsewhere) { state.wanted_search = none }
  if is_ready { run_search(edit state) }
}

// Runs the search that's wanted, if any, and proposes its moves. It runs on another thread, so that
// a signal ends the wait, and leaves time to save or print the cart.
pub fn run_search(edit state: App) {
  search = state.wanted_search.take() else return
  shop = state.shop
  moves = cores.compute(() => suggestion.suggest(shop, search.machines)) else return
  if moves.is_empty() { return state.refuse(search.otherwise) }

  var after: Workshop = copy state.shop
  suggestion.plan_moves(edit after, moves) catch _ { panic("a suggested part fits") }
  gained = after.count_whole(:planned) - state.totals.whole_planned
  minutes = plan_minutes(after) - state.totals.minutes
  title = "{gained.with_noun("more working machine", "more working machines")} for {minutes} min"
  lines = moves.group_by(one => one.to.machine).map((tag, group) => {
    sources = group.map(one => "{one.to.kind} from {state.shop.place(one.part, :today)}")
    "{tag}: {sources.join(", ")}"
  })

  state.dialog = :proposal(Frozen.of(Proposal { title, lines, moves }))
}
