// The outline of machines and bins, and its keys.
import extra/term_ui as ui
import extra/tui { Run }
import ../layout { Holder, PartId }
import ../opening { Opening }
import ../workshop { Stage, Workshop }
import ./app { App }
import ./cart_actions
import ./dialog { Choice }
import ./key_help { KeyHelp, on_every_screen }
import ./look { good, bad, moving, muted, plain, strong }
import ./outline { Row }
import ./plan_actions
import ./rename_actions
import ./search_actions
import ./shortening { shorten }
import ./tick_actions

const columns = [
  ui.TableColumn { title: "Machine or bin", width: :weighted(17) },
  ui.TableColumn { title: "Model", width: :weighted(13) },
  ui.TableColumn { title: "Today", width: :weighted(24) },
  ui.TableColumn { title: "Plan", width: :weighted(22) },
]

// Returns the keys for the last line of help.
pub fn show(edit state: App) -> List<KeyHelp> {
  rows = state.cart_rows()
  state.selection.cart_row = ui.table_list(
    "cart",
    columns,
    rows.size,
    state.selection.cart_row,
    (at, column) => {
      ui.with_size(height: :fixed(1), (width, _) => {
        ui.styled_text([cells(state, rows[at], width)[column]], wraps: false)
      })
    },
  )

  row = rows[state.selection.cart_row]
  fold_keys(edit state, row.holder(state.shop))
  plan_keys(edit state, row)
  record_keys(edit state, row)
  if ui.is_pressed(:char('a')) { cart_actions.choose_model(edit state) }
  if ui.is_pressed(:char('b')) { state.ask("Name the new bin", :bin_name) }
  if ui.is_pressed(:char('/')) { find(edit state) }
  standing_keys(row)
}

// M goes at the end of this line, since a broken machine's own line of keys is full at 80 columns.
fn standing_keys(row: Row) -> List<KeyHelp> {
  var keys = [
    KeyHelp('S', "suggest for all"),
    KeyHelp('a', "add machine"),
    KeyHelp('b', "add bin"),
    KeyHelp('/', "find"),
  ] + on_every_screen

  if row is :heading(:machine(_)) { keys.push(KeyHelp('M', "model")) }
  keys
}

fn fold_keys(edit state: App, holder: Holder) {
  is_unfolded = state.selection.unfolded.has(holder)
  if ui.is_pressed(:enter, help: if is_unfolded { "fold" } else { "unfold" }) {
    state.go_to(holder, not is_unfolded)
  }

  if ui.is_pressed(:right) { state.selection.set_unfolded(holder, true) }
  if ui.is_pressed(:left) { state.go_to(holder, false) }
}

fn find(edit state: App) {
  choices = outline.holders(state.shop).map(holder => match holder {
    :machine(tag) => Choice {
      label: tag,
      name: tag,
      detail: health(state.shop, tag).text,
      action: :go_to(holder),
    }
    :bin(name) => Choice { label: name, name, detail: "bin", action: :go_to(holder) }
  })

  state.offer("Find a machine or a bin", choices, "There's nothing to find.")
}

fn plan_keys(edit state: App, row: Row) {
  if ui.is_pressed(:char('S')) { search_actions.suggest_for_cart(edit state) }
  if row is :heading(:machine(tag))
      and not state.shop.is_whole(tag, :planned)
      and ui.is_pressed(:char('s'), help: "suggest donors") {
    search_actions.suggest_for_machine(edit state, tag)
  }

  if row.spot(state.shop) is some(spot)
      and not state.shop.has_good(spot.machine, spot.kind, :planned)
      and ui.is_pressed(:char('s'), help: "suggest donors") {
    plan_actions.choose_donor(edit state, spot)
  }

  if row is :heading(:machine(tag)) and ui.is_pressed(:char('c'), help: "give up") {
    plan_actions.give_up(edit state, tag)
  }

  :part(id, _) = row else return
  if ui.is_pressed(:char('m'), help: "move") { plan_actions.choose_destination(edit state, id) }
  if state.shop.is_moving(id) and ui.is_pressed(:char('c'), help: "cancel move") {
    plan_actions.cancel_move(edit state, id)
  }
}

fn record_keys(edit state: App, row: Row) {
  if row is :heading(holder) and ui.is_pressed(:char('t'), help: "tick off") {
    tick_actions.tick_off(edit state, holder)
  }

  if row is :gap(spot) and ui.is_pressed(:char('n'), help: "it's there") {
    cart_actions.choose_design(edit state, :slot(spot))
  }

  if row.holder(state.shop) is :bin(name) and ui.is_pressed(:char('n'), help: "new part") {
    cart_actions.choose_design(edit state, :bin(name))
  }

  if row is :part(id, _) and ui.is_pressed(:char(' '), help: "good/bad") {
    cart_actions.toggle_condition(edit state, id)
  }

  if row is :heading(holder) and ui.is_pressed(:char('r'), help: "rename") {
    match holder {
      :machine(tag) => rename_actions.ask(edit state, :machine, tag)
      :bin(name) => rename_actions.ask(edit state, :bin, name)
    }
  }

  // Its help is in `standing_keys`.
  if row is :heading(:machine(tag)) and ui.is_pressed(:char('M')) {
    cart_actions.choose_other_model(edit state, tag)
  }

  // A part is removed from the row where it is today.
  if row is :part(_, :planned) | :gap(_) { return }
  if ui.is_pressed(:char('x'), help: if row is :part(_, _) { "missing" } else { "remove" }) {
    cart_actions.remove(edit state, row)
  }
}

// Each name is shortened to suit a column of this width.
fn cells(state: App, row: Row, width: Size) -> [Run; 4] {
  arrow = if state.selection.unfolded.has(row.holder(state.shop)) { "▾" } else { "▸" }
  match row {
    :heading(:machine(tag)) => [
      strong(marked(arrow, tag, width)),
      plain(shorten(state.shop.model_name(tag), width)),
      health(state.shop, tag),
      outcome(state.shop, tag),
    ]
    :heading(:bin(name)) => {
      today = state.shop.bin_contents(name, :today).size
      planned = state.shop.bin_contents(name, :planned).size
      [
        strong(marked(arrow, name, width)),
        muted("bin"),
        plain(today.with_noun("part", "parts")),
        moving(if planned == today { "" } else { planned.with_noun("part", "parts") }),
      ]
    }
    :part(id, stage) => part_cells(state.shop, id, stage, width)
    :gap(spot) => [plain("    {spot.kind}"), plain(""), bad("missing"), plain("")]
  }
}

fn marked(arrow: Str, name: Str, width: Size) -> Text { "{arrow} {shorten(name, width - 2)}" }

fn health(shop: Workshop, tag: Str) -> Run {
  faults = shop.faults(tag, :today)
  if faults.is_empty() { good("works") } else { bad("needs {faults.join(", ")}") }
}

fn outcome(shop: Workshop, tag: Str) -> Run {
  work = Opening.new(shop, tag)
  if work.handlings.is_empty() { return plain("") }

  time = "{work.minutes()} min"
  match (shop.is_whole(tag, :today), shop.is_whole(tag, :planned)) {
    (false, true) => good("becomes whole, {time}")
    (true, true) => good("still works, {time}")
    (true, false) => bad("stops working, {time}")
    (false, false) => moving("stays broken, {time}")
  }
}

fn part_cells(shop: Workshop, id: PartId, stage: Stage, width: Size) -> [Run; 4] {
  part = shop.part(id)
  condition = if part.condition is :good { good("good") } else { bad("bad") }
  model = muted(shorten(part.design.model, width))
  match stage {
    :today => [
      plain("    {part.design.kind}"),
      model,
      condition,
      moving(
        if shop.is_moving(id) { marked("→", "{shop.place(id, :planned)}", width) } else { "" }
      ),
    ]
    :planned => [
      moving("  + {part.design.kind}"),
      model,
      condition,
      moving(marked("←", "{shop.place(id, :today)}", width)),
    ]
  }
}
