// The outline of models and their parts, and its keys.
import extra/term_ui as ui
import extra/tui { Run }
import ../catalog { Design }
import ../workshop { Workshop }
import ./app { App }
import ./key_help { KeyHelp, on_every_screen }
import ./look { muted, plain, strong }
import ./model_actions
import ./model_outline { Row }
import ./rename_actions
import ./shortening { shorten, shorten_list }

const columns = [
  ui.TableColumn { title: "Model and parts", width: :weighted(20) },
  ui.TableColumn { title: "Each way", width: :fixed(12) },
  ui.TableColumn { title: "Lies under", width: :weighted(20) },
  ui.TableColumn { title: "Also fits", width: :weighted(26) },
]

// Returns the keys for the last line of help.
pub fn show(edit state: App) -> List<KeyHelp> {
  rows = model_outline.rows(state.shop)
  if rows.is_empty() {
    ui.text(
      "Start here: press a to add a model of laptop. Then press 1, and a to add each machine."
    )
    ui.spacer()
  } else {
    state.selection.model_row = ui.table_list(
      "models",
      columns,
      rows.size,
      state.selection.model_row,
      (at, column) => {
        ui.with_size(height: :fixed(1), (width, _) => {
          ui.styled_text([cells(state.shop, rows[at], width)[column]], wraps: false)
        })
      },
    )

    row_keys(edit state, rows[state.selection.model_row])
  }

  if ui.is_pressed(:char('a')) { state.ask("Name the new model", :model_name) }
  [KeyHelp('a', "add model")] + on_every_screen
}

fn row_keys(edit state: App, row: Row) {
  if row is :slot(design) { slot_keys(edit state, design) }
  if ui.is_pressed(:char('n'), help: "new part") {
    name = match row {
      :model(model_name) => model_name
      :slot(design) => design.model
    }

    state.ask("Name the new part of the {name}", :slot_kind(name))
  }

  if ui.is_pressed(:char('r'), help: "rename") {
    match row {
      :model(name) => rename_actions.ask(edit state, :model, name)
      :slot(design) => rename_actions.ask(edit state, :kind, design.kind)
    }
  }

  if ui.is_pressed(:char('x'), help: "remove") { model_actions.remove(edit state, row) }
}

fn slot_keys(edit state: App, design: Design) {
  if ui.is_pressed(:char('t'), help: "time") {
    state.ask("Minutes to take out the {design}", :minutes(design))
  }

  if ui.is_pressed(:char('c'), help: "covers") { model_actions.choose_covers(edit state, design) }
  if ui.is_pressed(:char('f'), help: "fits") { model_actions.choose_fits(edit state, design) }
}

// Each name is shortened to suit a column of this width.
fn cells(shop: Workshop, row: Row, width: Size) -> [Run; 4] {
  match row {
    :model(name) => {
      count = shop.machines.count((_, other) => other == name)
      [
        strong(shorten(name, width)),
        plain(""),
        plain(""),
        muted("({count.with_noun("machine", "machines")})"),
      ]
    }
    :slot(design) => {
      slot = shop.catalog.slot(design)
      [
        plain("    {slot.kind}"),
        plain("{slot.minutes} min"),
        plain(slot.under.join(", ")),
        plain(shorten_list(shop.catalog.also_fits(design), width)),
      ]
    }
  }
}
