// What the technician does to describe models: their parts, what covers what, and what fits where.
import ../catalog { Design }
import ../model { Minutes, Model, Slot, typical_slots }
import ../names { kind_named }
import ../workshop { Workshop }
import ./app { App }
import ./dialog { Choice }
import ./model_outline { Row }

fn select(edit state: App, row: Row) {
  if model_outline.rows(state.shop).find(row) is some(at) { state.selection.model_row = at }
}

pub fn add_model(edit state: App, name: Str) {
  done = "Added {name} with typical parts and times. Correct them to match the real machine."
  _ = state.change(done, (edit shop) => {
    shop.change_catalog((edit models) => models.add_model(name, Model.new(typical_slots)))
  })

  select(edit state, :model(name))
}

pub fn add_slot(edit state: App, model_name: Str, typed: Str) {
  kind = kind_named(typed)
  _ = state.change(
    "Every {model_name} now has a good {kind}. Press t to set its time.",
    (edit shop) => { shop.add_slot(model_name, Slot { kind, minutes: 1 }) },
  )

  select(edit state, :slot(Design { model: model_name, kind }))
}

pub fn remove(edit state: App, row: Row) {
  _ = state.change("Removed from the record. u brings it back.", (edit shop) => match row {
    :model(name) => shop.change_catalog((edit models) => models.remove_model(name))
    :slot(design) => shop.remove_slot(design)
  })
}

fn change_slot(edit state: App, design: Design, done: Str, slot: Slot) {
  _ = state.change(done, (edit shop) => shop.change_catalog((edit models) => {
    models.change_model(design.model, found => found.with_changed_slot(slot))
  }))
}

pub fn set_minutes(edit state: App, design: Design, typed: Str) {
  problem = "Enter whole minutes, from 0 to 999."
  number = typed.to_int() else return state.refuse(problem)
  minutes = Minutes.of(number) else return state.refuse(problem)
  slot = Slot { ..state.shop.catalog.slot(design), minutes }
  change_slot(edit state, design, "The {design} takes {minutes} min.", slot)
}

fn ticked(is_ticked: Bool, text: Str) -> Text { "[{if is_ticked { "x" } else { " " }}] {text}" }

pub fn choose_covers(edit state: App, design: Design) {
  title = "What has to come out to reach the {design}?"
  state.offer(title, cover_choices(state.shop, design), "It has no other parts.")
}

pub fn cover_choices(shop: Workshop, design: Design) -> List<Choice> {
  under = shop.catalog.slot(design).under
  kinds = shop.catalog.slots(design.model).map(slot => slot.kind)

  // By name, so that the list holds still when a tick reorders the slots.
  kinds.filter(kind => kind != design.kind).sorted().map(kind => {
    Choice { label: ticked(under.has(kind), kind), name: none, action: :toggle_cover(design, kind) }
  })
}

pub fn toggle_cover(edit state: App, design: Design, cover: Text) {
  var slot = state.shop.catalog.slot(design)
  if slot.under.has(cover) {
    slot.under.retain(kind => kind != cover)
  } else {
    slot.under.push(cover)
  }

  change_slot(edit state, design, "Press Esc when the list is right.", slot)
}

pub fn choose_fits(edit state: App, design: Design) {
  title = "Which models share the {design.kind}?"
  state.offer(title, fit_choices(state.shop, design), "No other model has a {design.kind}.")
}

// Each direction has its own line, since a part may fit a model whose own part doesn't fit back.
pub fn fit_choices(shop: Workshop, design: Design) -> List<Choice> {
  var choices = List<Choice>()
  for other in shop.catalog.designs() {
    if other.kind != design.kind or other == design { continue }
    for (part, host) in [(design, other.model), (other, design.model)] {
      start = ticked(shop.catalog.fits(part, host), "{part}")
      choices.push(Choice {
        label: "{start} fits {host}",
        name: other.model,
        break_at: start.size,
        action: :toggle_fit(part, host, design),
      })
    }
  }

  choices
}

pub fn toggle_fit(edit state: App, design: Design, host: Str) {
  _ = state.change("Press Esc when the list is right.", (edit shop) => {
    shop.change_catalog(
      (edit models) => models.set_fit(design, host, not models.fits(design, host))
    )
  })
}
