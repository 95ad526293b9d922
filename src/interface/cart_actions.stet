// What the technician does to record the cart as it is today.
import ../catalog { Design }
import ../layout { PartId, Place }
import ../workshop { Condition, Part, Workshop }
import ./app { App }
import ./dialog { Choice }
import ./outline { Row }
import ./plan_actions

pub fn choose_model(edit state: App) {
  choices = state.shop.catalog.models.keys()
    .map(name => { Choice { label: name, name, action: :add_machine(name) } })

  state.offer("Which model is the new machine?", choices, "Add a model first: press 2, and then a.")
}

pub fn ask_for_tag(edit state: App, model: Str) {
  state.ask("Asset tag of the new {model}", :machine_tag(model))
}

pub fn add_machine(edit state: App, tag: Str, model: Str) {
  done = "Added {tag} with every part good. Go down to each bad one and press Space."
  is_added = state.change(done, (edit shop) => shop.add_machine(tag, model))
  if is_added { state.go_to(:machine(tag), true) }
}

pub fn choose_other_model(edit state: App, tag: Text) {
  present = state.shop.model_name(tag)
  choices = state.shop.catalog.models.keys().filter(name => name != present).map(name => {
    Choice { label: name, name, action: :correct_model(tag, name) }
  })

  state.offer("Which model is {tag} really?", choices, "There's no other model.")
}

pub fn correct_model(edit state: App, tag: Text, model: Text) {
  before = copy state.shop
  done = "Corrected {tag} to {model}."
  is_corrected = state.change(done, (edit shop) => shop.correct_model(tag, model))
  if is_corrected {
    state.notice =
      :done(done + lost_slots(before, state.shop, tag) + lost_moves(before, state.shop))
  }
}

// Each of these is a sentence to add to a message, or else empty.
fn lost_slots(before: Workshop, after: Workshop, tag: Str) -> Text {
  kinds = before.model_of(tag).slots
    .map(slot => slot.kind)
    .filter(kind => not after.model_of(tag).has(kind))

  if kinds.is_empty() { "" } else { " That model has no {kinds.join(" or ")}." }
}

// A push isn't named, since it only goes with the move that caused it.
fn lost_moves(before: Workshop, after: Workshop) -> Text {
  moves = before.moving_parts()
    .filter(id => {
      not before.pushed.has(id) and after.planned.places.get(id) != before.place(id, :planned)
    })
    .map(id => {
      "{before.part(id).design.kind} from {before.place(id, :today)} to {before.place(id, :planned)}"
    })

  if moves.is_empty() { return "" }
  " Dropped {moves.size.with_noun("move", "moves")} that can't be made now: {moves.join(", ")}."
}

pub fn add_bin(edit state: App, name: Str) {
  is_added = state.change("Added the {name} bin.", (edit shop) => shop.add_bin(name))
  if is_added { state.go_to(:bin(name), true) }
}

pub fn choose_design(edit state: App, place: Place) {
  choices = state.shop.catalog.designs()
    .filter(design => state.shop.takes(place, design))
    .map(design => {
      Choice { label: "{design}", name: design.model, action: :add_part(design, place) }
    })

  state.offer("Which part is in {place}?", choices, "Add a model first: press 2, and then a.")
}

pub fn add_part(edit state: App, design: Design, place: Place) {
  state.selection.set_unfolded(place.holder(), true)
  _ = state.change("Recorded a good {design} in {place}.", (edit shop) => {
    _ = shop.add_part(Part { design, condition: :good }, place)
  })
}

pub fn toggle_condition(edit state: App, id: PartId) {
  part = copy state.shop.part(id)
  condition: Condition = if part.condition is :good { :bad } else { :good }
  _ = state.change("The {part.design.kind} is {condition.name}.", (edit shop) => {
    shop.set_condition(id, condition)
  })

  if condition is :bad
      and state.shop.is_moving(id)
      and state.shop.place(id, :planned) is :slot(spot) {
    plan_actions.replace_or_give_up(edit state, spot)
  }
}

pub fn remove(edit state: App, row: Row) {
  done = "Removed from the record. u brings it back."
  _ = state.change(done, (edit shop) => match row {
    :heading(:machine(tag)) => shop.remove_machine(tag)
    :heading(:bin(name)) => shop.remove_bin(name)
    :part(id, _) => shop.remove_part(id)
    :gap(_) => {}
  })
}
