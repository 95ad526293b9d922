// What the technician does to the plan.
import ../donors
import ../layout { PartId, Place, Spot }
import ../suggestion { Move }
import ../workshop { Workshop }
import ./app { App }
import ./dialog { Choice, Menu }

// Offers every place that the part fits: first the machines that lack one, then the bins, and then
// the machines that have a good one already. A part that's pushed out is also offered the bin that
// it's going to, so that the technician can make that move his own.
pub fn choose_destination(edit state: App, id: PartId) {
  part = copy state.shop.part(id)
  kind = part.design.kind
  slots = state.shop.machines.keys()
    .sorted_by(tag => state.shop.faults(tag, :planned).size)
    .map(tag => { Place.slot(Spot { machine: tag, kind }) })

  places = (slots + state.shop.bins.keys().map(name => Place.bin(name))).filter(place => {
    state.shop.takes(place, part.design)
      and (place != state.shop.place(id, :planned) or state.shop.pushed.has(id))
  })

  choices = places
    .sorted_by(place => match place {
      :slot(spot) => if state.shop.has_good(spot.machine, kind, :planned) { 2 } else { 0 }
      :bin(_) => 1
    })
    .map(place => Choice {
      label: "{place}",
      name: place.holder().name(),
      detail: effect(state.shop, id, place),
      action: :move(id, place),
    })

  state.offer("Move the {part.condition.name} {part.design} to", choices, "It fits nowhere else.")
}

fn effect(shop: Workshop, id: PartId, place: Place) -> Text {
  :slot(spot) = place else return ""
  faults = shop.faults(spot.machine, :planned)
  if not faults.has(spot.kind) { return "has a good {spot.kind} already" }
  left = if shop.part(id).condition is :good {
    faults.filter(kind => kind != spot.kind)
  } else {
    faults
  }

  if left.is_empty() { "becomes whole" } else { "still needs {left.join(", ")}" }
}

pub fn choose_donor(edit state: App, spot: Spot) {
  state.offer(donors_title(spot), donor_choices(state.shop, spot), no_donors(spot))
}

// The part that was to go in this slot has turned out bad.
pub fn replace_or_give_up(edit state: App, spot: Spot) {
  others = donor_choices(state.shop, spot)
  title = if others.is_empty() { no_donors(spot) } else { donors_title(spot) }
  last = Choice {
    label: "Give up on {spot.machine}",
    name: spot.machine,
    action: :give_up(spot.machine),
  }

  state.dialog = :menu(Menu { title, choices: Frozen.of(others + [last]) })
}

fn donors_title(spot: Spot) -> Text { "Donors for the {spot.kind} of {spot.machine}" }

fn no_donors(spot: Spot) -> Text {
  "No bin or broken machine has a good {spot.kind} to spare for {spot.machine}."
}

fn donor_choices(shop: Workshop, spot: Spot) -> List<Choice> {
  donors.candidates(shop, spot).map(candidate => {
    source = shop.place(candidate.part, :today)
    about: Text = match source {
      :slot(donor) => "needs {shop.faults(donor.machine, :planned).join(", ")}"
      :bin(_) => "{shop.part(candidate.part).design}"
    }

    Choice {
      label: "{source}",
      name: source.holder().name(),
      detail: "{"{candidate.extra_minutes}".pad_start(3)} min more  {about}",
      action: :move(candidate.part, :slot(spot)),
    }
  })
}

pub fn accept(edit state: App, moves: [Move]) {
  done = "Added to the plan. Press 3 for the bench instructions."
  _ = state.change(done, (edit shop) => suggestion.plan_moves(edit shop, moves))
}

pub fn move(edit state: App, id: PartId, place: Place) {
  done = "The {state.shop.part(id).design.kind} goes to {place}."
  _ = state.change(done, (edit shop) => shop.plan_move(id, place))
}

pub fn cancel_move(edit state: App, id: PartId) {
  done = "The {state.shop.part(id).design.kind} stays in {state.shop.place(id, :today)}."
  _ = state.change(done, (edit shop) => shop.cancel_move(id))
}

pub fn give_up(edit state: App, tag: Str) {
  if state.shop.incoming(tag).is_empty() {
    return state.refuse("No part is planned to go into {tag}.")
  }

  _ = state.change("Gave up on {tag}. No part goes into it.", (edit shop) => shop.give_up(tag))
}

pub fn clear(edit state: App) {
  _ = state.change("The plan is cleared. u brings it back.", (edit shop) => shop.clear_plan())
}

pub fn finish(edit state: App) {
  done = "Every move is recorded as done. If they aren't, press u."
  _ = state.change(done, (edit shop) => shop.finish_plan())
}
