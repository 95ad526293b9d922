// The bench instructions, as lines of plain text.
import ./layout { PartId, Place }
import ./opening { Handling, Opening, openings, plan_minutes }
import ./schedule { most_open_at_once, schedule }
import ./workshop { Workshop }

pub fn lines(shop: Workshop) -> List<Text> {
  moving = shop.moving_parts()
  if moving.is_empty() { return ["No moves are planned."] }

  steps = schedule(shop)
  var sheet = heading(shop, most_open_at_once(steps))
  loose = moving.filter(id => {
    shop.place(id, :today) is :bin(_) and shop.place(id, :planned) is :bin(_)
  })

  if not loose.is_empty() { sheet.extend(["", "Sort the bins"]) }
  for id in loose {
    route = "from {shop.place(id, :today)} to {shop.place(id, :planned)}"
    sheet.push("  [ ] Move a {loose_name(shop, id)} {route}")
  }

  for at, step in steps {
    match step {
      :strip(work) => {
        sheet.extend(strip_lines(shop, work))
        is_left_open = steps[at + 1].machine() != work.machine
        if is_left_open {
          sheet.push("  Leave {work.machine} open. It's waiting for parts.")
        }
      }
      :rebuild(work) => {
        was_left_open = steps[at - 1].machine() != work.machine
        if was_left_open { sheet.extend(["", "Go back to {work.machine}"]) }
        sheet.extend(rebuild_lines(shop, work))
      }
    }
  }

  sheet
}

pub fn text(shop: Workshop) -> Text { lines(shop).join("\n") + "\n" }

fn heading(shop: Workshop, most_open: Int) -> List<Text> {
  count = openings(shop).size.with_noun("machine", "machines")
  var heading: List<Text> = [
    "BENCH INSTRUCTIONS",
    "{count} to open, once each. {plan_minutes(shop)} min of screwdriver time.",
    "Working machines: {shop.count_whole(:today)} today, {shop.count_whole(:planned)} afterward.",
  ]

  if most_open > 1 { heading.push("Make room for {most_open} open machines.") }
  for tag, _ in shop.machines {
    if shop.is_whole(tag, :today) and not shop.is_whole(tag, :planned) {
      heading.push("Warning: {tag} works today, and won't afterward.")
    }
  }

  heading
}

fn strip_lines(shop: Workshop, work: Opening) -> List<Text> {
  title = "Open {work.machine} ({shop.model_name(work.machine)}), {work.minutes()} min in all"
  ["", title] + work.handlings.filter_map(handling => {
    id = try handling.comes_out
    kind = handling.slot.kind
    target = shop.place(id, :planned)
    some(
      task(
        handling,
        if not shop.is_moving(id) {
          "Take out the {kind} and set it aside"
        } else if target is :bin(_) {
          "Take out the {shop.part(id).condition.name} {kind} and put it in {target}"
        } else {
          "Take out the {transit_name(shop, id)} and put it on the tray, marked for {target}"
        },
      )
    )
  })
}

fn rebuild_lines(shop: Workshop, work: Opening) -> List<Text> {
  faults = shop.faults(work.machine, :planned)
  outcome: Text = if faults.is_empty() {
    "It should work now."
  } else {
    "It still needs: {faults.join(", ")}."
  }

  work.handlings.reversed().filter_map(handling => {
    id = try handling.goes_in
    source = shop.place(id, :today)
    some(
      task(
        handling,
        if not shop.is_moving(id) {
          "Put the {handling.slot.kind} back"
        } else if source is :bin(_) {
          "Fit a {loose_name(shop, id)} from {source}"
        } else {
          "Fit the {transit_name(shop, id)} from {source}, which is on the tray"
        },
      )
    )
  }) + ["  Close {work.machine}. {outcome}"]
}

// A part on its way between machines is taken to be good, unless it's called bad.
fn transit_name(shop: Workshop, id: PartId) -> Text {
  part = shop.part(id)
  if part.condition is :bad { "bad {part.design.kind}" } else { part.design.kind }
}

// All that tells one part in a bin from another.
fn loose_name(shop: Workshop, id: PartId) -> Text {
  part = shop.part(id)
  "{part.condition.name} {part.design}"
}

fn task(handling: Handling, instruction: Str) -> Text {
  "  [ ] {instruction} ({handling.slot.minutes} min)"
}
