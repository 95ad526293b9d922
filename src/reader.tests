// A technician who has the cart and the printed sheet, and knows nothing of the plan. He does each
// step on the machine in the heading above it, and objects to whatever can't be done.
import ./layout { PartId, Place, Spot }
import ./model { Slot }
import ./workshop { Workshop }

pub data Reader {
  shop: Workshop,  // for its models and the look of its parts
  slots: Map<Spot, PartId> = Map(),
  bins: List<(Text, PartId)> = [],
  aside: Map<Spot, PartId> = Map(),         // by where each came from
  tray: Map<Spot, (Text, PartId)> = Map(),  // by where each is marked for, with where it came from
  minutes: Map<Text, Int> = Map(),          // spent on each machine, in the order they were opened
  open: Map<Text, Int> = Map(),             // with the minutes that each one's heading promised
  most_open: Int = 0,
}

fn Reader.new(shop: Workshop) -> Reader {
  var reader = Reader { shop }
  for id, place in shop.today.places {
    match place {
      :slot(spot) => reader.slots[spot] = id
      :bin(_) => reader.bins.push(("{place}", id))
    }
  }

  reader
}

// Follows a sheet from top to bottom, and expects it to end with what the shop's plan shows.
pub fn follow(sheet: Str, shop: Workshop) -> Reader {
  var reader = Reader.new(shop)
  worked = reader.working()
  sections = sheet.split_text("\n\n").map(section => section.lines())
  for section in sections[1..] {
    if section[0] == "Sort the bins" {
      for line in section[1..] { reader.move_between_bins(line) }
    } else {
      reader.work_through(section)
    }
  }

  expect reader.open.is_empty() and reader.aside.is_empty() and reader.tray.is_empty()
  reader.check_outcome()
  if sheet != "No moves are planned.\n" { reader.check_summary(sections[0], worked) }
  reader
}

// Does the sheet's steps on these machines, and skips the rest.
pub fn follow_only(sheet: Str, shop: Workshop, machines: Set<Text>) -> Reader {
  var reader = Reader.new(shop)
  for section in sheet.split_text("\n\n") {
    is_wanted = machines.any(tag => {
      section.starts_with("Open {tag} (") or section.starts_with("Go back to {tag}\n")
    })

    if is_wanted { reader.work_through(section.lines()) }
  }

  expect reader.open.is_empty() and reader.aside.is_empty()
  reader
}

// Expects today's record to be what he has in front of him, with his tray as the Tray bin.
pub fn Reader.check_record(self, recorded: Workshop) {
  expect @slots.map((spot, id) => @whereabouts(id, spot.machine)).sorted()
    == recorded.today.occupants.map((spot, id) => @whereabouts(id, spot.machine)).sorted()

  loose = @bins.map(((bin, id)) => "{bin} has a {@look(id)}")
    + @tray.values().map(((_, id)) => "the Tray bin has a {@look(id)}")
  in_bins = recorded.today.places.filter_map((id, place) => {
    if place is :bin(_) { some("{place} has a {@look(id)}") } else { none }
  })

  expect loose.sorted() == in_bins.sorted()
}

// Returns what stands in `line` for each * of `pattern`, or none if the rest of it differs.
fn blanks(line: Str, pattern: Str) -> List<Text>? {
  words = pattern.split('*').list()
  var rest = try line.strip_prefix(words[0]), found = List<Text>()
  for between in words[1..] {
    if between.is_empty() { return found + [rest] }
    (blank, after) = rest.cut_text(between)
    found.push(blank)
    rest = try after
  }

  if rest.is_empty() { found } else { none }
}

fn number(text: Str) -> Int { text.to_int() else panic("{text} isn't a number") }

// A section is a heading, some steps, and a last line that closes the machine or leaves it open.
fn Reader.work_through(edit self, section: [Str]) {
  machine = @turn_to(section[0])
  for line in section[1..section.size - 1] { @do_step(machine, line) }

  last = section[section.size - 1]
  if last == "  Leave {machine} open. It's waiting for parts." { return }
  faults = @faults(machine)
  outcome: Text = if faults.is_empty() {
    "It should work now."
  } else {
    "It still needs: {faults.join(", ")}."
  }

  expect last == "  Close {machine}. {outcome}"
  expect @open.swap_remove(machine) == @minutes.get(machine)
}

// Returns the machine that a heading names.
fn Reader.turn_to(edit self, heading: Str) -> Text {
  if heading.strip_prefix("Go back to ") is some(machine) {
    expect @open.has(machine)
    return machine
  }

  some([machine, model, minutes]) =
    blanks(heading, "Open * (*), * min in all") else panic("not a heading: {heading}")
  expect not @minutes.has(machine) and model == @shop.model_name(machine)
  @minutes[machine] = 0
  @open[machine] = number(minutes)
  @most_open = max(@most_open, @open.size)
  machine
}

fn Reader.do_step(edit self, machine: Str, line: Str) {
  some([step, minutes]) = blanks(line, "  [ ] * (* min)") else panic("not a step: {line}")
  spot = if blanks(step, "Take out the * and *") is some([what, destination]) {
    @take_out(machine, what, destination)
  } else {
    @put_in(machine, step)
  }

  expect not @is_buried(spot) and number(minutes) == @slot(spot).minutes
  @minutes.get_or_insert(machine, 0) += number(minutes)
}

// Returns the slot that it emptied.
fn Reader.take_out(edit self, machine: Str, what: Str, destination: Str) -> Spot {
  spot = Spot { machine, kind: what.trim_prefix("good ").trim_prefix("bad ") }
  id = @slots.swap_remove(spot) else panic("{machine} has no {what} to take out")
  if destination.strip_prefix("put it in ") is some(bin) {
    expect what == "{@shop.part(id).condition.name} {spot.kind}"
    @bins.push((bin, id))
  } else if destination.strip_prefix("put it on the tray, marked for ") is some(target) {
    @check_name_on_tray(what, id)
    @tray[Spot { machine: target, kind: spot.kind }] = (machine, id)
  } else {
    expect destination == "set it aside"
    @aside[spot] = id
  }

  spot
}

// Returns the slot that it filled.
fn Reader.put_in(edit self, machine: Str, step: Str) -> Spot {
  id = @pick_up(machine, step) else panic("there's no part at {machine} for: {step}")
  spot = Spot { machine, kind: @shop.part(id).design.kind }
  expect not @slots.has(spot)
  @slots[spot] = id
  spot
}

fn Reader.pick_up(edit self, machine: Str, step: Str) -> PartId? {
  if blanks(step, "Put the * back") is some([kind]) {
    return @aside.swap_remove(Spot { machine, kind })
  }

  if blanks(step, "Fit the * from *, which is on the tray") is some([what, donor]) {
    (source, id) = try @tray.swap_remove(Spot { machine, kind: what.trim_prefix("bad ") })
    @check_name_on_tray(what, id)
    expect source == donor
    return id
  }

  some([look, bin]) = blanks(step, "Fit a * from *") else panic("not a step: {step}")
  @take_from(bin, look)
}

// Between machines, a bad part is called bad, and a good one goes by its kind alone.
fn Reader.check_name_on_tray(self, what: Str, id: PartId) {
  part = @shop.part(id)
  expect what.trim_prefix("bad ") == part.design.kind
  expect what.starts_with("bad ") == (part.condition is :bad)
}

fn Reader.move_between_bins(edit self, line: Str) {
  some([look, source, target]) =
    blanks(line, "  [ ] Move a * from * to *") else panic("not a move: {line}")
  id = @take_from(source, look) else panic("there's no part for: {line}")
  @bins.push((target, id))
}

// Of the parts that look alike, he takes the one that has been in the bin longest.
fn Reader.take_from(edit self, bin: Str, look: Str) -> PartId? {
  at = try @bins.find_where(((holder, id)) => holder == bin and @look(id) == look)
  @bins.remove(at).1
}

fn Reader.look(self, id: PartId) -> Text {
  part = @shop.part(id)
  "{part.condition.name} {part.design}"
}

fn Reader.slot(self, spot: Spot) -> read Slot {
  @shop.model_of(spot.machine).slot(spot.kind) else panic("{spot.machine} takes no {spot.kind}")
}

fn Reader.is_buried(self, spot: Spot) -> Bool {
  @slot(spot).under.any(kind => {
    cover = Spot { machine: spot.machine, kind }
    @slots.has(cover) or @is_buried(cover)
  })
}

// Returns the kinds of part that are bad or missing right now.
pub fn Reader.faults(self, machine: Str) -> List<Text> {
  @shop.model_of(machine).slots.map(slot => slot.kind).filter(kind => {
    not (@slots.get(Spot { machine, kind }) is some(id) and @shop.part(id).condition is :good)
  })
}

fn Reader.working(self) -> List<Text> {
  @shop.machines.keys().filter(tag => @faults(tag).is_empty())
}

// Two parts can stand in for each other only if they look alike and started in the same bin.
fn Reader.check_outcome(self) {
  found = @slots.map((spot, id) => @whereabouts(id, spot.machine))
    + @bins.map(((bin, id)) => @whereabouts(id, bin))
  planned = @shop.planned.places.map((id, place) => @whereabouts(id, "{place}"))
  expect found.sorted() == planned.sorted()
}

fn Reader.whereabouts(self, id: PartId, holder: Str) -> Text {
  "{holder} has the {@look(id)} from {@shop.place(id, :today)}"
}

fn Reader.check_summary(self, summary: [Str], worked: [Text]) {
  count = @minutes.size.with_noun("machine", "machines")
  total = @minutes.values().sum()
  expect summary[1] == "{count} to open, once each. {total} min of screwdriver time."

  working = @working()
  expect summary[2] == "Working machines: {worked.size} today, {working.size} afterward."

  warnings = worked
    .filter(tag => not working.has(tag))
    .map(tag => "Warning: {tag} works today, and won't afterward.")
  expect summary.filter(line => line.starts_with("Warning")).map(line => "{line}") == warnings

  room: List<Text> = if @most_open > 1 { ["Make room for {@most_open} open machines."] } else { [] }
  expect summary.filter(line => line.starts_with("Make room")).map(line => "{line}") == room
}
