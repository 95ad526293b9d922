// Draws the open dialog, and acts on its answer.
import unicode
import extra/term_ui as ui
import ./app { App }
import ./cart_actions
import ./dialog { Action, Batch, Choice, Menu, Proposal, Purpose, Question }
import ./look { bad, muted, plain }
import ./model_actions
import ./plan_actions
import ./rename_actions
import ./tick_actions

const menu_rows = 12

pub fn show(edit state: App) {
  match copy state.dialog {
    some(:question(question)) => show_question(edit state, question)
    some(:menu(menu)) => show_menu(edit state, menu)
    some(:proposal(proposal)) => show_proposal(edit state, proposal)
    some(:batch(batch)) => show_batch(edit state, batch)
    some(:changed_elsewhere) => show_changed_elsewhere(edit state)
    none => {}
  }
}

fn show_question(edit state: App, question: Question) {
  var asked = question
  ui.dialog(question.title, question.title, width: :fixed(64), () => {
    is_entered = ui.text_input("answer", edit asked.typed)
    if not asked.problem.is_empty() { ui.styled_text([bad(asked.problem)]) }
    ui.styled_text([muted("Enter accepts, and Esc cancels.")])
    state.dialog = :question(asked)
    if ui.is_pressed(:escape) { state.dialog = none }
    if is_entered {
      state.dialog = none
      answer(edit state, asked.purpose, unicode.trim(asked.typed))

      // A refused answer stays, to be corrected.
      if state.notice is some(:refused(problem)) {
        state.dialog = :question(Question { ..asked, problem })
      }
    }
  })
}

fn answer(edit state: App, purpose: Purpose, text: Str) {
  match purpose {
    :machine_tag(model) => cart_actions.add_machine(edit state, text, model)
    :bin_name => cart_actions.add_bin(edit state, text)
    :model_name => model_actions.add_model(edit state, text)
    :slot_kind(model) => model_actions.add_slot(edit state, model, text)
    :minutes(design) => model_actions.set_minutes(edit state, design, text)
    :rename(subject, name) => rename_actions.rename(edit state, subject, name, text)
  }
}

fn show_menu(edit state: App, menu: Menu) {
  var open = menu
  ui.dialog(menu.title, menu.title, width: :fixed(76), () => {
    is_entered = ui.text_input("filter", edit open.filter, placeholder: "Type to narrow the list")
    if ui.has_changed("filter text", open.filter) { open.selected = 0 }
    matches = open.matches()
    ui.with_size(height: :fit, (width, _) => {
      height: ui.Length = if open.choices.any(choice => line_break(choice, width) is not none) {
        :at_most(menu_rows)
      } else {
        :fixed(min(open.choices.size, menu_rows))
      }

      open.selected = ui.list(
        "choices",
        matches.size,
        open.selected,
        takes_focus: false,
        height: height,
        at => show_choice(open.choices[matches[at]], width),
      )
    })

    ui.styled_text([muted("Enter chooses, and Esc cancels.")])
    state.dialog = :menu(open)
    if ui.is_pressed(:escape) { state.dialog = none }
    if is_entered and matches.get(open.selected) is some(at) {
      state.dialog = none
      act(edit state, open, open.choices[at].action)
    }
  })
}

// Returns where to break the label, if it needs that. The list's scrollbar may take the last
// column.
fn line_break(choice: Choice, width: Size) -> Size? {
  at = try choice.break_at
  if unicode.display_width(choice.label) >= width { at } else { none }
}

fn show_choice(choice: Choice, width: Size) {
  if line_break(choice, width) is some(at) {
    return ui.text("{choice.label[..at]}\n    {choice.label[at..].trim_start()}")
  }

  if choice.detail.is_empty() { return ui.label(choice.label) }
  ui.styled_text([plain(choice.label.pad_end(26)), plain("  {choice.detail}")], wraps: false)
}

fn act(edit state: App, menu: Menu, action: Action) {
  match action {
    :go_to(holder) => state.go_to(holder, true)
    :add_machine(model) => cart_actions.ask_for_tag(edit state, model)
    :correct_model(tag, model) => cart_actions.correct_model(edit state, tag, model)
    :add_part(design, place) => cart_actions.add_part(edit state, design, place)
    :move(id, place) => plan_actions.move(edit state, id, place)
    :give_up(machine) => plan_actions.give_up(edit state, machine)
    :tick_off(holder) => tick_actions.tick_off(edit state, holder)
    :toggle_cover(design, cover) => {
      model_actions.toggle_cover(edit state, design, cover)
      keep_open(edit state, menu, model_actions.cover_choices(state.shop, design))
    }
    :toggle_fit(design, host, listed_for) => {
      model_actions.toggle_fit(edit state, design, host)
      keep_open(edit state, menu, model_actions.fit_choices(state.shop, listed_for))
    }
  }
}

// A checklist stays open after each tick, with what was typed and the line that was selected.
fn keep_open(edit state: App, checklist: Menu, take choices: List<Choice>) {
  state.dialog = :menu(Menu { ..checklist, choices: Frozen.of(choices) })
}

fn show_proposal(edit state: App, proposal: Proposal) {
  ui.dialog("proposal", proposal.title, width: :fixed(76), () => {
    height = ui.Length.at_most(menu_rows)
    ui.scroll_list(
      "repairs",
      proposal.lines.size,
      height: height,
      at => ui.text(proposal.lines[at]),
    )
    ui.styled_text([muted("Enter adds this to the plan, and Esc turns it down.")])
    if ui.is_pressed(:escape) { state.dialog = none }
    if ui.is_pressed(:enter) {
      state.dialog = none
      plan_actions.accept(edit state, proposal.moves)
    }
  })
}

fn show_batch(edit state: App, batch: Batch) {
  title = "Tick off {batch.donors.size + 1} machines together?"
  ui.dialog("batch", title, width: :fixed(76), () => {
    ui.scroll("donors", height: :at_most(menu_rows), () => {
      ui.text("{batch.machine} waits for {batch.donors.join(", ")}.")
    })

    ui.styled_text([muted("Enter ticks them all off, and Esc changes nothing.")])
    if ui.is_pressed(:escape) { state.dialog = none }
    if ui.is_pressed(:enter) {
      state.dialog = none
      tick_actions.record_batch(edit state, batch)
    }
  })
}

// This appears by itself, and stops the keys that were meant for the cart as it was. A stray Esc
// can close it unread, so the warning below the screen says the same.
fn show_changed_elsewhere(edit state: App) {
  ui.dialog("changed elsewhere", "Someone else changed the file", () => {
    ui.text("The cart now shows their version. To replace it with yours, press Esc and then u.")
    if ui.is_pressed(:escape) { state.dialog = none }
  })
}
