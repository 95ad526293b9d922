// What a dialog asks, and what its answer leads to. These are data, since a closure can't be
// stored.
import unicode
import ../catalog { Design }
import ../layout { Holder, PartId, Place }
import ../names { Subject }
import ../suggestion { Move }

pub type Dialog =
  | question(Question)
  | menu(Menu)
  | proposal(Frozen<Proposal>)
  | batch(Frozen<Batch>)
  | changed_elsewhere

// Asks for a line of text.
pub data Question { title: Text, purpose: Purpose, typed: Text = "", problem: Text = "" }

pub type Purpose =
  | machine_tag(model: Text)
  | bin_name
  | model_name
  | slot_kind(model: Text)
  | minutes(Design)
  | rename(Subject, Text)

// Offers choices, which typing narrows down.
pub data Menu { title: Text, choices: Frozen<List<Choice>>, filter: Text = "", selected: Size = 0 }

pub data Choice {
  label: Text,
  name: Text?,  // of the machine, bin or model that it offers
  detail: Text = "",
  // A label that has to be seen whole is broken at this byte, if it's too long for one row.
  break_at: Size? = none,
  action: Action,
}

pub type Action =
  | go_to(Holder)
  | add_machine(model: Text)
  | correct_model(machine: Text, model: Text)
  | add_part(Design, Place)
  | move(PartId, Place)
  | give_up(machine: Text)
  | tick_off(Holder)
  | toggle_cover(Design, Text)
  | toggle_fit(design: Design, host: Text, listed_for: Design)

// Suggested moves, to add to the plan or turn down. There's a line for each machine that they mend.
pub data Proposal { title: Text, lines: List<Text>, moves: List<Move> }

// A machine to tick off, with all those that it waits for.
pub data Batch { machine: Text, donors: List<Text> }

// Returns the positions of the choices whose label holds what was typed, in any case. Those whose
// whole name it is come first.
pub fn Menu.matches(self) -> List<Size> {
  wanted = unicode.name_key(@filter)
  var named = List<Size>(), others = List<Size>()
  for at, choice in @choices {
    if wanted.is_empty() {
      others.push(at)
    } else if unicode.name_key(choice.label).contains(wanted) {
      is_named = choice.name is some(name) and unicode.name_key(name) == wanted
      if is_named { named.push(at) } else { others.push(at) }
    }
  }

  named + others
}
