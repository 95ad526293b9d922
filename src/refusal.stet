// Why a change was refused, in the technician's words.
import unicode
import ./workshop { tray }

pub type Refusal =
  | bad_name
  | taken(Text)
  | unknown(Text)
  | covers_itself
  | misfit(design: Text, place: Text)
  | stranded(design: Text, machine: Text, model: Text)
  | occupied(kind: Text, place: Text)
  | in_use(name: Text, user: Text)
  | in_plan(Text)
  | not_empty(Text)
  | built_in(Text)

pub Refusal is Shown {
  fn text(self) -> Text {
    match self {
      :bad_name => "A name can't be blank, start or end with a space, or hold control characters."
      :taken(name) => "There's already one called {name}."
      :unknown(name) => "There's nothing called {name}."
      :covers_itself => "That would put a part underneath itself."
      :misfit(design, place) => "The {design} can't go in {place}."
      :stranded(design, machine, model) =>
        "{machine} isn't corrected, since the {design} in it doesn't fit the {model}."
      :occupied(kind, place) => "There's already one {kind} for {place}."
      :in_use(name, user) => "The {name} is still used by {user}."
      :in_plan(place) => "The plan moves parts for {place}. Cancel those moves first."
      :not_empty(place) => "There are still parts in {place}."
      :built_in(name) if name == tray => "The {name} bin has to stay, for parts between machines."
      :built_in(name) => "The {name} bin has to stay, for parts that are replaced."
    }
  }
}

// Names are printed, so none may hold a character that a terminal would act on.
pub fn check_name(name: Str) {
  is_printable = not name.char_list().any(char => char.is_unsafe_to_print() or Int(char) < 32)
  if name.is_empty() or unicode.trim(name) != name or not is_printable { fail Refusal.bad_name }
}

test "a name is printable and isn't blank" {
  check_name("Écran 11\u{2033}")
  expect check_name(each("", " ", "a ", "a\nb", "a\tb", "a\x1b[2J")) fails :bad_name
}
