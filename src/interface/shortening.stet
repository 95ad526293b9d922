// Fits names into a column. Tags and models' names mostly differ at their ends, so those are kept.
import unicode { display_width }

// In a list, a name is left out rather than made narrower than this.
const narrowest_in_list = 11

// A name that's too wide loses its middle, and keeps at least as much of its end as of its start.
pub fn shorten(name: Str, columns: Int) -> Text {
  if display_width(name) <= columns { return name }
  if columns < 1 { return "" }
  room = columns - 1
  end = unicode.truncate_start(name, room.ceil_div(2), "")
  start = unicode.truncate(name, min(display_width(end), room - display_width(end)), "")
  "{start}…{end}"
}

// The names share the room. If there are too many for it, the list ends in an ellipsis.
pub fn shorten_list(names: [Text], columns: Int) -> Text {
  widths = names.map(name => display_width(name))
  for count in reverse 1..=min(names.size, columns) {
    rest = if count < names.size { ", …" } else { "" }
    room = columns - 2 * (count - 1) - display_width(rest)
    narrowest = if count == 1 { 1 } else { narrowest_in_list }
    if widths[..count].sum(width => min(width, narrowest)) > room { continue }

    var widest = room
    while widths[..count].sum(width => min(width, widest)) > room { widest -= 1 }
    return names[..count].map(name => shorten(name, widest)).join(", ") + rest
  }

  if names.is_empty() { "" } else { "…" }
}

test "a name uses all of its room, and is only shortened if it has to be" {
  tag = "LCSD-2024-CB-0001"
  expect shorten(tag, 17) == tag and shorten(tag, 16) == "LCSD-20…-CB-0001"
  expect shorten(tag, 15) == "LCSD-20…CB-0001"
  expect shorten(tag, 2) == "…1" and shorten(tag, 1) == "…" and shorten(tag, each(0, -2)) == ""
  expect shorten("e\u{301}cran du cafe\u{301}", 3) == "e\u{301}…e\u{301}"
}

test "a list shortens its longest names first, and then leaves out its last" {
  names: List<Text> = ["Lenovo 100e Gen 2 MTK", "HP 11", "Lenovo 100e Gen 2 AST"]
  expect shorten_list(names, 51) == names.join(", ")
  expect shorten_list(names, 31) == "Lenov…2 MTK, HP 11, Lenov…2 AST"
  expect shorten_list(names, 25) == "Lenovo …n 2 MTK, HP 11, …"
  expect shorten_list(names, 10) == "Len…MTK, …" and shorten_list(names, 3) == "…"
  expect shorten_list([], 10) == ""
}
