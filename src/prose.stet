// Puts the things in a case into words.
import unicode/wrapping
import ./mystery { Clue }
import ./snow { Stretch }

// Routes and rows of a table may fill the terminal, since they're easier to follow unbroken.
const terminal_width = 80

// Prose can be broken at any space, so it keeps a margin of two columns on the right.
const paragraph_width = terminal_width - 2

// Wraps the text, with `lead` before its first line and as much space before the others.
pub fn paragraph(text: Str, lead: Str = "") -> Text {
  lines = wrapping.at_spaces(text, F64(paragraph_width - lead.size), part => F64(part.char_count()))
  lead + lines.join("\n" + " ".repeat(lead.size))
}

pub fn bullets(items: [Text]) -> Text { items.map(item => paragraph(item, "  - ")).join("\n") }

// Puts a space between the parts, or a new line and a margin where the next part wouldn't fit.
pub fn broken_row(parts: [Text], margin: Size) -> Text {
  var row = "", width = 0
  for at, part in parts {
    if at > 0 {
      fits = width + 1 + part.char_count() <= terminal_width
      row.add(if fits { " " } else { "\n" + " ".repeat(margin) })
      width = if fits { width + 1 } else { margin }
    }

    row.add(part)
    width += part.char_count()
  }

  row
}

// As in "Ada, Bram and Cora".
pub fn series(items: [Text]) -> Text {
  if items.size < 2 { return items.join("") }
  items[..items.size - 1].join(", ") + " and " + items[items.size - 1]
}

pub fn prints(stretch: Stretch) -> Text { "{stretch.depth} size {stretch.boot} prints" }

pub fn clue_text(clue: Clue) -> Text {
  match clue {
    :crisp(line) => "The prints on {line} have crisp edges: nobody stepped back in them."
    :doubled(line) => "The prints on {line} have doubled heels: somebody stepped back in them."
    :dropped(person, line) => "{person}'s {person.villager.keepsake} lies halfway along {line}: "
      + "{person} passed that way, on foot or carried."
    :unburdened(person) => "{person} has an arm in a sling, and can't have carried anyone."
    :seen(person, place) => "{person} was seen at a window of {place} at dawn."
    :absent(person, place) => "You have searched {place}, and {person} isn't there."
  }
}
