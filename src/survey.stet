// What the player can learn by looking. None of it is given the true story.
import unicode
import ./mystery { Mystery }
import ./prose { broken_row, bullets, clue_text, paragraph, prints, series }
import ./snow { Crossing, Snow, Stretch }
import ./story { Line }
import ./village { Place }

pub fn briefing(mystery: Mystery) -> Text {
  missing = mystery.missing
  scene = paragraph(
    "The snow stopped at midnight, and at dawn {missing} is missing. A line of size {missing.boot} "
      + "prints leads to X, in the middle of the field, and nobody is there. Everyone is under a "
      + "roof by now, and nobody is talking. Where is {missing}?"
  )
  cast =
    mystery.people.map(person => "{person}, in size {person.boot} boots, was at {person.home}.")
  "{scene}\n\nAt midnight:\n{bullets(cast)}\nEvidence:\n{bullets(mystery.evidence.map(clue_text))}"
}

fn lines_below(snow: Snow, line: Line) -> List<Text> {
  snow.crossings.filter(crossing => crossing.top == line).map(crossing => "{crossing.under}")
}

fn lines_above(snow: Snow, line: Line) -> List<Text> {
  snow.crossings.filter(crossing => crossing.under == line).map(crossing => "{crossing.top}")
}

// The snow lists its stretches in the order that they were walked, which mustn't show.
fn in_neutral_order(stretches: [Stretch]) -> List<Stretch> {
  stretches.sorted_by(stretch => (stretch.boot, stretch.line.heel.title, stretch.line.toe.title))
}

// The crossings in the order that `tracks` shows them.
pub fn listed_crossings(snow: Snow) -> List<Crossing> {
  claim is_permutation(result, snow.crossings)

  rows = in_neutral_order(snow.stretches).map(stretch => stretch.line)
  snow.crossings.sorted_by(crossing => rows.find(crossing.top) else panic("only stretches cross"))
}

pub fn tracks(snow: Snow) -> Text {
  last_heading = "Lies on top of"
  var rows: List<List<Text>> = [["Heel→toe", "Size", "Depth", last_heading]]
  for stretch in in_neutral_order(snow.stretches) {
    below = lines_below(snow, stretch.line).join(", ")
    rows.push(["{stretch.line}", "{stretch.boot}", "{stretch.depth}", below])
  }

  aligned = unicode.format_table(rows, [])
  lines = aligned.lines()
  margin = lines[0].trim_suffix(last_heading).char_count()
  lines.map(line => broken_row(split_after_commas(line), margin)).join("\n")
}

fn split_after_commas(row: Str) -> List<Text> {
  row.replace(", ", ",\n").lines().map(part => "{part}")
}

// Describes the stretches that touch all of these places.
pub fn look(snow: Snow, places: [Place]) -> Text {
  found = snow.stretches.filter(stretch => places.all(place => stretch.line.touches(place)))
  if found.is_empty() { return "The snow there is unbroken." }
  bullets(in_neutral_order(found).map(stretch => close_look(snow, stretch)))
}

fn close_look(snow: Snow, stretch: Stretch) -> Text {
  line = stretch.line
  (below, above) = (lines_below(snow, line), lines_above(snow, line))
  var text = "{line}: {prints(stretch)}, pointing from {line.heel} to {line.toe}."
  if not below.is_empty() { text.add(" They lie on top of {series(below)}.") }
  if not above.is_empty() { text.add(" They lie under {series(above)}.") }
  text
}
