import ./samples { ada, elopement_mystery, elopement_snow, line }
import ./snow { Crossing }

test "the briefing gives the cast and the evidence" {
  mystery = Mystery {
    ..elopement_mystery(),
    evidence: [:absent(ada, :inn), :dropped(ada, line(:oak, :x))],
  }

  expect briefing(mystery) == """
    The snow stopped at midnight, and at dawn Ada is missing. A line of size 5
    prints leads to X, in the middle of the field, and nobody is there. Everyone
    is under a roof by now, and nobody is talking. Where is Ada?

    At midnight:
      - Ada, in size 5 boots, was at the Inn.
      - Bram, in size 9 boots, was at the Forge.
    Evidence:
      - You have searched the Inn, and Ada isn't there.
      - Ada's red mitten lies halfway along Oak→X: Ada passed that way, on foot or
        carried.
    """
}

test "the table of tracks doesn't give away the order that they were walked in" {
  var snow = elopement_snow()
  if each(false, true) { snow.stretches.reverse() }
  expect tracks(snow) == """
    Heel→toe    Size  Depth    Lies on top of
    Inn→Oak     5     shallow
    Oak→X       5     shallow  Forge→Well
    Forge→Well  9     shallow
    Oak→Mill    9     deep
    Well→Oak    9     shallow
    """
}

test "a row of tracks fills lines of 80 columns, and breaks only after a comma" (
  stretch: Stretch,
  first: Line,
  others: List<Line>,
) {
  below = others.repeat(3) + [first]
  crossings = below.map(under => Crossing { top: stretch.line, under })
  page = tracks(Snow { stretches: [stretch], crossings })
  (heading, some(row)) = page.cut('\n') else panic("the table has a heading")
  margin = " ".repeat(heading.trim_suffix("Lies on top of").char_count())
  names = below.map(under => "{under}").join(", ")
  unbroken = row.replace(",\n{margin}", ", ")
  expect unbroken.strip_suffix(names)?.char_count() == margin.size

  lines = row.lines()
  expect lines.all(text => text.char_count() <= 80)
  for at in 1..lines.size {
    expect "{lines[at - 1]} {lines[at].trim().cut(' ').0}".char_count() > 80
  }
}

test "looking at a place, at a stretch and at clean snow" {
  expect look(elopement_snow(), [:well]) == """
      - Forge→Well: shallow size 9 prints, pointing from the Forge to the Well.
        They lie under Oak→X.
      - Well→Oak: shallow size 9 prints, pointing from the Well to the Oak.
    """
  expect look(elopement_snow(), [:mill, :oak])
    == "  - Oak→Mill: deep size 9 prints, pointing from the Oak to the Mill."
  expect look(elopement_snow(), [:inn, :mill]) == "The snow there is unbroken."
}

test "crossings are listed row by row, as the table of tracks has them" {
  var snow = elopement_snow()
  snow.crossings = [
    Crossing { top: line(:well, :oak), under: line(:inn, :oak) },
    Crossing { top: line(:oak, :mill), under: line(:oak, :x) },
    Crossing { top: line(:oak, :x), under: line(:forge, :well) },
    Crossing { top: line(:oak, :mill), under: line(:inn, :oak) },
  ]
  var shown = List<Text>()
  for row in tracks(snow).lines()[1..] {
    cells = row.words().list()
    for under in cells[3..] { shown.push("{cells[0]} on {under.trim_suffix(",")}") }
  }

  expect listed_crossings(snow).map(crossing => "{crossing.top} on {crossing.under}") == shown
}
