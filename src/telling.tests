import ./samples { ada, bram, elopement }
import ./story { Gait, whereabouts }
import ./village { Place }

expect tell_all(elopement(), [ada, bram]) == """
    1. Ada walks from the Inn to the Oak.
    2. Ada walks from the Oak to X.
    3. Bram walks from the Forge to the Well.
    4. Bram walks from the Well to the Oak.
    5. Ada steps back from X to the Oak.
    6. Bram carries Ada from the Oak to the Mill.

  Routes (> walking, < stepping back, = carried):
    Ada:   Inn > Oak > X < Oak = Mill
    Bram:  Forge > Well > Oak > Mill
  """

expect route(elopement()[1..2], ada) == "  Ada:   Inn ?? Oak > X"

test "a route fills lines of 80 columns, and breaks only before a sign" (
  legs: List<(Place, Place, Gait, Bool)>,
) {
  story = legs.repeat(4).map(((from, to, gait, is_carried)) => {
    step = Step { walker: ada, from, to, gait }
    if is_carried { Step { ..step, walker: bram, rider: ada } } else { step }
  })

  var unbroken: Text = "  Ada:   Inn"
  for at, step in story {
    if whereabouts(story[..at], ada) != step.from { unbroken.add(" ?? {step.from.title}") }
    sign = if step.rider == ada { "=" } else if step.gait == :backward { "<" } else { ">" }
    unbroken.add(" {sign} {step.to.title}")
  }

  row = tell_all(story, [ada]).cut_text("carried):\n").1 else panic("the routes have a heading")
  expect row.replace("\n" + " ".repeat(9), " ") == unbroken
  lines = row.lines()
  expect lines.all(line => line.size <= 80)
  for at in 1..lines.size {
    [sign, place, ..] = lines[at].words().list() else panic("a sign stays with its place")
    expect sign is ">" | "<" | "=" | "??"
    expect "{lines[at - 1]} {sign} {place}".size > 80
  }
}
