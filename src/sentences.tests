import ./samples { ada, backs, bram, elopement, elopement_mystery, walks }
import ./telling { tell }
import ./words { split }

fn steps_in(line: Str) -> List<Step> { read(split(line), elopement_mystery(), Place.all, []) }

test "a step that's told reads back the same" (from: Place, to: Place, gait: Gait, carries: Bool) {
  if from == to { return }
  step = Step { walker: bram, from, to, gait, rider: if carries { ada } else { none } }
  expect steps_in(tell(step)) == [step]
}

test "a route starts where the walker is, whether or not it says so" {
  line = each("Ada walks to the Oak, then to X.", "ada walks inn oak x", "a w o x")
  expect steps_in(line) == elopement()[..2]
  expect read(split("ada backs oak"), elopement_mystery(), Place.all, elopement()[..2])
    == [backs(ada, :x, :oak)]
}

expect steps_in("b b b") == [backs(bram, :forge, :barn)]
expect steps_in("b c a back w") == steps_in("Bram carries Ada back to Well")
expect steps_in("Bram carries Ada to the Well backward") == [backs(bram, :forge, :well, ada)]

expect steps_in(each("bram carries back ada to well", "bram carries ada from forge back to well"))
  == [backs(bram, :forge, :well, ada)]

test "an adverb may follow each step, with or without a comma" {
  (comma, adverb) = (each("", ","), each("back", "backward", "backwards"))
  expect steps_in("bram walks to well{comma} {adverb}{each(",", " and")} to oak{comma} backward")
    == [backs(bram, :forge, :well), backs(bram, :well, :oak)]
}

const turn_refusal = "A sentence goes all forward or all backward. Tell the way back on a line of "
  + "its own, as in \"Ada backs to Oak\"."

test "a sentence that turns around partway is refused" {
  line = each(
    "Ada walks to the Oak, then to X, then back to the Oak",
    "ada walks to oak and back to inn backward",
    "ada walks to oak and back",
    "ada backs to oak and back",
  )
  expect steps_in(line) fails Mistake { message: turn_refusal }
}

// The words after `start`, with and without a comma before each.
fn with_any_commas(start: Str, words: Str) -> List<Text> {
  var lines: List<Text> = [start]
  for word in words.words() {
    lines = lines.map(line => "{line} {word}") + lines.map(line => "{line}, {word}")
  }

  lines
}

test "once a step is told, going backward straight after and or then is a turn" {
  (way_out, way_on) = each(
    ("to Oak", "Well"),
    ("from Inn to Oak, Gate", "Well"),
    ("Forge→Oak", "Oak→Well"),
    ("Forge→Oak and Oak→Gate", "Gate→Well"),
    ("from Forge→Oak, from Oak→Gate", "Gate→Well"),
  )
  start = "Bram {each("walks", "carries Ada")} {way_out}"
  turn = "{each("and", "then", "and then")} {each("back", "backward", "backwards")}"
  for before in ["", "backward"] {
    for after in ["", "backward", way_on, "{way_on} backward"] {
      for line in with_any_commas(start, "{before} {turn} {after}") {
        expect steps_in(line) fails Mistake { message: turn_refusal }
      }
    }
  }
}

test "it's no turn if no step is told before the first word for going backward" {
  start = each(
    "Bram backs to Oak",
    "Bram steps back to Oak",
    "Bram walks and then backward to Oak",
    "Bram walks from the Forge and back to Oak",
  )
  expect steps_in("{start} {each("and", "then")} {each("back", "backward", "backwards")} to Well")
    == [backs(bram, :forge, :oak), backs(bram, :oak, :well)]
}

test "a last word of back is a turn, even where backward would go with the step before it" {
  start = each("Ada walks to Oak", "Ada backs to Oak", "Ada walks back to Oak")
  expect steps_in("{start} back") fails Mistake { message: turn_refusal }
  expect steps_in("{start} backward") == [backs(ada, :inn, :oak)]
}

test "after a forward route, going backward is a turn unless each step has its own adverb" {
  line = each(
    "Ada walks to Oak, X backward",
    "Ada walks to Oak backward, X",
    "Ada walks to Oak, backward to X backward",
  )
  expect steps_in(line) fails Mistake { message: turn_refusal }
  expect steps_in("Ada walks to Oak backward to X backward")
    == [backs(ada, :inn, :oak), backs(ada, :oak, :x)]
}

test "an opening's arrows count before and or then, and are passed over without one" {
  // These are two stretches, but no route, since a route has just one "from".
  opening = "Bram walks from Forge→Oak, from Oak→Gate"
  expect steps_in("{opening} and back Gate→Well") fails Mistake { message: turn_refusal }
  expect steps_in("{opening}, back Gate→Well")
    == [backs(bram, :forge, :oak), backs(bram, :oak, :gate), backs(bram, :gate, :well)]

  // This is a route to the Oak, but no stretch.
  expect steps_in("Bram walks Oak→Oak, back to Well") fails Mistake { message: turn_refusal }
}

test "no step is written down the other way from how it was told" {
  (forward, backward) = (each(0..3), each(0..3))
  (opening, rider) = each(("Bram walks", none), ("Bram carries Ada", some(ada)))
  (before, after) = (each("", "back ", "backwards "), each("", " backward"))
  if before == "" and after == "" { return }
  (start, names_stretches) = each(("", false), ("from the Forge ", false), ("", true))
  stops: List<Place> = [:forge, :oak, :well, :gate, :mill]  // No prints point along these.
  var legs = List<Text>(), meant = List<Step>()
  for at in 0..forward + backward {
    (from, to) = (stops[at], stops[at + 1])
    gait: Gait = if at < forward { :forward } else { :backward }
    leg = if names_stretches { "{from}→{to}" } else { "to {to}" }
    legs.push(if gait == :forward { leg } else { "{before}{leg}{after}" })
    meant.push(Step { walker: bram, from, to, gait, rider })
  }

  if meant.is_empty() { return }
  line = "{opening} {start}{legs.join(each(", ", ", then ", " and "))}"
  if forward == 0 or backward == 0 {
    expect steps_in(line) == meant
  } else {
    expect steps_in(line) fails Mistake { .. }
  }
}

expect steps_in("ada walks from Inn→Oak, then from Oak→X") == elopement()[..2]
expect steps_in("a c b→f") == [walks(ada, :inn, :forge, bram)]

expect steps_in(each("ada walks Oak→o", "ada backs Oak→X, Inn→Inn")) fails Mistake {
  message: "A stretch joins two different places, as in \"Oak→X\".",
}

expect steps_in(each("ada backs Inn→Oak→X", "ada walks to Oak→ backward")) fails Mistake {
  message: "To step backward, name each stretch by itself, as in \"Ada backs Oak→X, Inn→Oak\", or "
    + "use no arrows, as in \"Ada backs to Oak, Inn\".",
}

expect steps_in(each("ada walks", "ada walks inn")) fails Mistake {
  message: "Where does Ada go from the Inn?",
}

expect steps_in(each("bram carries", "bram walks from")) fails Mistake {
  message: "That sentence stops short. \"help\" has examples.",
}

expect steps_in("bram carries zed to oak") fails Mistake {
  message: "There's no \"zed\" in this case, only Ada and Bram.",
}
