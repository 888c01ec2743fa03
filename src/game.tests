// These tests type lines into a game, without main. Unless they name a case, it's the elopement.
import random
import ./generator { CaseId }
import ./map_reader { expect_map_shows }
import ./playing { could_come, easy, hard, no_step, play, reply }
import ./samples { ada, bram, elopement, elopement_case, elopement_snow, line, walks }
import ./story { Gait, Step }
import ./telling { tell }
import ./village { Place }

// ---- Any line ----

test "mistakes are explained" {
  expect reply(["dance"]) == "I didn't follow that. Type \"help\" to see what you can say."
  expect reply(["map 3"]) == "Nobody here wears size \"3\"."
  expect reply(["look"]) == "Look at one place, or name the two ends of a stretch."
  expect reply([each("new -1", "new 4294967296", "new tricky")])
    == "A case is easy, medium or hard, with a number from 0 to 4294967295."
  expect reply([each("erase", "move 3")]) == "Say \"erase 2\" or \"move 3-4 before 1\"."
  expect play([" "]).replies == []
}

const vocabulary = "ada bram a b walks backs carries back from to oak x mill inn well 1 2 1-2 0 "
  + "before after erase move undo clear look map nudge é"

test "no line breaks the game" {
  var game = Game.new(elopement_case()), rng = random.new(1)
  known = vocabulary.words().list()
  for _ in 0..2000 {
    start = rng.choice(["", "", "ada walks ", "b c a ", "move 1 ", "after 1 a w "]) else ""
    _ = game.respond(start + rng.sample(known, rng.below(4)).join(" "))
    expect game.respond(rng.choice(["submit", "sketch", "nudge", "story", "order"]) else "")
      is not none
  }
}

test "pages fit in 80 columns" {
  page = reply([each("help", "rules", "case", "map", "tracks")])
  expect page.lines().size > 3 and page.lines().all(line => line.char_count() <= 80)
}

// ---- Looking at the snow ----

test "the map shows the case's snow, or one size of it" {
  expect_map_shows(reply(["map"]).trim_suffix(legend), elopement_snow())

  bram_only = reply(["map 9"])
  expect bram_only.count("9") == 3 and not bram_only.contains("5") and bram_only.contains("·")
}

test "a stretch can be named in several ways" {
  expect reply([each("look oak x", "LOOK at the Oak→X", "look x to o")])
    == survey.look(elopement_snow(), [:oak, :x])
}

test "in and for aren't taken for the Inn and the Forge" {
  expect reply(["look in the Mill"]).starts_with("There's no \"in\" on this map.")
  expect reply(["look for X"]).starts_with("There's no \"for\" on this map.")
  expect reply(["Bram walks in to the Mill", "story"]) == "Your story is empty."
}

// ---- Sentences ----

// The places on the elopement's map.
type Spot = Place where it is :inn | :oak | :x | :forge | :well | :mill

test "a sentence of stretches adds one step for each, and no other" (
  start: Spot,
  pairs: List<(Spot, Spot)>,
  gait: Gait,
  carries: Bool,
) {
  var game = play(["bram walks to {start}"]).game
  earlier = game.current.notebook.steps

  var meant = List<Step>()
  for (first, second) in pairs {
    var step = Step { walker: bram, from: first, to: second, gait }
    if carries { step.rider = ada }
    for stretch in elopement_snow().stretches {
      if gait == :backward and stretch.line.touches(first) and stretch.line.touches(second) {
        step = Step { ..step, from: stretch.line.toe, to: stretch.line.heel }
      }
    }

    meant.push(step)
  }

  if pairs.any(((first, second)) => first == second) { meant.clear() }
  verb = if carries { "carries Ada" } else { "walks" }
  adverb = if gait == :backward { "back" } else { "" }
  for (lead, arrow, joint) in [
    ("", "→", ", "),
    ("from", " → the ", " and then "),
    ("to", "→", " "),
  ] {
    named = pairs.map(((first, second)) => "{first.title}{arrow}{second.title}")
    _ = game.respond("Bram {verb} {adverb} {lead} {named.join(joint)}.")
    expect game.current.notebook.steps == earlier + meant
    if not meant.is_empty() { _ = game.respond("undo") }
  }
}

test "any other arrow is passed over going forward, and refused going backward" {
  route = each(
    "Well→Oak→X",
    "Well, Oak→X",
    "Well→Oak, X",
    "Well Inn→Oak X",
    "Inn Well→Oak→X",
    "from Well to Oak→X",
    "→Well",
    "→Well→Oak",
    "Well→",
    "Well → then Oak",
  )
  verb = each("walks", "carries Ada")
  expect reply(["Bram {verb} {route}"]) == reply(["Bram {verb} {route.replace("→", " ")}"])
  expect reply(["Bram {verb} back {route}", "story"]) == "Your story is empty."
}

// ---- Revising the story ----

test "routes can be told one at a time, and then put in order" {
  routes = ["ada walks oak x", "ada backs oak", "bram walks well oak", "bram carries ada to mill"]
  expect reply(routes + [each("move 3 after 5", "move 4-5 before 3")])
    == tell_all(elopement(), [ada, bram])
  expect reply(routes + ["erase 3-6"]) == tell_all(elopement()[..2], [ada, bram])
  expect reply(routes + ["clear", "undo"]) == reply(routes + ["story"])
}

type Number = Int where 1 <= it <= 7

type Edit =
  | insert(Number, Number, is_after: Bool)
  | erase(Number, Number)
  | erase_walker(is_ada: Bool)
  | move(Number, Number, Number, is_after: Bool)
  | clear
  | undo

// The line to type, and the story that it should leave. That's none if it names a missing step.
fn modeled(change: Edit, story: [Step]) -> (Text, List<Step>?) {
  numbers = List.filled_by(story.size, at => at + 1)
  match change {
    :insert(first, last, is_after) => {
      (word, at) = if is_after { ("after", last) } else { ("before", first - 1) }
      typed = "{word} {first}-{last} Ada walks from Well to Inn"
      if not (first <= last <= story.size) { return (typed, none) }
      var longer = copy story
      longer.insert(at, walks(ada, :well, :inn))
      (typed, longer)
    }
    :erase(first, last) => {
      kept =
        numbers.filter(number => not (first <= number <= last)).map(number => story[number - 1])
      ("erase {first}-{last}", if first <= last <= story.size { kept } else { none })
    }
    :erase_walker(is_ada) => {
      (named, other) = if is_ada { (ada, bram) } else { (bram, ada) }
      ("erase {named}", story.filter(step => step.walker == other))
    }
    :move(first, last, other, is_after) => {
      (word, rank) = if is_after { ("after", 2 * other + 1) } else { ("before", 2 * other - 1) }
      order = numbers.sorted_by(number => if first <= number <= last { rank } else { 2 * number })
      exists = first <= last <= story.size and other <= story.size
      moved = order.map(number => story[number - 1])
      ("move {first}-{last} {word} {other}", if exists { moved } else { none })
    }
    :clear => ("clear", List<Step>())
    :undo => ("undo", none)
  }
}

test "typed revisions agree with a plain list of drafts" (changes: List<Edit>) {
  var game = Game.new(elopement_case()), drafts: List<List<Step>> = [[]]
  for at, step in elopement() {
    _ = game.respond(tell(step))
    drafts.push(elopement()[..=at])
  }

  for change in changes {
    (line, revised) = modeled(change, drafts[drafts.size - 1])
    if change == :undo and drafts.size > 1 { _ = drafts.pop() }
    if revised is some(story) and story != drafts.last() { drafts.push(story) }
    _ = game.respond(line)
    expect game.current.notebook.steps == drafts.last()
  }
}

test "erase takes the start of one name in this case, and reads all else as steps" {
  told = "ada walks oak x"
  expect reply([told, each("erase a", "erase Ad", "ERASE ADA.")]) == "Your story is empty."
  expect reply([told, "erase ada bram"]) == "Say \"erase 2\" or \"move 3-4 before 1\"."
  for word in ["cora", "adam", "oak"] {
    expect reply([told, "erase {word}"])
      == "I can't find \"{word}\" in your story, which has 2 steps."
  }
}

test "only steps that exist can be revised" {
  word = each("0", "3", "2-1", "1-3", "-1", "one")
  revision = each("erase {word}", "move 1 after {word}", "before {word}", "after {word} cora walks")
  expect reply(["ada walks oak x", revision])
    == "I can't find \"{word}\" in your story, which has 2 steps."
}

test "a sentence that's put in is read as if the story stopped there" {
  sentence = each(
    "Ada walks to Well, Mill",
    "a b i",
    "Ada backs Oak→X, Inn→Oak",
    "Bram carries Ada Well→Oak, Inn→Mill",
  )
  point = each("after 1", "before 2", "before 2-3", "After 1,")
  put_in = play(["ada walks oak x mill", "{point} {sentence}"]).game
  told_in_turn = play(["ada walks oak", sentence, "ada walks from oak to x, mill"]).game
  expect put_in.current.notebook.steps == told_in_turn.current.notebook.steps
}

test "a bad sentence that's put in is refused as it is alone" {
  sentence = each(
    "dance",
    "Ada",
    "Cora walks to X",
    "Ada walks to Oak",
    "Ada walks to Well, back to Oak backward",
    "Ada backs Well→Oak→X",
  )
  expect reply(["ada walks oak x", "after 1 {sentence}"]) == reply(["ada walks oak", sentence])
}

test "only a sentence can be put in" {
  command = each(
    "",
    "quit",
    "new",
    "look back",
    "erase 9",
    "erase ada",
    "nudge ada",
    "nudge cora",
    "after 1 ada walks x",
  )
  expect reply(["ada walks oak x", each("before", "after 1 {command}")])
    == "Say \"before 3 Ada walks to Oak\"."
}

// ---- Order ----

test "order never rules out the start of a true story" {
  set_time_limit(120s)
  var clashes = 0
  for number in 0..60 {
    case = easy(u32(number))
    for told in 1..=case.truth.size {
      var game = Game.new(case)
      game.current.notebook.add(case.truth[..told])
      page = game.current.order()
      if not page.starts_with("No order") { continue }
      clashes += 1
      expect case.truth[told..].any(step => step.gait == :backward)
      expect page.ends_with("\nIf you have a backward step still to tell, that may mend this.")
    }
  }

  expect clashes > 0
}

test "order names two crossings that can't both be kept" {
  story = """
    Ada walks to Pond, Yew, X
    Ada backs to Yew, Pond
    Edith walks to Forge
    Edith carries Ada to Lodge
    Edith carries Finn back to Forge
    Finn walks from Lodge to Pond
    Finn carries Ada to Forge
    Finn backs to Pond, Lodge
    """
  expect reply([story, "order"], easy(36)) == """
    No order of these steps fits the crossings:
      - Pond→Forge lies on top of Hall→Forge, so step 11 must follow step 6.
      - Hall→Forge lies on top of Lodge→Pond, so step 6 must follow step 12.
    If you have a backward step still to tell, that may mend this.
    """
}

test "order solves a hard case that was told person by person" {
  story = """
    Ada walks from Hall to Gate, Mill
    Ada carries Bram from Mill to Yew
    Ada walks from Yew to Lodge
    Bram walks from Dairy to Well, Stile
    Bram carries Edith back from Stile to Well, Dairy
    Bram walks from Dairy to Stile, Mill
    Bram carries Finn from Mill to Forge
    Bram walks from Forge to Well
    Bram backs from Well to Forge, Mill
    Bram walks from Yew to Hall
    Edith walks from Forge to Stile, X
    Edith backs from X to Stile
    """
  case = hard(365)
  by_hand = reply([story, "move 16-18 after 6", "move 3-4 before 18"], case)
  [.., ordered, verdict] = play([story, "order", "submit"], case).replies else panic("both reply")
  expect ordered == by_hand and verdict.starts_with("SOLVED.")
}

test "order takes 40 steps, and no more" {
  case = easy(11)
  story = "Finn walks to {"Gate, X, ".repeat(20)} Gate"
  expect reply([story, "order"], case) == "I can only order a story of up to 40 steps."
  expect reply([story, "order", "erase 41", "order"], case) == """
    No order makes every step possible. At best, it gets stuck here:
      4. Finn walks from the Gate to X.
    """
}

// ---- Sketching and submitting ----

test "the solution's own words solve the case, and sketch its snow" {
  steps = reply(["solution"]).lines()[1..7].map(line => "{line[5..]}")
  typed = steps.map(step => step[..])
  expect reply(typed + ["submit"]).starts_with("SOLVED.")
  expect reply(typed[..5] + ["submit"]).starts_with("That would leave different snow.")
  expect_map_shows(reply(typed + ["sketch"]), elopement_snow())
}

test "a sketch names the prints that it can't draw" {
  expect reply(["ada walks mill", "sketch"]).contains("It also leaves Inn→Mill")
}

test "a sketch names a second track along a stretch" {
  expect reply(["ada walks oak", "bram walks from inn to oak", "sketch"])
    .ends_with("It also leaves a second track on Inn→Oak.")
}

// Few places, so that walks often repeat.
type Stop = Int where 0 <= it < 3

test "every track that a story leaves is drawn or named" (pairs: List<(Stop, Stop)>) {
  stops: List<Place> = [:inn, :oak, :x]
  lines = pairs.map(((from, to)) => line(stops[from], stops[to])).filter(it => it.heel != it.toe)
  told = lines.map(walked => "ada walks from {walked.heel} to {walked.toe}").join("\n")
  page = reply([told, "sketch"])
  (map, some(caption)) = page.cut_text("This is the snow") else panic("it has a caption")
  drawn = elopement_snow().stretches.filter(stretch => lines.has(stretch.line))
  expect map.count("5") == drawn.size
  for walked in lines {
    times_drawn = drawn.count(stretch => stretch.line == walked)
    is_short = lines.count(other => other == walked) > times_drawn
    expect caption.count("{walked}") == if is_short { 1 } else { 0 }
  }
}

// ---- Hints and nudges ----

test "hints come one at a time, until they run out" {
  expect reply(["hint"]) == "  - Somebody must have stepped backward in the prints on Oak→X."
  expect reply(["hint", "hint", "hint", "hint"]) == """
      - Somebody must have stepped backward in the prints on Oak→X.
      - Bram must have carried someone.
      - Bram must have ended the night in the Mill.
      - That's every hint. Try "nudge".
    """
}

test "nudge takes the start of one name in this case, even one that's also a verb" {
  expect reply([each("nudge b", "nudge Br", "NUDGE BRAM.")])
    == "Nothing is wrong so far. This could come next: Bram walks from the Forge to\nthe Well."
  for word in ["cora", "adam", "oak", "1", "walks", "c"] {
    expect reply(["nudge {word}"]) == "There's no \"{word}\" in this case, only Ada and Bram."
  }
}

test "nudge with two more words is read as a sentence" {
  expect reply(["nudge ada bram"]) == reply(["dance"])
  expect reply(["nudge b oak"]) == "There's no \"nudge\" in this case, only Ada and Bram."
}

test "a nudge leaves the story, undo and the next hint as they were" {
  told = ["hint", "ada walks oak x", each("story", "bram walks well", "ada backs oak")]
  asked = each("nudge", "nudge ada", "nudge bram", "nudge cora")
  next = each("story", "undo", "hint")
  expect reply(told + [asked, next]) == reply(told + [next])
}

test "a carry is offered for the carrier, and not for the one who's carried" {
  case = easy(11)
  story = "Edith walks to Well, Barn"
  expect reply([story, "nudge Edith"], case)
    == "{could_come} Edith carries Bram from the\nBarn to the Forge."
  expect reply([story, "nudge Bram"], case) == "{no_step} Bram."
  expect reply([story, "Finn walks to Gate, X", "Finn backs to Gate", "nudge Finn"], case)
    == "{no_step} Finn."
}

test "a walker who has come full circle isn't nudged backward around it" {
  case = easy(3)
  story = "Cora walks to Yew, X\nAda walks to Gate, Dairy\nAda carries Finn to Mill"
  expect reply([story, "nudge Ada"], case) == "{no_step} Ada."

  // Once she has set out on that lap, she's helped to finish it.
  expect reply([story, "Ada backs to Dairy, Gate", "nudge Ada"], case)
    == "{could_come} Ada steps back from the Gate to\nthe Mill."
}

// Gate→Dairy lies on top of Cora's first stretch, which this story hasn't told yet.
test "a lap backward is offered where the crossings call for one" {
  expect reply(["Ada walks to Gate, Dairy", "Ada carries Finn to Mill", "nudge Ada"], easy(3))
    == "{could_come} Ada steps back from the Mill to\nthe Dairy."
}

test "Edith and Finn aren't nudged to carry each other round and round" {
  set_time_limit(120s)
  case = hard(115)
  story = "Edith walks to Mill\nEdith carries Finn to Hall\nFinn carries Edith to Cairn"
  expect reply([story, "nudge Edith"], case) == "{no_step} Edith."
  expect reply([story, "nudge Finn"], case)
    == "{could_come} Finn walks from the Cairn to\nthe Mill."

  later = "{story}\nFinn walks to Mill"
  expect reply([later, "nudge Finn"], case) == "{no_step} Finn."
  expect reply([later, "nudge Cora"], case) == "{could_come} Cora walks from the Hall to the\nWell."
}

test "a walker whose route is complete has no step to offer" {
  case = easy(34)
  story = """
    Edith walks to Cairn
    Ada walks to Stile, X
    Edith walks to Lodge
    Edith carries Finn to Stile
    Edith walks to Forge
    """
  expect reply([story, "nudge Edith"], case) == "{no_step} Edith."
  expect reply([story, "nudge Ada"], case) == "{could_come} Ada steps back from X to the\nStile."
}

test "someone who is only carried from here on has no step, until the player takes a longer way" {
  case = easy(82)
  story = """
    Cora walks to Well
    Bram walks to Pond
    Cora walks to Pond
    Bram walks to Mill
    Bram carries Finn to Barn
    Finn walks to Well
    Cora walks to X
    """
  expect reply([story, "nudge Cora"], case) == "{no_step} Cora."
  expect reply([story, "nudge Bram"], case) == "{no_step} Bram."
  expect reply([story, "nudge Finn"], case) == "{could_come} Finn walks from the Well to X."

  longer = "{story}\nCora backs to Pond"
  expect reply([longer, "nudge Cora"], case)
    == "{could_come} Cora steps back from the Pond\nto the Well."
  expect reply([longer, "nudge Bram"], case) == "{no_step} Bram."
}

// ---- New and undo ----

test "new opens the next case, or the one that's named" {
  expect reply(["new"]).starts_with("WHERE THE FOOTPRINTS END: easy case 2\n")
  expect reply(["new 3 medium"]).starts_with("WHERE THE FOOTPRINTS END: medium case 3\n")
  expect reply(["new medium 4294967295", "new"])
    .starts_with("WHERE THE FOOTPRINTS END: medium case 0\n")
}

test "a new case starts with an empty story" {
  expect reply(["ada walks oak", "new", "story"]) == "Your story is empty."
}

test "undo passes over a revision that changed nothing" {
  expect reply([each("story", "clear"), "undo"]) == "There's nothing to undo."
  expect reply(["ada walks oak x", "move 1 before 2", "undo"]) == "Your story is empty."
}

test "undo brings back the story that new put away" {
  opening = Game.new(elopement_case()).opening()
  expect reply(["ada walks oak x", "new", "undo"])
    == "{opening}\n\n{tell_all(elopement()[..2], [ada, bram])}"
}

type Action = walk | clear | hint | open_next | reopen | open_nothing | undo
type Actions = List<Action> where it.size <= 12

// The model keeps a separate game for each case that was opened, and never tells one "new".
test "undo goes back through every case, each just as it was left" (actions: Actions) {
  set_time_limit(120s)
  var game = Game.new(elopement_case()), model: List<Game> = [Game.new(elopement_case())]
  var cases: List<Case> = [elopement_case()]
  unwinding = [Action.hint, :undo].repeat(actions.size + 1)
  for action in actions + unwinding {
    latest = model.size - 1
    Case { id, truth, .. } = cases[latest]
    typed: Text = match action {
      :walk => tell(truth[0])
      :open_next => "new"
      :reopen => "new {id.number}"
      :open_nothing => "new impossible"
      :clear | :hint | :undo => action.name
    }

    var expected: Text? = none
    if action is :open_next | :reopen {
      case = generate(if action == :reopen { id } else { CaseId { ..id, number: id.number + 1 } })
      cases.push(case)
      model.push(Game.new(case))
      expected = model[latest + 1].opening()
    } else {
      expected = model[latest].respond(typed)
    }

    if expected == "There's nothing to undo." and latest > 0 {
      cases.truncate(latest)
      model.truncate(latest)
      expected = "{model[latest - 1].opening()}\n\n{model[latest - 1].current.story()}"
    }

    expect game.respond(typed) == expected
  }

  expect game.respond("undo") == "There's nothing to undo."
}
