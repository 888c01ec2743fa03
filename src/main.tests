// These tests run the real main on a simulated machine.
import server/scenarios { CommandResult, run_command }
import ./drawing { legend }
import ./generator { Case }
import ./guide
import ./playing { could_come, easy, medium, no_step, play, reply }

fn opening_of(number: u32) -> Text { Game.new(easy(number)).opening() }

// Tells the story, and then expects just these replies to the lines that follow it.
fn expect_dialog(case: Case, story: Str = "", turns: [(Str, Text)]) {
  var input = "{story}\n", stdout = "{Game.new(case).opening()}\n\n"
  for page in play([story], case).replies { stdout.add("{page}\n\n") }
  for (line, page) in turns {
    input.add("{line}\n")
    stdout.add("{page}\n\n")
  }

  arguments = "--level {case.id.level} --case {case.id.number}"
  scenarios.run(main, autostart: false, () => {
    expect run_command(arguments, input: input) == CommandResult { stdout }
  })
}

// What `story` prints in case 11 once the story has been told in just this order.
fn as_told(story: Str) -> Text { reply([story, "story"], easy(11)) }

// What `story` prints in case 11 when only Finn has moved.
fn finns_story(steps: Str, route: Str) -> Text {
  "{steps}\n\nRoutes (> walking, < stepping back, = carried):\n"
    + "  Bram:  Barn\n  Edith: Forge\n  Finn:  {route}"
}

const finns_way_out =
  "  1. Finn walks from the Hall to the Gate.\n  2. Finn walks from the Gate to X."

const ediths_route = """
  Edith walks to Well, Barn
  Edith carries Bram to Forge
  Edith walks to Gate
  Edith carries Finn back to Forge
  """

const finn_is_found = """
  SOLVED. Your story leaves this very snow, print for print.

  You knock at the Forge, and there is Finn, sooty to the elbows, and putting
  the last shine on a wedding ring.

  Type "new" for another case, or "new medium" or "new hard".
  """

// ---- Starting and stopping ----

test "a game opens, answers each line, and stops at quit or the end of its input" with scenarios {
  opening = opening_of(5)
  scenarios.run(main, autostart: false, () => {
    expect run_command("--case 5") == CommandResult { stdout: "{opening}\n\n" }
    expect run_command("--case 5", input: "\nmap 0\r\nquit\nmap\n") == CommandResult {
      stdout: "{opening}\n\nNobody here wears size \"0\".\n\nIt begins to snow again.\n\n",
    }
  })
}

test "a random case can be opened again by the number in its title" with scenarios {
  scenarios.run(main, autostart: false, () => {
    first = run_command("")
    number = first.stdout.lines()[0].trim_prefix("WHERE THE FOOTPRINTS END: easy case ")
    expect first.exit_code == 0 and run_command("--case {number}") == first
  })
}

test "a wrong option is refused" with scenarios {
  (option, value) = each(("level", "fiendish"), ("case", "-1"), ("case", "4294967296"))
  scenarios.run(main, autostart: false, () => {
    refused = run_command("--{option} {value}")
    expect refused is CommandResult { exit_code: 2, stdout: "", .. }
    expect refused.stderr.contains(option)
  })
}

test "the story in README.md solves case 11" with scenarios {
  input = """
    Finn walks to the Gate, then to X
    Finn steps back to the Gate
    Edith walks to the Well, then to the Barn
    Edith carries Bram to the Forge
    Edith walks to the Gate
    Edith carries Finn back to the Forge
    submit
    """
  scenarios.run(main, autostart: false, () => {
    stdout = run_command("--case 11", input: input).stdout
    expect stdout.starts_with("{opening_of(11)}\n\n{finns_way_out}\n\n")
    expect stdout.ends_with("\n\n{finn_is_found}\n\n")
  })
}

// ---- What's printed ----

test "help, rules and case print their pages, and nothing is read after quit" with scenarios {
  briefing = """
    The snow stopped at midnight, and at dawn Finn is missing. A line of size 8
    prints leads to X, in the middle of the field, and nobody is there. Everyone
    is under a roof by now, and nobody is talking. Where is Finn?

    At midnight:
      - Bram, in size 4 boots, was at the Barn.
      - Edith, in size 5 boots, was at the Forge.
      - Finn, in size 8 boots, was at the Hall.
    Evidence:
      - You have searched the Hall, and Finn isn't there.
      - Edith was seen at a window of the Forge at dawn.
    """
  pages = [opening_of(11), guide.help, guide.rules, briefing, "It begins to snow again."]
  scenarios.run(main, autostart: false, () => {
    expect run_command("--case 11", input: "help\n\nrules\ncase\nquit\nmap\n")
      == CommandResult { stdout: "{pages.join("\n\n")}\n\n" }
  })
}

test "look describes a place or a stretch, and map draws one size" with scenarios {
  gate = """
      - Forge→Gate: deep size 5 prints, pointing from the Forge to the Gate. They
        lie on top of Forge→Well and Well→Barn.
      - Gate→X: shallow size 8 prints, pointing from the Gate to X.
      - Hall→Gate: shallow size 8 prints, pointing from the Hall to the Gate.
    """
  forge_to_well = """
      - Forge→Well: shallow size 5 prints, pointing from the Forge to the Well.
        They lie under Forge→Gate.
    """
  size_8 = """
                                            [Barn ]···········
                                                 ·           ·
                                                 ·           ·
                                                 ·           ·
                                                 ·           ·
                                                 ·           ·
                                                 ·························
                                                             ·           ·
                                                             ·   ·······[Forge]
                                                             ·   ·       ·
                    (Gate )···············································
                     ▲   8                                   ·   ·
                     │   │                                   ·   ·
                     │   │                                   ·   ·
                     │   ╰───►─────────►(  X  )             (Well )
                     │
                     ▲
                     │
                     │
                     │
                     │
                     8
                    [Hall ]
    """
  expect_dialog(easy(11), turns: [
    ("look Gate", gate),
    ("look at the Forge→Well", forge_to_well),
    ("look Hall Barn", "The snow there is unbroken."),
    ("look Mill", "There's no \"mill\" on this map. It has Barn, Forge, Gate, Hall, Well and X."),
    ("look", "Look at one place, or name the two ends of a stretch."),
    ("map 8", "{size_8}\n\n{legend}"),
    ("map 3", "Nobody here wears size \"3\"."),
  ])
}

test "a wide route in the solution is broken before a sign" with scenarios {
  routes = """
    Routes (> walking, < stepping back, = carried):
      Ada:   Inn > Stile > X < Stile = Pond = Dairy
      Bram:  Dairy > Pond > Stile < Pond < Dairy > Stile > Barn < Stile < Pond
             > Forge
      Cora:  Barn = Stile = Pond > Barn
    """
  scenarios.run(main, autostart: false, () => {
    expect run_command("--case 220", input: "solution\n").stdout.contains("\n\n{routes}\n\n")
  })
}

test "a wide route in the story is broken as often as it takes" with scenarios {
  input = """
    Finn walks to Gate, X, Well, Barn, Forge, Gate, X, Well, Barn, Forge
    Finn walks from Hall to Gate, X, Well, Barn, Forge, Gate, X, Well, Barn, Forge, Hall
    story
    """
  route = """
    Hall > Gate > X > Well > Barn > Forge > Gate > X > Well > Barn > Forge
             ?? Hall > Gate > X > Well > Barn > Forge > Gate > X > Well > Barn
             > Forge > Hall
    """
  ending = finns_story(" 21. Finn walks from the Forge to the Hall.", route)
  scenarios.run(main, autostart: false, () => {
    expect run_command("--case 11", input: input).stdout.ends_with("{ending}\n\n")
  })
}

test "a wide row of tracks is broken after a comma" with scenarios {
  rows = """
    Heel→toe     Size  Depth    Lies on top of
    Lodge→Well   5     shallow  Dairy→Cairn
    Cairn→Oak    7     shallow
    Inn→Cairn    7     shallow
    Oak→X        7     shallow
    Cairn→Lodge  8     shallow
    Dairy→Cairn  8     shallow
    Lodge→Dairy  8     deep
    Hall→Oak     9     shallow
    Oak→Lodge    9     deep     Oak→X, Cairn→Oak, Cairn→Lodge, Lodge→Well,
                                Lodge→Dairy
    """
  expect_dialog(medium(17), turns: [("tracks", rows)])
}

// ---- Sentences ----

test "each stretch that's named is one step, wherever the walker is" with scenarios {
  expect_dialog(easy(11), turns: [
    ("Edith walks Well→Barn", "  1. Edith walks from the Well to the Barn."),
    (
      "Finn backs Gate→X, Hall→Gate",
      "  2. Finn steps back from X to the Gate.\n  3. Finn steps back from the Gate to the Hall.",
    ),
    ("Finn backs X→Gate", "  4. Finn steps back from X to the Gate."),
    ("Bram backs Hall→Well", "  5. Bram steps back from the Hall to the Well."),
    ("Bram walks X→Gate", "  6. Bram walks from X to the Gate."),
    ("clear", "Your story is empty."),
    ("Finn walks Hall→Gate→X", finns_way_out),
  ])
}

test "a sentence sets out from where its walker was last carried" with scenarios {
  expect_dialog(easy(11), ediths_route, [
    ("Finn walks to Gate", "  6. Finn walks from the Forge to the Gate."),
  ])
}

test "case 11 can be solved by naming its stretches" with scenarios {
  expect_dialog(easy(11), turns: [
    ("Finn walks Hall→Gate, Gate→X", finns_way_out),
    ("Finn backs Gate→X", "  3. Finn steps back from X to the Gate."),
    (
      "Edith walks Forge→Well, then Well→Barn",
      "  4. Edith walks from the Forge to the Well.\n  5. Edith walks from the Well to the Barn.",
    ),
    ("Edith carries Bram Barn→Forge", "  6. Edith carries Bram from the Barn to the Forge."),
    ("Edith walks Forge→Gate", "  7. Edith walks from the Forge to the Gate."),
    (
      "Edith carries Finn back Forge→Gate",
      "  8. Edith carries Finn back from the Gate to the Forge.",
    ),
    ("submit", finn_is_found),
  ])
}

test "a turn is refused however it's spelled, and other sentences stay backward" with scenarios {
  refusal = """
    A sentence goes all forward or all backward. Tell the way back on a line of
    its own, as in "Ada backs to Oak".
    """
  way_home =
    "  3. Finn steps back from X to the Gate.\n  4. Finn steps back from the Gate to the Hall."
  expect_dialog(easy(11), "Finn walks to Gate", [
    ("Finn walks to X and then backward", refusal),
    ("Finn walks to X, then backwards", refusal),
    ("Finn walks Gate→X and then backward", refusal),
    ("Finn walks to X, then back, to the Gate backward", refusal),
    ("Finn carries Edith to X and, backward", refusal),
    ("after 1 Finn walks to X and backward", refusal),
    ("before 1 Finn walks to X and backward", refusal),
    ("Finn walks to the Hall, backward", "  2. Finn steps back from the Gate to the Hall."),
    ("undo", as_told("Finn walks to Gate")),
    ("Finn walks to X", "  2. Finn walks from the Gate to X."),
    ("Finn backs to the Gate and back to the Hall", way_home),
    ("undo", as_told("Finn walks to Gate, X")),
    ("Finn walks to the Gate backward, and then to the Hall backward", way_home),
  ])
}

test "a sentence that can't be read as going one way says why" with scenarios {
  turn = """
    A sentence goes all forward or all backward. Tell the way back on a line of
    its own, as in "Ada backs to Oak".
    """
  arrows = """
    To step backward, name each stretch by itself, as in "Ada backs Oak→X,
    Inn→Oak", or use no arrows, as in "Ada backs to Oak, Inn".
    """
  expect_dialog(easy(11), turns: [
    ("Finn walks to Gate", "  1. Finn walks from the Hall to the Gate."),
    ("Finn walks to X, back to the Gate", turn),
    ("Finn walks Gate→X, back Gate→X", turn),
    ("Finn backs to the Hall and back", turn),
    (
      "Finn walks to X and back to the Mill",
      "There's no \"mill\" on this map. It has Barn, Forge, Gate, Hall, Well and X.",
    ),
    ("Finn backs X→Gate→Hall", arrows),
    (
      "Finn walks to the Gate and back to the Hall",
      "  2. Finn steps back from the Gate to the Hall.",
    ),
    (
      "Finn walks from X to the Gate backward, to the Hall backward",
      "  3. Finn steps back from X to the Gate.\n  4. Finn steps back from the Gate to the Hall.",
    ),
  ])
}

// ---- Revising the story ----

test "move and erase print the story, and undo passes over one that did nothing" with scenarios {
  swapped = """
      1. Edith walks from the Well to the Barn.
      2. Edith walks from the Forge to the Well.
      3. Finn walks from the Hall to the Gate.
      4. Finn walks from the Gate to X.

    Routes (> walking, < stepping back, = carried):
      Bram:  Barn
      Edith: Forge ?? Well > Barn ?? Forge > Well
      Finn:  Hall > Gate > X
    """
  finn_alone = finns_story(finns_way_out, "Hall > Gate > X")
  expect_dialog(easy(11), "Finn walks to Gate, X\nEdith walks to Well, Barn", [
    ("move 3-4 before 1", as_told("Edith walks to Well, Barn\nFinn walks to Gate, X")),
    ("move 1 after 2", swapped),
    ("move 5 before 1", "I can't find \"5\" in your story, which has 4 steps."),
    ("move 2", "Say \"erase 2\" or \"move 3-4 before 1\"."),
    ("erase 1-2", finn_alone),
    ("move 1 before 2", finn_alone),
    ("undo", swapped),
  ])
}

test "erasing a walker keeps the steps in which they're carried" with scenarios {
  story = "Finn walks to Gate, X\n{ediths_route}"
  expect_dialog(easy(11), story, [
    ("erase fi", as_told(ediths_route)),
    ("erase Bram", as_told(ediths_route)),
    ("erase Ada", "I can't find \"ada\" in your story, which has 5 steps."),
    ("undo", as_told(story)),
  ])
}

test "steps can be put in before or after others" with scenarios {
  story = """
    Finn walks to Gate
    Edith walks to Well, Barn
    Edith carries Bram to Forge
    Edith walks to Gate
    """
  ending = "Edith carries Finn back to Forge"
  halfway = as_told("{story}\nFinn walks to X\n{ending}")
  expect_dialog(easy(11), "{story}\n{ending}", [
    ("before 6 Finn walks to X", halfway),
    (
      "after 5-6 Finn backs to Gate",
      as_told("{story}\nFinn walks to X\nFinn backs to Gate\n{ending}"),
    ),
    ("submit", finn_is_found),
    ("after 9 Finn walks to X", "I can't find \"9\" in your story, which has 8 steps."),
    ("before 2", "Say \"before 3 Ada walks to Oak\"."),
    ("before 2 submit", "Say \"before 3 Ada walks to Oak\"."),
    ("undo", halfway),
  ])
}

// ---- Order ----

test "order interleaves routes that were told one at a time" with scenarios {
  story = "{ediths_route}\nFinn walks from Hall to Gate, X\nFinn backs to Gate"
  ordered = """
      1. Edith walks from the Forge to the Well.
      2. Edith walks from the Well to the Barn.
      3. Edith carries Bram from the Barn to the Forge.
      4. Edith walks from the Forge to the Gate.
      5. Finn walks from the Hall to the Gate.
      6. Finn walks from the Gate to X.
      7. Finn steps back from X to the Gate.
      8. Edith carries Finn back from the Gate to the Forge.

    Routes (> walking, < stepping back, = carried):
      Bram:  Barn = Forge
      Edith: Forge > Well > Barn > Forge > Gate < Forge
      Finn:  Hall > Gate > X < Gate = Forge
    """
  expect_dialog(easy(11), turns: [("order", "Your story is empty.")])
  expect_dialog(easy(11), story, [
    ("order", ordered),
    ("submit", finn_is_found),
    ("order", "Your story is already in order."),
    ("undo", as_told(story)),
  ])
}

test "order names a crossing that one walker's own route breaks" with scenarios {
  story = "Edith walks to Gate\nEdith backs to Forge"
  clash = """
    No order of these steps fits the crossings:
      - Forge→Gate lies on top of Forge→Well, so step 2 must follow step 3.
    If you have a backward step still to tell, that may mend this.
    """
  expect_dialog(easy(11), story, [
    ("order", "Your story is already in order."),
    (
      "Edith walks to Well, Barn",
      "  3. Edith walks from the Forge to the Well.\n  4. Edith walks from the Well to the Barn.",
    ),
    ("order", clash),
    ("undo", as_told(story)),
  ])
}

test "order says that a backward step may mend a crossing, and it does" with scenarios {
  clash = """
    No order of these steps fits the crossings:
      - Well→Stile lies on top of Stile→X, so step 2 must follow step 3.
    If you have a backward step still to tell, that may mend this.
    """
  way_back =
    "  4. Finn steps back from X to the Stile.\n  5. Finn steps back from the Stile to the Well."
  expect_dialog(easy(59), "Finn walks to Well, Stile, X", [
    ("order", clash),
    ("Finn backs to Stile, Well", way_back),
    ("order", "Your story is already in order."),
  ])
}

test "order shows where an impossible story gets stuck, and leaves it alone" with scenarios {
  story = """
    Finn walks to Gate, X
    Edith walks to Well, Barn
    Edith carries Bram to Forge
    Edith walks to Gate
    Edith carries Bram back to Forge
    Finn carries Bram back to Gate
    """
  stuck = """
    No order makes every step possible. At best, it gets stuck here:
      7. Edith carries Bram back from the Gate to the Forge.
      8. Finn carries Bram back from X to the Gate.
    """
  expect_dialog(easy(11), story, [("order", stuck), ("story", as_told(story))])
}

// ---- Sketching and submitting ----

test "a sketch draws the story's snow, and names what it can't draw" with scenarios {
  page = """
                                            [Barn ]···········
                                                 ·           ·
                                                 ·           ·
                                                 ·           ·
                                                 ·           ·
                                                 ·           ·
                                                 ·························
                                                             ·           ·
                                                             ·   ·······[Forge]
                                                             ·   ·       ·
                    (Gate )···············································
                     ▲   ·                                   ·   ·
                     │   ·                                   ·   ·
                     │   ·                                   ·   ·
                     │   ···············(  X  )             (Well )
                     │
                     ▲
                     │
                     │
                     │
                     │
                     8
                    [Hall ]

    This is the snow that your story would leave. Nobody has walked the dotted
    tracks. It also leaves Gate→Barn, where the map has no such track.
    """
  expect_dialog(easy(11), turns: [
    (
      "Finn walks to Gate, Barn",
      "  1. Finn walks from the Hall to the Gate.\n  2. Finn walks from the Gate to the Barn.",
    ),
    ("sketch", page),
    ("Bram walks from Hall to Gate", "  3. Bram walks from the Hall to the Gate."),
    ("sketch", "{page} It also\nleaves a second track on Hall→Gate."),
  ])
}

test "submit gives impossible steps first, then wrong prints, and then the rest" with scenarios {
  impossible = """
    That can't have happened.
      - Step 1: Finn hasn't left prints on Gate→Hall to step back in.
      - Step 2: Bram is at the Barn then, not at the Forge.
    """
  different = """
    That would leave different snow.
      - Your story leaves shallow size 8 prints on Gate→Forge, but the prints
        there point the other way.
      - Your story leaves shallow size 5 prints on Forge→Gate, but the snow has
        deep size 5 prints.
      - Nobody has made the prints on Barn→Forge, Forge→Well, Gate→X and
        Well→Barn.
    """
  contradicted = """
    The snow matches, but the rest doesn't.
      - Edith was seen at a window of the Forge at dawn.
    """
  case = easy(11)
  expect_dialog(case, "Finn backs to Gate\nEdith carries Bram to Well", [("submit", impossible)])
  expect_dialog(case, "Finn walks to Gate, Forge\nEdith walks to Gate", [("submit", different)])
  expect_dialog(case, "Finn walks to Gate, X\nFinn backs to Gate\n{ediths_route}", [
    ("Edith backs to Barn", "  9. Edith steps back from the Forge to the Barn."),
    ("submit", contradicted),
  ])
}

// ---- Hints and nudges ----

test "each hint repeats the earlier ones, until there are no more" with scenarios {
  all = """
      - Somebody must have stepped backward in the prints on Gate→X.
      - Somebody must have stepped backward in the prints on Forge→Gate.
      - Edith must have carried someone.
      - Bram must have ended the night in the Forge.
      - That's every hint. Try "nudge".
    """
  given = [1, 2, 3, 4, 5, 5].map(count => all.lines()[..count].join("\n"))
  expect_dialog(easy(11), turns: List.filled_by(given.size, at => ("hint", given[at])))
}

test "a nudge about Finn follows his route, where a plain one tells of Edith" with scenarios {
  expect_dialog(easy(11), turns: [
    ("nudge", "{could_come} Edith walks from the Forge to\nthe Well."),
    ("nudge Finn", "{could_come} Finn walks from the Hall to the\nGate."),
    ("nudge Edith", "{could_come} Edith walks from the Forge to\nthe Well."),
    ("Finn walks to Gate", "  1. Finn walks from the Hall to the Gate."),
    ("nudge f", "{could_come} Finn walks from the Gate to X."),
    ("Finn walks to X", "  2. Finn walks from the Gate to X."),
    ("nudge FIN", "{could_come} Finn steps back from X to the\nGate."),
  ])
}

test "a nudge about one person blames anyone's step" with scenarios {
  story = "Finn walks to Gate\nEdith walks to Barn"
  astray = """
    Your story goes astray at step 2. This can't come there: Edith walks from the
    Forge to the Barn.
    """
  expect_dialog(easy(11), story, [
    ("nudge Finn", astray),
    ("nudge Bram", astray),
    ("undo", finns_story("  1. Finn walks from the Hall to the Gate.", "Hall > Gate")),
    ("nudge Finn", "{could_come} Finn walks from the Gate to X."),
  ])
}

test "a nudge about one person says when the story is complete" with scenarios {
  story = """
    Finn walks to Gate, X
    Finn backs to Gate
    Edith walks to Well, Barn
    Edith carries Bram to Forge
    Edith walks to Gate
    """
  expect_dialog(easy(11), story, [
    ("nudge Edith", "{could_come} Edith carries Finn back from\nthe Gate to the Forge."),
    (
      "Edith carries Finn back to Forge",
      "  8. Edith carries Finn back from the Gate to the Forge.",
    ),
    ("nudge Edith", "Your story is complete. Type \"submit\"."),
    ("nudge Bram", "Your story is complete. Type \"submit\"."),
  ])
}

test "nudges, given or refused, use up no hint and no undo" with scenarios {
  hint = "  - Somebody must have stepped backward in the prints on"
  expect_dialog(easy(11), turns: [
    ("Finn walks to Gate", "  1. Finn walks from the Hall to the Gate."),
    ("hint", "{hint} Gate→X."),
    ("nudge Ada", "There's no \"ada\" in this case, only Bram, Edith and Finn."),
    ("nudge Finn now", "I didn't follow that. Type \"help\" to see what you can say."),
    ("before 1 nudge Finn", "Say \"before 3 Ada walks to Oak\"."),
    ("nudge Edith", "{could_come} Edith walks from the Forge to\nthe Well."),
    ("hint", "{hint} Gate→X.\n{hint} Forge→Gate."),
    ("undo", "Your story is empty."),
    ("undo", "There's nothing to undo."),
  ])
}

test "nudges follow the missing walker until she's picked up" with scenarios {
  case = easy(36)
  story = "Ada walks to Pond, Yew, X\nAda backs to Yew"
  expect reply(["nudge Finn"], case) == "{could_come} Finn walks from the Lodge to\nthe Pond."
  expect_dialog(case, story, [
    ("nudge Ada", "{could_come} Ada steps back from the Yew to\nthe Pond."),
    ("Ada backs to Pond", "  5. Ada steps back from the Yew to the Pond."),
    ("Finn walks to Pond", "  6. Finn walks from the Lodge to the Pond."),
    ("Edith walks to Forge", "  7. Edith walks from the Hall to the Forge."),
    ("nudge Finn", "{could_come} Finn carries Ada from the Pond\nto the Forge."),
    ("nudge Ada", "{no_step} Ada."),
  ])
}

// ---- New and undo ----

test "new with two numbers or two levels is refused, and leaves the case open" with scenarios {
  refusal = "A case is easy, medium or hard, with a number from 0 to 4294967295."
  expect_dialog(easy(11), "Finn walks to Gate", [
    ("new 12,345", refusal),
    ("new hard 1,000", refusal),
    ("new hard 12 345", refusal),
    ("new 5 5", refusal),
    ("new easy hard", refusal),
    ("story", as_told("Finn walks to Gate")),
    ("new easy, 5", opening_of(5)),
  ])
}

test "undo returns to a case with its story, its earlier versions and its hints" with scenarios {
  back = "  3. Finn steps back from X to the Gate."
  hint = "  - Somebody must have stepped backward in the prints on"
  story = finns_story("{finns_way_out}\n{back}", "Hall > Gate > X < Gate")
  expect_dialog(easy(11), turns: [
    ("Finn walks to Gate, X", finns_way_out),
    ("Finn backs to Gate", back),
    ("hint", "{hint} Gate→X."),
    ("new", opening_of(12)),
    ("undo", "{opening_of(11)}\n\n{story}"),
    ("hint", "{hint} Gate→X.\n{hint} Forge→Gate."),
    ("undo", finns_story(finns_way_out, "Hall > Gate > X")),
    ("undo", "Your story is empty."),
    ("undo", "There's nothing to undo."),
  ])
}

test "undo counts a new that reopened the case, and not one that was refused" with scenarios {
  step = "  1. Finn walks from the Hall to the Gate."
  expect_dialog(easy(11), turns: [
    ("Finn walks to Gate", step),
    ("new 11", opening_of(11)),
    ("new", opening_of(12)),
    ("Dov walks to Oak", "  1. Dov walks from the Barn to the Oak."),
    ("new impossible", "A case is easy, medium or hard, with a number from 0 to 4294967295."),
    ("undo", "Your story is empty."),
    ("undo", "{opening_of(11)}\n\nYour story is empty."),
    ("undo", "{opening_of(11)}\n\n{finns_story(step, "Hall > Gate")}"),
  ])
}
