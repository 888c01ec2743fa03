// Checks what NOTES.md and README.md say of every case, on more cases than a plain test has time
// for.
import parallel
import /src/game { Game }
import /src/generator { Case, CaseId, Level, generate }
import /src/mystery { Clue, Mystery }
import /src/solver { endings }
import /src/story { whereabouts }
import /src/survey { tracks }
import /src/telling { tell }

// These numbers are the documents', and not the generator's.
data Promise { people: Int, boots: Int, fewest_stretches: Int, most_stretches: Int }

table promise_of(level: Level) -> Promise {
  :easy   => Promise { people: 3, boots: 3, fewest_stretches: 6, most_stretches: 8 }
  :medium => Promise { people: 4, boots: 4, fewest_stretches: 9, most_stretches: 11 }
  :hard   => Promise { people: 4, boots: 3, fewest_stretches: 12, most_stretches: 14 }
}

table cases_to_try(level: Level) -> u32 {
  :easy   => 100
  :medium => 30
  :hard   => 15
}

// For these hard cases, the first puzzle that's invented has no prints that stop at X.
const second_tries: List<u32> = [29, 128, 231, 346, 442, 499, 504, 842, 964, 998, 19207]

fn broken_rules(case: Case) -> List<Text> {
  Case { id, mystery, truth, .. } = case
  Mystery { people, missing, snow, evidence } = mystery
  promise = promise_of(id.level)
  hiding_place = whereabouts(truth, missing)
  all_crisp = snow.stretches.map(stretch => Clue.crisp(stretch.line))
  var uncrossed = copy mystery
  uncrossed.snow.crossings.clear()

  rules: List<(Text, Bool)> = [
    ("the count of people", people.size == promise.people),
    ("names differ", Set.of(people.map(person => person.villager)).size == people.size),
    ("the count of boot sizes", Set.of(people.map(person => person.boot)).size == promise.boots),
    (
      "the count of stretches",
      promise.fewest_stretches <= snow.stretches.size <= promise.most_stretches,
    ),
    (
      "the missing walker's prints lead to X",
      truth.any(step => step.walker == missing and step.gait == :forward and step.to == :x),
    ),
    ("a line of prints in that size stops at X", lines_stopping_at_x(mystery) > 0),
    ("the first clue", evidence.first() == :absent(missing, missing.home)),
    ("there's another clue", evidence.size >= 2),
    ("each later clue is needed", not has_spare_clue(mystery)),
    ("the ending is settled", endings(mystery).map(ending => ending.place) == [hiding_place]),
    ("everyone leaves home", people.all(person => truth.any(step => step.moves(person)))),
    ("someone is carried", snow.stretches.any(stretch => stretch.depth == :deep)),
    (
      "a backward step is needed",
      endings(Mystery { ..mystery, evidence: evidence + all_crisp }).is_empty(),
    ),
    ("the crossings are needed", endings(uncrossed).any(ending => ending.place != hiding_place)),
    ("its pages fit in 80 columns", has_tidy_pages(case)),
    ("order solves it from its true routes", is_solved_route_by_route(case)),
    ("nudges about one person at a time solve it in the fewest steps", is_solved_by_nudges(case)),
  ]
  rules.filter(rule => not rule.1).map(rule => rule.0)
}

// Counts them as a player would, from the table of tracks.
fn lines_stopping_at_x(mystery: Mystery) -> Int {
  var count = 0
  for row in tracks(mystery.snow).lines() {
    if row.words().list() is [name, size, ..] and size == "{mystery.missing.boot}" {
      if name.ends_with("→X") { count += 1 }
      if name.starts_with("X→") { count -= 1 }
    }
  }

  count
}

fn has_tidy_pages(case: Case) -> Bool {
  var game = Game.new(case)
  for command in ["case", "map", "tracks", "look x", "sketch", "submit", "solution"] {
    page = game.respond(command) else panic("only a blank line has no reply")
    if page.lines().any(line => line.char_count() > 80 or line.ends_with(" ")) { return false }
  }

  true
}

fn is_solved_route_by_route(case: Case) -> Bool {
  var game = Game.new(case)
  for step in case.truth.sorted_by(step => Int(step.walker.villager)) {
    _ = game.respond(tell(step))
  }

  _ = game.respond("order")
  game.respond("submit") is some(reply) and reply.starts_with("SOLVED.")
}

// Stays with each person until there's no step for them. Gives up on nudges that go in circles.
fn is_solved_by_nudges(case: Case) -> Bool {
  people = case.mystery.people
  var game = Game.new(case), turn = 0, told = 0
  for _ in 0..200 {
    person = people[turn % people.size]
    page = game.respond("nudge {person}") else panic("only a blank line has no reply")
    reply = page.replace("\n", " ")
    if reply.cut_text("This could come next: ").1 is some(sentence) {
      if not sentence.starts_with("{person} ") { return false }
      _ = game.respond(sentence)
      told += 1
    } else if reply.ends_with("no step to offer for {person}.") {
      turn += 1
    } else {
      break
    }
  }

  if told != endings(case.mystery)[0].story.size { return false }
  game.respond("submit") is some(reply) and reply.starts_with("SOLVED.")
}

fn has_spare_clue(mystery: Mystery) -> Bool {
  for at in 1..mystery.evidence.size {
    var weaker = copy mystery
    _ = weaker.evidence.remove(at)
    if endings(weaker).size == 1 { return true }
  }

  false
}

fn main() -> u8 {
  var exit_code: u8 = 0
  for level in Level.all {
    var numbers = List.filled_by(cases_to_try(level), number => u32(number))
    if level == :hard { numbers.extend(second_tries) }
    broken = parallel.map(numbers, number => broken_rules(generate(CaseId { level, number })))
    for at, number in numbers {
      for rule in broken[at] {
        Console.print("{level} case {number} breaks a rule: {rule}")
        exit_code = 1
      }
    }
  }

  exit_code
}
