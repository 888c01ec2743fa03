// Turns a line into a command.
import ./generator { Case, CaseId, Level }
import ./notebook { Change, Span }
import ./sentences
import ./story { Step }
import ./village { Boot, Person, Place }
import ./words { Mistake, Typed, person_named, read_person, read_place, split }

pub type Command =
  | help
  | rules
  | briefing
  | map(Boot?)
  | tracks
  | look(List<Place>)
  | add(List<Step>)
  | revise(Change)
  | order
  | undo
  | story
  | sketch
  | submit
  | hint
  | nudge(Person?)
  | solution
  | open(CaseId)
  | quit

// Returns none for a blank line. `story` is what the player has told so far.
pub fn parse(line: Str, case: Case, story: [Step]) -> Command? {
  typed = split(line)
  match typed.words {
    [] => none
    ["before" | "after", ..] => read_insertion(typed, case, story)
    else => read_command(typed, case, story) else :add(read_sentence(typed, case, story))
  }
}

// Reads any command that has no sentence in it. Returns none if the line isn't meant as one.
fn read_command(typed: Typed, case: Case, story: [Step]) -> Command? {
  match typed.words {
    ["help" | "?"] => :help
    ["rules"] => :rules
    ["case" | "evidence"] => :briefing
    ["map"] => :map(none)
    ["map", size] => :map(read_boot(size, case))
    ["tracks"] => :tracks
    ["look", ..] => :look(read_view(typed.words[1..], case))
    ["erase", name] if person_named(name, case.mystery.people) is some(walker) =>
      :revise(:erase_walker(walker))
    ["erase", steps] => :revise(:erase(read_span(steps, story)))
    ["move", steps, "before", other] =>
      :revise(:move(read_span(steps, story), read_span(other, story).start))
    ["move", steps, "after", other] =>
      :revise(:move(read_span(steps, story), read_span(other, story).end))
    ["erase" | "move", ..] => fail Mistake { message: "Say \"erase 2\" or \"move 3-4 before 1\"." }
    ["order"] => :order
    ["clear"] => :revise(:clear)
    ["undo"] => :undo
    ["story"] => :story
    ["sketch"] => :sketch
    ["submit" | "check"] => :submit
    ["hint"] => :hint
    ["nudge"] => :nudge(none)
    ["nudge", name] => :nudge(read_person(name, case.mystery.people))
    ["solution"] => :solution
    ["new", ..] => :open(read_case_id(typed.words[1..], case.id))
    ["quit" | "exit"] => :quit
    else => none
  }
}

fn read_sentence(typed: Typed, case: Case, story: [Step]) -> List<Step> {
  if typed.words is [_, verb, ..] and sentences.is_verb(verb) {
    return sentences.read(typed, case.mystery, case.field.places(), story)
  }

  fail Mistake { message: "I didn't follow that. Type \"help\" to see what you can say." }
}

// Reads "before STEPS SENTENCE" or "after STEPS SENTENCE".
fn read_insertion(typed: Typed, case: Case, story: [Step]) -> Command {
  if typed.words is [side, steps, ..] {
    span = read_span(steps, story)
    at = if side == "before" { span.start } else { span.end }
    sentence = typed.without_first(2)
    if not sentence.words.is_empty() and not is_command(sentence, case, story) {
      return :revise(:insert(read_sentence(sentence, case, story[..at]), at))
    }
  }

  fail Mistake { message: "Say \"before 3 Ada walks to Oak\"." }
}

// A command with a mistake in it is still a command.
fn is_command(typed: Typed, case: Case, story: [Step]) -> Bool {
  if typed.words is ["before" | "after", ..] { return true }
  (read_command(typed, case, story) is not none) catch Mistake(_) { true }
}

fn read_boot(word: Str, case: Case) -> Boot {
  wearer = case.mystery.people.first_where(person => "{person.boot}" == word)
  wearer?.boot else fail Mistake { message: "Nobody here wears size \"{word}\"." }
}

fn read_view(typed: [Text], case: Case) -> List<Place> {
  names = typed.filter(word => word is not "at" | "to")
  if names.size is not 1 | 2 {
    fail Mistake { message: "Look at one place, or name the two ends of a stretch." }
  }

  names.map(name => read_place(name, case.field.places()))
}

// Reads a step's number, or a range such as "3-5".
fn read_span(word: Str, story: [Step]) -> Span {
  (low, high) = word.cut('-')
  if low.to_int() is some(first) and (high else low).to_int() is some(last) {
    if 1 <= first <= last <= story.size { return Span { start: first - 1, end: last } }
  }

  length = story.size.with_noun("step", "steps")
  fail Mistake { message: "I can't find \"{word}\" in your story, which has {length}." }
}

// With no number, it's the next case, and after the last comes the first.
fn read_case_id(typed: [Text], current: CaseId) -> CaseId {
  // No word is ignored.
  claim if succeeds {
    every word in typed {
      Level.from_name(word) == result.level or word.to_int() == Int(result.number)
    }
  }

  var level: Level? = none, number: u32? = none
  for at, word in typed {
    invariant every done in typed[..at] {
      (level is some(named) and Level.from_name(done) == named)
        or (number is some(named) and done.to_int() == Int(named))
    }

    if level is none and Level.from_name(word) is some(named) {
      level = named
    } else if number is none and word.to_int() is some(whole) and u32.of(whole) is some(named) {
      number = named
    } else {
      fail Mistake {
        message: "A case is easy, medium or hard, with a number from 0 to {u32.max_value()}.",
      }
    }
  }

  CaseId { level: level else current.level, number: number else (current.number +% 1) }
}
