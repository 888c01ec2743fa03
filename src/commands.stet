// Turns a line into a command.
import ./generator { Case, CaseId, Level }
import ./notebook { Change, Span }
import ./sentences
import ./story { Step }
import ./village { Boot, Person, Place }
import ./words { Mistake, Typed, person_named, read_person, read_place, split }

pub type Command =
  | help
  | rules
  | briefing
  | map(Boot?)
  | tracks
  | look(List<Place>)
  | add(List<Step>)
  | revise(Change)
  | order
  | undo
  | story
  | sketch
  | submit
  | hint
  | nudge(Person?)
  | solution
  | open(CaseId)
  | quit

// What kind of line it is, going by its words alone. A command with a mistake in it has the form of
// that command, since no name or number has been looked up yet.
type Form =
  | blank
  | one_word(Command)
  | map
  | look
  | erase
  | move
  | insert(Side)
  | nudge
  | new
  | sentence

fn form_of(words: [Text]) -> Form {
  match words {
    [] => :blank
    [word] if one_word_command(word) is some(command) => :one_word(command)
    ["map", _] => :map
    ["look", ..] => :look
    ["erase", ..] => :erase
    ["move", ..] => :move
    [word, ..] if Side.from_name(word) is some(side) => :insert(side)
    ["nudge", _] => :nudge
    ["new", ..] => :new
    else => :sentence
  }
}

table one_word_command(word: Str) -> Command? {
  "help" or "?"        => :help
  "rules"              => :rules
  "case" or "evidence" => :briefing
  "map"                => :map(none)
  "tracks"             => :tracks
  "order"              => :order
  "clear"              => :revise(:clear)
  "undo"               => :undo
  "story"              => :story
  "sketch"             => :sketch
  "submit" or "check"  => :submit
  "hint"               => :hint
  "nudge"              => :nudge(none)
  "solution"           => :solution
  "quit" or "exit"     => :quit
  else                 => none
}

// The cases' names are the words that the player types.
type Side = before | after

fn Side.position_by(self, span: Span) -> Size {
  match self {
    :before => span.start
    :after => span.end
  }
}

// Returns none for a blank line. `story` is what the player has told so far.
pub fn parse(line: Str, case: Case, story: [Step]) -> Command? {
  typed = split(line)
  words = typed.words
  match form_of(words) {
    :blank => none
    :one_word(command) => command
    :map => :map(read_boot(words[1], case))
    :look => :look(read_view(words[1..], case))
    :erase => :revise(read_erasure(words[1..], case, story))
    :move => :revise(read_move(words[1..], story))
    :insert(side) => :revise(read_insertion(side, typed, case, story))
    :nudge => :nudge(read_person(words[1], case.mystery.people))
    :new => :open(read_case_id(words[1..], case.id))
    :sentence => :add(read_sentence(typed, case, story))
  }
}

fn read_sentence(typed: Typed, case: Case, story: [Step]) -> List<Step> {
  if typed.words is [_, verb, ..] and sentences.is_verb(verb) {
    return sentences.read(typed, case.mystery, case.field.places(), story)
  }

  fail Mistake { message: "I didn't follow that. Type \"help\" to see what you can say." }
}

const how_to_erase_or_move = "Say \"erase 2\" or \"move 3-4 before 1\"."

fn read_erasure(words: [Text], case: Case, story: [Step]) -> Change {
  [word] = words else fail Mistake { message: how_to_erase_or_move }
  if person_named(word, case.mystery.people) is some(walker) { return :erase_walker(walker) }
  :erase(read_span(word, story))
}

fn read_move(words: [Text], story: [Step]) -> Change {
  if words is [steps, word, other] and Side.from_name(word) is some(side) {
    return :move(read_span(steps, story), side.position_by(read_span(other, story)))
  }

  fail Mistake { message: how_to_erase_or_move }
}

// Reads "SIDE STEPS SENTENCE". The sentence is read as if the story stopped where it's put in.
fn read_insertion(side: Side, typed: Typed, case: Case, story: [Step]) -> Change {
  if typed.words is [_, steps, ..] {
    at = side.position_by(read_span(steps, story))
    if form_of(typed.words[2..]) is :sentence {
      return :insert(read_sentence(typed.without_first(2), case, story[..at]), at)
    }
  }

  fail Mistake { message: "Say \"before 3 Ada walks to Oak\"." }
}

fn read_boot(word: Str, case: Case) -> Boot {
  wearer = case.mystery.people.first_where(person => "{person.boot}" == word)
  wearer?.boot else fail Mistake { message: "Nobody here wears size \"{word}\"." }
}

fn read_view(words: [Text], case: Case) -> List<Place> {
  names = words.filter(word => word is not "at" | "to")
  if names.size is not 1 | 2 {
    fail Mistake { message: "Look at one place, or name the two ends of a stretch." }
  }

  names.map(name => read_place(name, case.field.places()))
}

// Reads a step's number, or a range such as "3-5".
fn read_span(word: Str, story: [Step]) -> Span {
  (low, high) = word.cut('-')
  if low.to_int() is some(first) and (high else low).to_int() is some(last) {
    if 1 <= first <= last <= story.size { return Span { start: first - 1, end: last } }
  }

  length = story.size.with_noun("step", "steps")
  fail Mistake { message: "I can't find \"{word}\" in your story, which has {length}." }
}

// With no number, it's the next case, and after the last comes the first.
fn read_case_id(words: [Text], current: CaseId) -> CaseId {
  // No word is ignored.
  claim if succeeds {
    every word in words {
      Level.from_name(word) == result.level or word.to_int() == Int(result.number)
    }
  }

  var level: Level? = none, number: u32? = none
  for at, word in words {
    invariant every done in words[..at] {
      (level is some(named) and Level.from_name(done) == named)
        or (number is some(named) and done.to_int() == Int(named))
    }

    if level is none and Level.from_name(word) is some(named) {
      level = named
    } else if number is none and word.to_int() is some(whole) and u32.of(whole) is some(named) {
      number = named
    } else {
      fail Mistake {
        message: "A case is easy, medium or hard, with a number from 0 to {u32.max_value()}.",
      }
    }
  }

  CaseId { level: level else current.level, number: number else (current.number +% 1) }
}
