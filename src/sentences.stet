// Reads a sentence, such as "Bram carries Ada back from the Oak to the Well", as steps.
import ./mystery { Mystery }
import ./snow { Snow }
import ./story { Gait, Line, Step, whereabouts }
import ./turns { turns_around }
import ./village { Person, Place }
import ./words { Mistake, Typed, joins_parts, means_backward, read_person, read_place }

type Verb = walks | backs | carries

table verb_named(word: Str) -> Verb? {
  "walks" or "walk" or "walked" or "steps" or "stepped" or "w" => :walks
  "backs" or "back" or "backed" or "b"     => :backs
  "carries" or "carry" or "carried" or "c" => :carries
  else                                     => none
}

pub fn is_verb(word: Str) -> Bool { verb_named(word) is not none }

// Reads "WALKER VERB [RIDER] [back] [from PLACE] [to] PLACE…", as the steps that follow `story`.
// In place of that route, a sentence may name stretches, as "PLACE→PLACE…".
pub fn read(typed: Typed, mystery: Mystery, places: [Place], story: [Step]) -> List<Step> {
  require typed.words.size >= 2

  sentence = Sentence.new(typed, mystery.people)
  steps = sentence.steps(places, mystery.snow, story)
  if turns_around(typed, steps.size, opening => walks_forward(opening, mystery, places, story)) {
    fail Mistake {
      message: "A sentence goes all forward or all backward. Tell the way back on a line of its "
        + "own, as in \"Ada backs to Oak\".",
    }
  }

  // Going backward, an arrow could show the way that the toes point or the way that the walker
  // goes.
  if sentence.gait == :backward and sentence.way is :route(_) and not typed.arrows.is_empty() {
    fail Mistake {
      message: "To step backward, name each stretch by itself, as in \"Ada backs Oak→X, Inn→Oak\", "
        + "or use no arrows, as in \"Ada backs to Oak, Inn\".",
    }
  }

  steps
}

// Whether the opening of a sentence would tell a forward step, if it stood alone.
fn walks_forward(opening: Typed, mystery: Mystery, places: [Place], story: [Step]) -> Bool {
  require opening.words.size >= 2

  sentence = Sentence.new(opening, mystery.people) catch Mistake(_) { return false }
  steps = sentence.steps(places, mystery.snow, story) catch Mistake(_) { return false }
  steps.any(step => step.gait == :forward)
}

type Sentence { walker: Person, gait: Gait, rider: Person?, way: Way }

// The words that say where the walker goes. They haven't been looked up on the map yet.
type Way =
  | route(List<Text>)      // each place in turn, perhaps after "from" and the place to start at
  | stretches(List<Text>)  // the two ends of the first stretch, then of the second, and so on

// A "back" anywhere in the sentence applies to every step.
fn Sentence.new(typed: Typed, people: [Person]) -> Sentence {
  require typed.words.size >= 2

  words = typed.words
  walker = read_person(words[0], people)
  verb = verb_named(words[1])
  gait: Gait = if verb == :backs or words.any(means_backward) { :backward } else { :forward }
  var unread = List<Int>()
  for at in 2..words.size {
    if not means_backward(words[at]) and not joins_parts(words[at]) and words[at] != "to" {
      unread.push(at)
    }
  }

  rider: Person? = if verb == :carries {
    read_person(words[next(edit unread)], people)
  } else {
    none
  }

  Sentence { walker, gait, rider, way: way_at(unread, typed) }
}

// The words at these positions are stretches if the places all come in pairs joined by an arrow.
fn way_at(positions: [Int], typed: Typed) -> Way {
  named = positions.filter(at => typed.words[at] != "from")
  paired = typed.arrows.flat_map(at => [at - 1, at])
  if not paired.is_empty() and named == paired {
    :stretches(named.map(at => typed.words[at]))
  } else {
    :route(positions.map(at => typed.words[at]))
  }
}

fn Sentence.steps(self, places: [Place], snow: Snow, story: [Step]) -> List<Step> {
  match @way {
    :route(stops) => @along_route(stops, places, story)
    :stretches(ends) => @along_stretches(ends, places, snow)
  }
}

fn Sentence.along_stretches(self, ends: [Text], places: [Place], snow: Snow) -> List<Step> {
  named = ends.map(word => read_place(word, places))
  named.chunks(2).map(pair => @step_between(pair[0], pair[1], snow))
}

fn Sentence.step_between(self, first: Place, second: Place, snow: Snow) -> Step {
  if first == second {
    fail Mistake { message: "A stretch joins two different places, as in \"Oak→X\"." }
  }

  is_reversed =
    @gait == :backward and snow.stretch_on(Line { heel: first, toe: second }) is not none
  if is_reversed { @step(second, first) } else { @step(first, second) }
}

fn Sentence.along_route(self, stops: [Text], places: [Place], story: [Step]) -> List<Step> {
  var rest = copy stops, here = whereabouts(story, @walker)
  if rest is ["from", ..] {
    _ = rest.remove(0)
    here = read_place(next(edit rest), places)
  }

  // A route may name the place that it starts from.
  var steps = List<Step>()
  for word in rest {
    to = read_place(word, places)
    if to != here { steps.push(@step(here, to)) }
    here = to
  }

  if steps.is_empty() {
    fail Mistake { message: "Where does {@walker} go from {here}?" }
  }

  steps
}

fn Sentence.step(self, from: Place, to: Place) -> Step {
  Step { walker: @walker, from, to, gait: @gait, rider: @rider }
}

fn next<T>(edit rest: List<T>) -> T {
  if rest.is_empty() {
    fail Mistake { message: "That sentence stops short. \"help\" has examples." }
  }

  rest.remove(0)
}
