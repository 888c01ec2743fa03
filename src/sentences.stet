// Steps as sentences, such as "Bram carries Ada back from the Oak to the Well".
import ./prose { series }
import ./story { Gait, Step, whereabouts }
import ./village { Person, Place }
import ./words { Mistake, Typed, is_short_for, read_place }

// This can be typed in again just as it is.
pub fn tell(step: Step) -> Text {
  action = match (step.rider, step.gait) {
    (none, :forward) => "walks"
    (none, :backward) => "steps back"
    (some(rider), :forward) => "carries {rider}"
    (some(rider), :backward) => "carries {rider} back"
  }

  "{step.walker} {action} from {step.from} to {step.to}."
}

// Numbers the steps, leaving out those before position `start`.
pub fn tell_from(story: [Step], start: Size) -> Text {
  var lines = List<Text>()
  for at in start..story.size { lines.push("{at + 1}. ".pad_start(5) + tell(story[at])) }
  lines.join("\n")
}

// The order of events, and then each person's route.
pub fn tell_all(story: [Step], people: [Person]) -> Text {
  routes = people.map(person => "  {person}:".pad_end(9) + route(story, person)).join("\n")
  "{tell_from(story, 0)}\n\nRoutes (> walking, < stepping back, = carried):\n{routes}"
}

// A gap, where a step starts somewhere that the person isn't, is shown by question marks.
fn route(story: [Step], person: Person) -> Text {
  var text: Text = person.home.title, here = person.home
  for step in story.filter(step => step.moves(person)) {
    if step.from != here { text.add(" ?? {step.from.title}") }
    here = step.to
    sign = if step.walker != person { "=" } else if step.gait == :forward { ">" } else { "<" }
    text.add(" {sign} {step.to.title}")
  }

  text
}

type Verb = walks | backs | carries

table verb_named(word: Str) -> Verb? {
  "walks" or "walk" or "walked" or "steps" or "stepped" or "w" => :walks
  "backs" or "back" or "backed" or "b"     => :backs
  "carries" or "carry" or "carried" or "c" => :carries
  else                                     => none
}

pub fn is_verb(word: Str) -> Bool { verb_named(word) is not none }

// Reads "WALKER VERB [RIDER] [back] [from PLACE] [to] PLACE…", as the steps that follow `story`.
pub fn read(typed: Typed, people: [Person], places: [Place], story: [Step]) -> List<Step> {
  require typed.words.size >= 2

  words = typed.words
  steps = read_one_way(words, people, places, story)
  turn = 2 + (words[2..].find_where(means_backward) else return steps)

  // As in "Ada walks to the Oak backward", but not "to X and back to the Oak backward".
  ends_in_adverb = words.last() == "backward" or words.last() == "backwards"
  opens_a_part = typed.pauses_before(turn) and not typed.pauses_before(turn + 1)
  if ends_in_adverb and words.count(means_backward) == steps.size and not opens_a_part {
    return steps
  }

  // In "Ada walks to X and back", the words before "back" already tell a forward step.
  outward = read_one_way(words[..turn], people, places, story) catch Mistake(_) { List<Step>() }
  if outward.any(step => step.gait == :forward) or words.last() == "back" {
    fail Mistake {
      message: "A sentence goes all forward or all backward. Tell the way back on a line of its "
        + "own, as in \"Ada backs to Oak\".",
    }
  }

  steps
}

// A "back" anywhere in the sentence applies to every step.
fn read_one_way(typed: [Text], people: [Person], places: [Place], story: [Step]) -> List<Step> {
  require typed.size >= 2

  walker = read_person(typed[0], people)
  verb = verb_named(typed[1])
  gait: Gait = if verb == :backs or typed.any(means_backward) { :backward } else { :forward }
  var rest =
    typed[2..].filter(word => not means_backward(word) and word is not "to" | "then" | "and")
  rider: Person? = if verb == :carries { read_person(next_word(edit rest), people) } else { none }

  var here = whereabouts(story, walker)
  if rest is ["from", ..] {
    _ = rest.remove(0)
    here = read_place(next_word(edit rest), places)
  }

  // A route may name the place that it starts from.
  var steps = List<Step>()
  for word in rest {
    to = read_place(word, places)
    if to != here { steps.push(Step { walker, from: here, to, gait, rider }) }
    here = to
  }

  if steps.is_empty() {
    fail Mistake { message: "Where does {walker} go from {here}?" }
  }

  steps
}

fn means_backward(word: Str) -> Bool { word is "back" | "backward" | "backwards" }

fn next_word(edit rest: List<Text>) -> Text {
  if rest.is_empty() {
    fail Mistake { message: "That sentence stops short. \"help\" has examples." }
  }

  rest.remove(0)
}

fn read_person(word: Str, people: [Person]) -> Person {
  person = people.first_where(person => is_short_for(word, person.villager.title))
  names = series(people.map(each => "{each}"))
  person else fail Mistake { message: "There's no \"{word}\" in this case, only {names}." }
}
