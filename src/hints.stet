// Help for a player who is stuck. It's deduced from what they've been told, and not from the truth.
import ./judge { accepts, fits }
import ./mystery { Clue, Mystery }
import ./solver { endings, steps_to_try, takes_at_least }
import ./story { Line, Step, ends_at, whereabouts }
import ./telling { tell }
import ./village { Person, Place }

type Fact = stepped_back(Line) | carried(Person) | ended(Person, Place)

spec fn Fact.is_true_of(self, story: [Step]) -> Bool {
  match self {
    :stepped_back(line) => any step in story { step.line() == line and step.gait == :backward }
    :carried(person) => any step in story { step.walker == person and step.rider is not none }
    :ended(person, house) => ends_at(story, person, house)
  }
}

spec fn Fact.is_certain(self, mystery: Mystery) -> Bool {
  every story: List<Step> {
    if fits(mystery, story) { @is_true_of(story) }
  }
}

fn Fact.opposite(self) -> Clue {
  match self {
    :stepped_back(line) => :crisp(line)
    :carried(person) => :unburdened(person)
    :ended(person, house) => :absent(person, house)
  }
}

fn Fact.sentence(self) -> Text {
  match self {
    :stepped_back(line) => "Somebody must have stepped backward in the prints on {line}."
    :carried(person) => "{person} must have carried someone."
    :ended(person, house) => "{person} must have ended the night in {house}."
  }
}

pub fn deductions(mystery: Mystery) -> List<Text> {
  certainties(mystery).map(fact => fact.sentence())
}

// Facts that hold in every accepted story, with those that give away least first.
fn certainties(mystery: Mystery) -> List<Fact> {
  claim every fact in result { fact.is_certain(mystery) }

  conjectures(mystery).filter(fact => must_hold(fact, mystery))
}

// Leaves out what the evidence already says, and where the missing walker is.
fn conjectures(mystery: Mystery) -> List<Fact> {
  story = shortest_completion(mystery, []) else panic("every case has a solution")
  var facts = List<Fact>()
  for line in mystery.snow.stretches.map(stretch => stretch.line) {
    if not mystery.evidence.has(:doubled(line)) { facts.push(:stepped_back(line)) }
  }

  for person in mystery.people { facts.push(:carried(person)) }
  for person in mystery.people.filter(person => person != mystery.missing) {
    house = whereabouts(story, person)
    if not mystery.evidence.has(:seen(person, house)) { facts.push(:ended(person, house)) }
  }

  facts
}

// Supposes the opposite, and sees whether any story is left.
fn must_hold(fact: Fact, mystery: Mystery) -> Bool {
  claim result == fact.is_certain(mystery)

  supposed = Mystery { ..mystery, evidence: mystery.evidence + [fact.opposite()] }
  prove every story: List<Step> {
    fits(supposed, story) == (fits(mystery, story) and not fact.is_true_of(story))
  }

  endings(supposed).is_empty()
}

// Whether some accepted story starts with these steps.
spec fn can_be_finished(mystery: Mystery, opening: [Step]) -> Bool {
  any story: List<Step> { opening.is_prefix_of(story) and fits(mystery, story) }
}

// Whether it takes exactly this many more steps, counting everyone's, to reach an accepted story.
spec fn has_steps_left(mystery: Mystery, opening: [Step], left: Int) -> Bool {
  takes_at_least(mystery, opening, opening.size + left) and any story: List<Step> {
    opening.is_prefix_of(story) and fits(mystery, story) and story.size == opening.size + left
  }
}

spec fn brings_nearer(mystery: Mystery, story: [Step], step: Step) -> Bool {
  any left: Int {
    has_steps_left(mystery, story, left) and has_steps_left(mystery, story + [step], left - 1)
  }
}

// An accepted story that starts with `opening`, and has as few steps as any does. Nudges rely on
// that, since steps that were taken from longer ones could lead a player round forever.
fn shortest_completion(mystery: Mystery, opening: [Step]) -> List<Step>? {
  claim (result is not none) == can_be_finished(mystery, opening)
  claim if result is some(story) { opening.is_prefix_of(story) and fits(mystery, story) }
  claim if result is some(story) { has_steps_left(mystery, opening, story.size - opening.size) }

  endings(mystery, opening).first()?.story
}

type Advice = submit | go_on(Step) | astray(at: Int) | no_step_for(Person)

// The next step of a shortest way to finish the story, or else the first step from which it can't
// be saved.
fn advice(mystery: Mystery, story: [Step]) -> Advice {
  claim (result == :submit) == fits(mystery, story)
  claim if result is :go_on(step) { brings_nearer(mystery, story, step) }
  claim if result is :astray(at) and can_be_finished(mystery, []) {
    0 <= at < story.size
      and can_be_finished(mystery, story[..at])
      and not can_be_finished(mystery, story[..=at])
      and not can_be_finished(mystery, story)
  }

  if shortest_completion(mystery, story) is some(whole) {
    return if accepts(mystery, story) { :submit } else { :go_on(whole[story.size]) }
  }

  :astray(story.size.partition_point(at => shortest_completion(mystery, story[..=at]) is not none))
}

// The same, except that only this walker's steps are offered.
fn advice_about(mystery: Mystery, story: [Step], walker: Person) -> Advice {
  claim if result is :go_on(step) {
    step.walker == walker and brings_nearer(mystery, story, step)
  }

  claim if result is :no_step_for(person) {
    person == walker
      and can_be_finished(mystery, story)
      and not fits(mystery, story)
      and has_no_useful_step(mystery, story, walker)
  }

  claim if advice(mystery, story) is :go_on(step) and step.walker != walker {
    result is :go_on(_) | :no_step_for(_)
  } else {
    result == advice(mystery, story)
  }

  plain = advice(mystery, story)
  if plain is :go_on(step) and step.walker != walker {
    return :go_on(next_step_of(mystery, story, walker) else return :no_step_for(walker))
  }

  plain
}

spec fn has_no_useful_step(mystery: Mystery, story: [Step], walker: Person) -> Bool {
  every step: Step {
    if step.walker == walker { not brings_nearer(mystery, story, step) }
  }
}

// A step of this walker's that starts a shortest way to finish. Their first step in a completion
// may have to wait for someone else's, so each step is tried as the very next.
fn next_step_of(mystery: Mystery, story: [Step], walker: Person) -> Step? {
  claim if result is some(step) {
    step.walker == walker and brings_nearer(mystery, story, step)
  }

  claim if result is none { has_no_useful_step(mystery, story, walker) }

  shortest = try shortest_completion(mystery, story)
  steps_to_try(mystery, walker)
    .first_where(step => shortest_completion(mystery, story + [step])?.size == shortest.size)
}

pub fn nudge(mystery: Mystery, story: [Step], about: Person? = none) -> Text {
  given = about.map(walker => advice_about(mystery, story, walker)) else advice(mystery, story)
  match given {
    :submit => "Your story is complete. Type \"submit\"."
    :go_on(step) => "Nothing is wrong so far. This could come next: {tell(step)}"
    :no_step_for(walker) => "Nothing is wrong so far, but I have no step to offer for {walker}."
    :astray(at) =>
      "Your story goes astray at step {at + 1}. This can't come there: {tell(story[at])}"
  }
}
