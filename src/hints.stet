// Help for a player who is stuck. It's deduced from what they've been told, and not from the truth.
import ./judge { fits }
import ./mystery { Clue, Mystery }
import ./sentences { tell }
import ./solver { endings }
import ./story { Line, Step, ends_at, whereabouts }
import ./village { Person, Place }

type Fact = stepped_back(Line) | carried(Person) | ended(Person, Place)

spec fn Fact.is_true_of(self, story: [Step]) -> Bool {
  match self {
    :stepped_back(line) => any step in story { step.line() == line and step.gait == :backward }
    :carried(person) => any step in story { step.walker == person and step.rider is not none }
    :ended(person, house) => ends_at(story, person, house)
  }
}

spec fn Fact.is_certain(self, mystery: Mystery) -> Bool {
  every story: List<Step> {
    if fits(mystery, story) { @is_true_of(story) }
  }
}

fn Fact.opposite(self) -> Clue {
  match self {
    :stepped_back(line) => :crisp(line)
    :carried(person) => :unburdened(person)
    :ended(person, house) => :absent(person, house)
  }
}

fn Fact.sentence(self) -> Text {
  match self {
    :stepped_back(line) => "Somebody must have stepped backward in the prints on {line}."
    :carried(person) => "{person} must have carried someone."
    :ended(person, house) => "{person} must have ended the night in {house}."
  }
}

pub fn deductions(mystery: Mystery) -> List<Text> {
  certainties(mystery).map(fact => fact.sentence())
}

// Facts that hold in every accepted story, with those that give away least first.
fn certainties(mystery: Mystery) -> List<Fact> {
  claim every fact in result { fact.is_certain(mystery) }

  conjectures(mystery).filter(fact => must_hold(fact, mystery))
}

// Leaves out what the evidence already says, and where the missing walker is.
fn conjectures(mystery: Mystery) -> List<Fact> {
  story = completion(mystery, []) else panic("every case has a solution")
  var facts = List<Fact>()
  for line in mystery.snow.stretches.map(stretch => stretch.line) {
    if not mystery.evidence.has(:doubled(line)) { facts.push(:stepped_back(line)) }
  }

  for person in mystery.people { facts.push(:carried(person)) }
  for person in mystery.people.filter(person => person != mystery.missing) {
    house = whereabouts(story, person)
    if not mystery.evidence.has(:seen(person, house)) { facts.push(:ended(person, house)) }
  }

  facts
}

// Supposes the opposite, and sees whether any story is left.
fn must_hold(fact: Fact, mystery: Mystery) -> Bool {
  claim result == fact.is_certain(mystery)

  supposed = Mystery { ..mystery, evidence: mystery.evidence + [fact.opposite()] }
  prove every story: List<Step> {
    fits(supposed, story) == (fits(mystery, story) and not fact.is_true_of(story))
  }

  endings(supposed).is_empty()
}

fn completion(mystery: Mystery, opening: [Step]) -> List<Step>? {
  endings(mystery, opening).first()?.story
}

// A step that could come next, or else the first one from which the story can't be saved.
pub fn nudge(mystery: Mystery, story: [Step]) -> Text {
  if completion(mystery, story) is some(whole) {
    next = whole.get(story.size) else return "Your story is complete. Type \"submit\"."
    return "Nothing is wrong so far. This could come next: {tell(next)}"
  }

  lengths = List.filled_by(story.size, at => at + 1)
  sound = lengths.partition_point(length => completion(mystery, story[..length]) is not none)
  "Your story goes astray at step {sound + 1}. This can't come there: {tell(story[sound])}"
}
