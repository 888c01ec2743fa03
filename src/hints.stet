// Help for a player who is stuck. It's deduced from what they've been told, and not from the truth.
import ./mystery { Clue, Mystery }
import ./sentences { tell }
import ./solver { endings }
import ./story { Step, whereabouts }

// Facts that hold in every accepted story, with those that give away least first. Each is found by
// supposing the opposite, and seeing that no story is left.
pub fn deductions(mystery: Mystery) -> List<Text> {
  story = completion(mystery, []) else panic("every case has a solution")
  var facts = List<Text>()
  for line in mystery.snow.stretches.map(stretch => stretch.line) {
    if not mystery.evidence.has(:doubled(line)) and is_refuted(mystery, :crisp(line)) {
      facts.push("Somebody must have stepped backward in the prints on {line}.")
    }
  }

  for person in mystery.people {
    if is_refuted(mystery, :unburdened(person)) {
      facts.push("{person} must have carried someone.")
    }
  }

  for person in mystery.people.filter(person => person != mystery.missing) {
    house = whereabouts(story, person)
    if not mystery.evidence.has(:seen(person, house))
        and is_refuted(mystery, :absent(person, house)) {
      facts.push("{person} must have ended the night in {house}.")
    }
  }

  facts
}

fn is_refuted(mystery: Mystery, supposition: Clue) -> Bool {
  endings(Mystery { ..mystery, evidence: mystery.evidence + [supposition] }).is_empty()
}

fn completion(mystery: Mystery, opening: [Step]) -> List<Step>? {
  endings(mystery, opening).first()?.story
}

// A step that could come next, or else the first one from which the story can't be saved.
pub fn nudge(mystery: Mystery, story: [Step]) -> Text {
  if completion(mystery, story) is some(whole) {
    next = whole.get(story.size) else return "Your story is complete. Type \"submit\"."
    return "Nothing is wrong so far. This could come next: {tell(next)}"
  }

  lengths = List.filled_by(story.size, at => at + 1)
  sound = lengths.partition_point(length => completion(mystery, story[..length]) is not none)
  "Your story goes astray at step {sound + 1}. This can't come there: {tell(story[sound])}"
}
