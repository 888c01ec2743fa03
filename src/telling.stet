// Prints steps as sentences, and a story as its steps and each person's route.
import ./prose { broken_row }
import ./story { Step }
import ./village { Person }

// This can be typed in again just as it is.
pub fn tell(step: Step) -> Text {
  action = match (step.rider, step.gait) {
    (none, :forward) => "walks"
    (none, :backward) => "steps back"
    (some(rider), :forward) => "carries {rider}"
    (some(rider), :backward) => "carries {rider} back"
  }

  "{step.walker} {action} from {step.from} to {step.to}."
}

pub fn tell_numbered(story: [Step], at: Int) -> Text { "{at + 1}. ".pad_start(5) + tell(story[at]) }

// Numbers the steps, leaving out those before position `start`.
pub fn tell_from(story: [Step], start: Size) -> Text {
  var lines = List<Text>()
  for at in start..story.size { lines.push(tell_numbered(story, at)) }
  lines.join("\n")
}

// The order of events, and then each person's route.
pub fn tell_all(story: [Step], people: [Person]) -> Text {
  routes = people.map(person => route(story, person)).join("\n")
  "{tell_from(story, 0)}\n\nRoutes (> walking, < stepping back, = carried):\n{routes}"
}

const route_margin = 9

// A gap, where a step starts somewhere that the person isn't, is shown by question marks.
fn route(story: [Step], person: Person) -> Text {
  var parts: List<Text> = ["  {person}:".pad_end(route_margin) + person.home.title]
  var here = person.home
  for step in story.filter(step => step.moves(person)) {
    if step.from != here { parts.push("?? {step.from.title}") }
    here = step.to
    sign = if step.walker != person { "=" } else if step.gait == :forward { ">" } else { "<" }
    parts.push("{sign} {step.to.title}")
  }

  broken_row(parts, route_margin)
}
