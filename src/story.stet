// A story is a list of steps, in the order that they happened.
import ./village { Person, Place }

// The ground between two places, with the way that the boots on it point.
pub data Line { heel: Place, toe: Place }

pub Line is Shown {
  fn text(self) -> Text { "{@heel.title}→{@toe.title}" }
}

pub fn Line.touches(self, place: Place) -> Bool { @heel == place or @toe == place }

pub fn Line.reversed(self) -> Line { Line { heel: @toe, toe: @heel } }

pub type Gait = forward | backward

// One person goes from a place to the next, perhaps carrying another.
pub data Step {
  walker: Person,
  from: Place,
  to: Place,
  gait: Gait = :forward,
  rider: Person? = none,
}

// Someone who steps backward has their toes toward the place that they left.
pub fn Step.line(self) -> Line {
  claim if @gait == :forward { result.heel == @from and result.toe == @to }
  claim if @gait == :backward { result.toe == @from and result.heel == @to }

  ahead = Line { heel: @from, toe: @to }
  if @gait == :forward { ahead } else { ahead.reversed() }
}

pub fn Step.moves(self, person: Person) -> Bool { @walker == person or @rider == person }

pub fn lines_walked(story: [Step]) -> List<Line> {
  claim every line: Line {
    result.has(line) == any step in story { step.gait == :forward and step.line() == line }
  }

  story.filter(step => step.gait == :forward).map(step => step.line())
}

// Whether the last step to move this person took them to the place, or they never left it.
pub spec fn ends_at(story: [Step], person: Person, place: Place) -> Bool {
  last = story.last() else return place == person.home
  if last.walker == person or last.rider == person { return place == last.to }
  ends_at(story[..story.size - 1], person, place)
}

pub proof fn ends_at_one_place(story: [Step], person: Person, place: Place) {
  claim if ends_at(story, person, place) {
    every other: Place { ends_at(story, person, other) == (other == place) }
  }
}

// Where the story leaves this person.
pub fn whereabouts(story: [Step], person: Person) -> Place {
  claim every place: Place { ends_at(story, person, place) == (place == result) }

  var here = person.home
  for step in story {
    if step.moves(person) { here = step.to }
  }

  here
}

// Why a step can't come next, whatever the snow looks like.
pub type Misstep = elsewhere(Person) | carries_self | not_own_prints | second_line

pub spec fn can_follow(earlier: [Step], step: Step) -> Bool {
  ends_at(earlier, step.walker, step.from)
    and (if step.rider is some(rider) {
      rider != step.walker and ends_at(earlier, rider, step.from)
    })
    and match step.gait {
      :forward => every other in earlier { other.line() != step.line() }
      :backward => any other in earlier {
        other.line() == step.line() and other.gait == :forward and other.walker == step.walker
      }
    }
}

pub fn misstep(earlier: [Step], step: Step) -> Misstep? {
  claim (result is none) == can_follow(earlier, step)

  if whereabouts(earlier, step.walker) != step.from { return :elsewhere(step.walker) }
  if step.rider is some(rider) {
    if rider == step.walker { return :carries_self }
    if whereabouts(earlier, rider) != step.from { return :elsewhere(rider) }
  }

  match step.gait {
    :forward => if earlier.any(other => other.line() == step.line()) { return :second_line }
    :backward => if not has_walked(earlier, step.walker, step.line()) { return :not_own_prints }
  }

  none
}

fn has_walked(story: [Step], person: Person, line: Line) -> Bool {
  story.any(step => step.walker == person and step.gait == :forward and step.line() == line)
}
