// All that the player is told about a night.
import ./snow { Snow }
import ./story { Line, Step, ends_at, whereabouts }
import ./village { Person, Place }

pub data Mystery { people: List<Person>, missing: Person, snow: Snow, evidence: List<Clue> = [] }

// No person or line of prints is listed twice, and every sighting is of someone in the case.
pub fn Mystery.is_well_formed(self) -> Bool {
  claim result
    == (@people.all_distinct(person => person)
      and @snow.stretches.all_distinct(stretch => stretch.line)
      and @sights_no_stranger())

  lines = @snow.stretches.map(stretch => stretch.line)
  Set.of(@people).size == @people.size
    and Set.of(lines).size == lines.size
    and @sights_no_stranger()
}

pub fn Mystery.sights_no_stranger(self) -> Bool {
  @evidence.all(clue => match clue {
    :seen(person, _) | :absent(person, _) => @people.has(person)
    :crisp(_) | :doubled(_) | :dropped(_, _) | :unburdened(_) => true
  })
}

// Someone else in the same size may pass through X, so a line stops there only if more go in than
// come out.
pub fn Mystery.has_prints_ending_at_x(self) -> Bool {
  in_size = @snow.stretches.filter(stretch => stretch.boot == @missing.boot)
  in_size.count(stretch => stretch.line.toe == :x)
    > in_size.count(stretch => stretch.line.heel == :x)
}

pub fn Mystery.without_crossings(self) -> Mystery {
  Mystery { ..self, snow: Snow { ..@snow, crossings: [] } }
}

pub type Clue =
  | crisp(Line)            // Nobody stepped back in these prints.
  | doubled(Line)          // Somebody did.
  | dropped(Person, Line)  // They passed along this stretch, on foot or carried.
  | unburdened(Person)     // They carried nobody.
  | seen(Person, Place)    // They ended the night here.
  | absent(Person, Place)  // They didn't.

pub spec fn agrees_with(story: [Step], clue: Clue) -> Bool {
  match clue {
    :crisp(line) => every step in story {
      if step.line() == line { step.gait == :forward }
    }
    :doubled(line) => any step in story { step.line() == line and step.gait == :backward }
    :dropped(person, line) => any step in story {
      step.line() == line and (step.walker == person or step.rider == person)
    }
    :unburdened(person) => every step in story {
      if step.walker == person { step.rider is none }
    }
    :seen(person, place) => ends_at(story, person, place)
    :absent(person, place) => not ends_at(story, person, place)
  }
}

pub fn Clue.holds(self, story: [Step]) -> Bool {
  claim result == agrees_with(story, self)

  match self {
    :crisp(line) => not retraces(story, line)
    :doubled(line) => retraces(story, line)
    :dropped(person, line) => story.any(step => step.moves(person) and step.line() == line)
    :unburdened(person) => story.all(step => step.walker != person or step.rider is none)
    :seen(person, place) => whereabouts(story, person) == place
    :absent(person, place) => whereabouts(story, person) != place
  }
}

fn retraces(story: [Step], line: Line) -> Bool {
  story.any(step => step.gait == :backward and step.line() == line)
}
