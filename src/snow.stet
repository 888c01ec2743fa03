// What the snow shows at dawn, and what a story would leave in it.
import ./story { Line, Step }
import ./village { Boot }

pub type Depth = shallow | deep

// One line of prints, from a place to the next.
pub data Stretch { line: Line, boot: Boot, depth: Depth }

pub data Crossing { top: Line, under: Line }

pub data Snow { stretches: List<Stretch>, crossings: List<Crossing> }

pub fn Snow.stretch_on(self, line: Line) -> Stretch? {
  @stretches.first_where(stretch => stretch.line == line)
}

// Prints are deep if anyone was carried along them, forward or backward.
pub fn depth_left(story: [Step], line: Line) -> Depth {
  claim (result == :deep) == any step in story { step.line() == line and step.rider is not none }

  if story.any(step => step.line() == line and step.rider is not none) { :deep } else { :shallow }
}

// Only walking forward makes new prints.
pub fn stretches_left(story: [Step]) -> List<Stretch> {
  story.filter(step => step.gait == :forward).map(step => Stretch {
    line: step.line(),
    boot: step.walker.boot,
    depth: depth_left(story, step.line()),
  })
}

// Whether `top` was trodden, and nobody trod `under` from then on.
pub spec fn is_trodden_later(story: [Step], top: Line, under: Line) -> Bool {
  any i in 0..story.size {
    story[i].line() == top and every j in i..story.size { story[j].line() != under }
  }
}

// Two lines never tie, unless neither was trodden.
pub proof fn one_is_trodden_later(story: [Step], one: Line, other: Line) {
  require one != other
  claim not (is_trodden_later(story, one, other) and is_trodden_later(story, other, one))
  claim if any step in story { step.line() == one } {
    is_trodden_later(story, one, other) or is_trodden_later(story, other, one)
  }
}

// Stepping back in prints presses them in again, so it brings them to the top.
pub fn leaves_crossing(story: [Step], crossing: Crossing) -> Bool {
  claim result == is_trodden_later(story, crossing.top, crossing.under)

  latest = story.last_where(step => step.line() == crossing.top or step.line() == crossing.under)
  latest is some(step) and step.line() != crossing.under
}

// The snow that a story leaves on a field where these pairs of lines cross.
pub fn snow_left(story: [Step], crossed: [(Line, Line)]) -> Snow {
  claim every crossing: Crossing {
    result.crossings.has(crossing)
      == (is_among(crossed, crossing) and is_trodden_later(story, crossing.top, crossing.under))
  }

  claim if has_no_repeat(crossed) { result.crossings.all_distinct(crossing => crossing) }

  var crossings = List<Crossing>()
  for at, (a, b) in crossed {
    invariant every crossing: Crossing {
      crossings.has(crossing)
        == (is_among(crossed[..at], crossing)
          and is_trodden_later(story, crossing.top, crossing.under))
    }

    either_way = [Crossing { top: a, under: b }, Crossing { top: b, under: a }]
    crossings.extend(either_way.filter(crossing => leaves_crossing(story, crossing)))
  }

  Snow { stretches: stretches_left(story), crossings }
}

pub spec fn is_among(crossed: [(Line, Line)], crossing: Crossing) -> Bool {
  crossed.has((crossing.top, crossing.under)) or crossed.has((crossing.under, crossing.top))
}

pub spec fn has_no_repeat(crossed: [(Line, Line)]) -> Bool {
  every at, (a, b) in crossed { not is_among(crossed[..at], Crossing { top: a, under: b }) }
}
