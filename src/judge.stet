// Decides whether a story is accepted, by comparing the snow it would leave with the real snow.
import ./mystery { Clue, Mystery, agrees_with }
import ./snow { Crossing, Snow, Stretch, is_trodden_later, leaves_crossing, stretches_left }
import ./story { Step, can_follow, ends_at, misstep, whereabouts }
import ./village { Person, Place }

// Everything that's wrong with a story.
pub data Verdict {
  strangers: List<Step>,       // steps that involve someone who isn't in the case
  impossible: List<Int>,       // the positions of steps that can't follow those before them
  invented: List<Stretch>,     // left by the story, but not in the snow
  unexplained: List<Stretch>,  // in the snow, but not left by the story
  out_of_order: List<Crossing>,
  outdoors: List<Person>,
  contradicted: List<Clue>,
}

pub fn Verdict.is_clean(self) -> Bool {
  @strangers.is_empty()
    and @impossible.is_empty()
    and @invented.is_empty()
    and @unexplained.is_empty()
    and @out_of_order.is_empty()
    and @outdoors.is_empty()
    and @contradicted.is_empty()
}

pub fn verdict(mystery: Mystery, story: [Step]) -> Verdict {
  claim result.strangers.is_empty() == keeps_to_the_cast(mystery.people, story)
  claim result.impossible.is_empty() == is_possible(story)
  claim result.invented.is_empty() == invents_no_print(mystery.snow, story)
  claim result.unexplained.is_empty() == accounts_for_every_print(mystery.snow, story)
  claim result.out_of_order.is_empty() == has_later_steps_on_top(mystery.snow, story)
  claim result.is_clean() == fits(mystery, story)

  real = mystery.snow
  left = stretches_left(story)
  Verdict {
    strangers: story.filter(step => has_stranger(step, mystery.people)),
    impossible: impossible_steps(story),
    invented: left.filter(stretch => not real.stretches.has(stretch)),
    unexplained: real.stretches.filter(stretch => not left.has(stretch)),
    out_of_order: real.crossings.filter(crossing => not leaves_crossing(story, crossing)),
    outdoors: mystery.people.filter(person => not whereabouts(story, person).has_roof),
    contradicted: mystery.evidence.filter(clue => not clue.holds(story)),
  }
}

pub fn accepts(mystery: Mystery, story: [Step]) -> Bool {
  claim result == fits(mystery, story)

  verdict(mystery, story).is_clean()
}

fn has_stranger(step: Step, people: [Person]) -> Bool {
  not people.has(step.walker) or (step.rider is some(rider) and not people.has(rider))
}

fn impossible_steps(story: [Step]) -> List<Int> {
  claim result.is_empty() == is_possible(story)

  var positions = List<Int>()
  for at, step in story {
    if misstep(story[..at], step) is not none { positions.push(at) }
  }

  positions
}

// The rules of the game, as the claims above state them.
pub spec fn fits(mystery: Mystery, story: [Step]) -> Bool {
  keeps_to_the_cast(mystery.people, story)
    and is_possible(story)
    and accounts_for_every_print(mystery.snow, story)
    and invents_no_print(mystery.snow, story)
    and has_later_steps_on_top(mystery.snow, story)
    and every person in mystery.people { whereabouts(story, person).has_roof }
    and every clue in mystery.evidence { agrees_with(story, clue) }
}

spec fn keeps_to_the_cast(people: [Person], story: [Step]) -> Bool {
  every step in story {
    people.has(step.walker) and (if step.rider is some(rider) { people.has(rider) })
  }
}

pub spec fn is_possible(story: [Step]) -> Bool {
  every at in 0..story.size { can_follow(story[..at], story[at]) }
}

pub spec fn makes(story: [Step], step: Step, stretch: Stretch) -> Bool {
  step.gait == :forward
    and step.line() == stretch.line
    and step.walker.boot == stretch.boot
    and (stretch.depth == :deep)
      == any other in story { other.line() == stretch.line and other.rider is not none }
}

spec fn accounts_for_every_print(snow: Snow, story: [Step]) -> Bool {
  every stretch in snow.stretches {
    any step in story { makes(story, step, stretch) }
  }
}

spec fn invents_no_print(snow: Snow, story: [Step]) -> Bool {
  every step in story {
    if step.gait == :forward {
      any stretch in snow.stretches { makes(story, step, stretch) }
    }
  }
}

spec fn has_later_steps_on_top(snow: Snow, story: [Step]) -> Bool {
  every crossing in snow.crossings { is_trodden_later(story, crossing.top, crossing.under) }
}

// What would spoil the game: getting someone across clean snow, along another size of boot, or
// carried over shallow prints. Not even a backward step can.
pub proof fn nobody_slips_away(mystery: Mystery, story: [Step], at: Size) {
  require at < story.size, accepts(mystery, story)
  claim any stretch in mystery.snow.stretches {
    stretch.line.touches(story[at].from)
      and stretch.line.touches(story[at].to)
      and stretch.boot == story[at].walker.boot
      and (story[at].rider is none or stretch.depth == :deep)
  }
}
