// Why the search finds every place where its moves can finish the night, and no other, and why
// the first story that it finds is a shortest one.
part of solver

// The state that a story leads to, unless one of its steps isn't a move that's allowed there.
spec fn Rules.reached(self, story: [Step]) -> State? {
  last = story.last() else return @start
  state = try @reached(story[..story.size - 1])
  move = try @moves.first_where(move => move.step == last)
  if state.allows(move) { state.after(move) } else { none }
}

spec fn Rules.finishes_at(self, story: [Step], place: Place) -> Bool {
  @reached(story) is some(state) and @is_goal(state) and state.places[@missing] == place
}

spec fn Rules.are_reached(self, found: [Ending], opening: [Step]) -> Bool {
  every ending in found {
    opening.is_prefix_of(ending.story) and @finishes_at(ending.story, ending.place)
  }
}

spec fn Rules.misses_none(self, found: [Ending], opening: [Step]) -> Bool {
  every story: List<Step> {
    if opening.is_prefix_of(story) and @reached(story) is some(state) {
      @is_recorded(state, story.size, found)
    }
  }
}

spec fn Rules.is_orderly(self) -> Bool {
  @keeps_prints() and every move in @moves {
    every other in @moves {
      if move.step == other.step { move == other }
    }
  }
}

spec fn are_linked(visits: [Visit], opening: [Step]) -> Bool {
  every at, visit in visits {
    if visit.arrival is some((earlier, step)) {
      0 <= earlier < at and visit.story == visits[earlier].story + [step]
    } else {
      visit.story == opening
    }
  }
}

spec fn Rules.are_true(self, visits: [Visit]) -> Bool {
  every visit in visits { @reached(visit.story) == visit.state }
}

// Shorter stories come first, and none is more than a step longer than the one at this position.
spec fn are_breadth_first(visits: [Visit], at: Int) -> Bool {
  every i, visit in visits {
    every j in i..visits.size {
      visit.story.size <= visits[j].story.size
        and if at <= i { visits[j].story.size <= visit.story.size + 1 }
    }
  }
}

// Unless the state has no hope, a story of at most this size has led to it.
spec fn Rules.is_met_within(self, state: State, size: Int, visits: [Visit]) -> Bool {
  @is_hopeless(state) or any visit in visits { visit.state == state and visit.story.size <= size }
}

spec fn Rules.are_met_within(self, states: Set<State>, size: Int, visits: [Visit]) -> Bool {
  every state: State {
    if states.has(state) { @is_met_within(state, size, visits) }
  }
}

spec fn Rules.is_branched(self, visit: Visit, visits: [Visit]) -> Bool {
  every move in @moves {
    if visit.state.allows(move) {
      @is_met_within(visit.state.after(move), visit.story.size + 1, visits)
    }
  }
}

// If a story of this size finishes here, its ending has been found, and the first is no longer.
spec fn Rules.is_recorded(self, state: State, size: Int, found: [Ending]) -> Bool {
  if @is_goal(state) {
    (any ending in found { ending.place == state.places[@missing] })
      and found.size > 0
      and found[0].story.size <= size
  }
}

proof fn reaches_each_start(rules: Rules, story: [Step], size: Int) {
  require 0 <= size <= story.size
  claim if rules.reached(story) is not none { rules.reached(story[..size]) is not none }

  if size < story.size { reaches_each_start(rules, story[..story.size - 1], size) }
}

// Once every visit has been branched, no story gets to a hopeful state sooner than the search did.
proof fn meets_what_is_reached(rules: Rules, opening: [Step], story: [Step], visits: [Visit]) {
  require rules.is_orderly(), opening.is_prefix_of(story)
  require visits.size > 0, rules.reached(opening) == visits[0].state, visits[0].story == opening
  require every visit in visits { rules.is_branched(visit, visits) }
  claim if rules.reached(story) is some(state) { rules.is_met_within(state, story.size, visits) }

  if story.size > opening.size {
    earlier = story[..story.size - 1]
    meets_what_is_reached(rules, opening, earlier, visits)
    if rules.reached(earlier) is some(state)
        and rules.moves.first_where(move => move.step == story[story.size - 1]) is some(move)
        and state.allows(move)
        and rules.is_hopeless(state) {
      stays_hopeless(rules, state, move)
    }
  }
}

proof fn nothing_is_missed(rules: Rules, opening: [Step], visits: [Visit], found: [Ending]) {
  require rules.is_orderly()
  require visits.size > 0, rules.reached(opening) == visits[0].state, visits[0].story == opening
  require every visit in visits { rules.is_branched(visit, visits) }
  require every visit in visits { rules.is_recorded(visit.state, visit.story.size, found) }
  claim rules.misses_none(found, opening)

  prove every story: List<Step> {
    if opening.is_prefix_of(story) and rules.reached(story) is some(state) {
      rules.is_recorded(state, story.size, found)
    }
  } by {
    meets_what_is_reached(rules, opening, story, visits)
  }
}
