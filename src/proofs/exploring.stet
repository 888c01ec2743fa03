// Why the search finds every place where its moves can finish the night, and no other.
part of solver

// The state that a story leads to, unless one of its steps isn't a move that's allowed there.
spec fn Rules.reached(self, story: [Step]) -> State? {
  last = story.last() else return @start
  state = try @reached(story[..story.size - 1])
  move = try @moves.first_where(move => move.step == last)
  if state.allows(move) { state.after(move) } else { none }
}

spec fn Rules.finishes_at(self, story: [Step], place: Place) -> Bool {
  @reached(story) is some(state) and @is_goal(state) and state.places[@missing] == place
}

spec fn Rules.are_reached(self, found: [Ending], opening: [Step]) -> Bool {
  every ending in found {
    opening.is_prefix_of(ending.story) and @finishes_at(ending.story, ending.place)
  }
}

spec fn Rules.misses_none(self, found: [Ending], opening: [Step]) -> Bool {
  every story: List<Step> {
    if opening.is_prefix_of(story) and @reached(story) is some(state) and @is_goal(state) {
      any ending in found { ending.place == state.places[@missing] }
    }
  }
}

spec fn Rules.is_orderly(self) -> Bool {
  @keeps_prints() and every move in @moves {
    every other in @moves {
      if move.step == other.step { move == other }
    }
  }
}

spec fn are_linked(visits: [Visit], opening: [Step]) -> Bool {
  every at, visit in visits {
    if visit.arrival is some((earlier, step)) {
      0 <= earlier < at and visit.story == visits[earlier].story + [step]
    } else {
      visit.story == opening
    }
  }
}

spec fn Rules.are_true(self, visits: [Visit]) -> Bool {
  every visit in visits { @reached(visit.story) == visit.state }
}

spec fn Rules.is_accounted_for(self, state: State, visits: [Visit]) -> Bool {
  @is_hopeless(state) or any visit in visits { visit.state == state }
}

spec fn Rules.accounts_for(self, seen: Set<State>, visits: [Visit]) -> Bool {
  every state: State {
    if seen.has(state) { @is_accounted_for(state, visits) }
  }
}

spec fn Rules.is_dealt_with(self, state: State, seen: Set<State>, found: [Ending]) -> Bool {
  (every move in @moves {
    if state.allows(move) { seen.has(state.after(move)) }
  })
    and if @is_goal(state) {
      any ending in found { ending.place == state.places[@missing] }
    }
}

proof fn reaches_each_start(rules: Rules, story: [Step], size: Int) {
  require 0 <= size <= story.size
  claim if rules.reached(story) is not none { rules.reached(story[..size]) is not none }

  if size < story.size { reaches_each_start(rules, story[..story.size - 1], size) }
}

proof fn stays_accounted_for(
  rules: Rules,
  opening: [Step],
  story: [Step],
  visits: [Visit],
  seen: Set<State>,
  found: [Ending],
) {
  require rules.is_orderly(), opening.is_prefix_of(story), rules.accounts_for(seen, visits)
  require visits.size > 0, rules.reached(opening) == visits[0].state
  require every visit in visits { rules.is_dealt_with(visit.state, seen, found) }
  claim if rules.reached(story) is some(state) { rules.is_accounted_for(state, visits) }

  if story.size > opening.size {
    earlier = story[..story.size - 1]
    stays_accounted_for(rules, opening, earlier, visits, seen, found)
    if rules.reached(earlier) is some(state)
        and rules.moves.first_where(move => move.step == story[story.size - 1]) is some(move)
        and state.allows(move)
        and rules.is_hopeless(state) {
      stays_hopeless(rules, state, move)
    }
  }
}

proof fn nothing_is_missed(
  rules: Rules,
  opening: [Step],
  visits: [Visit],
  seen: Set<State>,
  found: [Ending],
) {
  require rules.is_orderly(), rules.accounts_for(seen, visits)
  require visits.size > 0, rules.reached(opening) == visits[0].state
  require every visit in visits { rules.is_dealt_with(visit.state, seen, found) }
  claim rules.misses_none(found, opening)

  prove every story: List<Step> {
    if opening.is_prefix_of(story)
        and rules.reached(story) is some(state)
        and rules.is_goal(state) {
      any ending in found { ending.place == state.places[rules.missing] }
    }
  } by {
    stays_accounted_for(rules, opening, story, visits, seen, found)
  }
}
