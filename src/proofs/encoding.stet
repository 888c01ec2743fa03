// What the search's bits mean, and why each move keeps a state true to the story that led to it.
part of solver

spec fn Debt.arises_from(self, mystery: Mystery) -> Bool {
  match self {
    :walk(line) => any stretch in mystery.snow.stretches { stretch.line == line }
    :deepen(line) => any stretch in mystery.snow.stretches {
      stretch.line == line and stretch.depth == :deep
    }
    :cover(crossing) => mystery.snow.crossings.has(crossing)
    :retrace(line) => mystery.evidence.has(:doubled(line))
    :pass(person, line) => mystery.evidence.has(:dropped(person, line))
  }
}

spec fn Debt.is_owed(self, story: [Step]) -> Bool {
  if self is :cover(crossing) {
    return not is_trodden_later(story, crossing.top, crossing.under)
  }

  every step in story { not @is_paid_by(step) }
}

spec fn Debt.is_incurred_by(self, step: Step) -> Bool {
  self is :cover(crossing) and crossing.under == step.line()
}

spec fn has_prints(story: [Step], person: Person, line: Line) -> Bool {
  any step in story {
    step.line() == line and step.gait == :forward and step.walker == person
  }
}

spec fn could_tread(step: Step, stretch: Stretch, people: [Person]) -> Bool {
  step.line() == stretch.line
    and people.has(step.walker)
    and step.walker.boot == stretch.boot
    and could_ride(step, stretch, people)
}

spec fn could_ride(step: Step, stretch: Stretch, people: [Person]) -> Bool {
  rider = step.rider else return true
  people.has(rider) and rider != step.walker and stretch.depth == :deep
}

spec fn is_candidate(step: Step, mystery: Mystery) -> Bool {
  (any stretch in mystery.snow.stretches { could_tread(step, stretch, mystery.people) })
    and every clue in mystery.evidence { not rules_out_step(clue, step) }
}

spec fn is_shelter(place: Place, person: Person, mystery: Mystery) -> Bool {
  place.has_roof and every clue in mystery.evidence { not rules_out_shelter(clue, person, place) }
}

spec fn Move.is_encoded(self, people: [Person], debts: [Debt]) -> Bool {
  people.get(@walker) == @step.walker
    and (if @rider is some(rider) {
      rider < people.size and people[rider] == @step.rider
    } else {
      @step.rider is none
    })
    and (every k in 0..64 {
      has_bit(@stretch, k) == (k < debts.size and debts[k] == :walk(@step.line()))
    })
    and (every k in 0..64 {
      has_bit(@pays, k) == (k < debts.size and debts[k].is_paid_by(@step))
    })
    and every k in 0..64 {
      has_bit(@incurs, k) == (k < debts.size and debts[k].is_incurred_by(@step))
    }
}

spec fn State.has_places_of(self, story: [Step], people: [Person]) -> Bool {
  people.size <= max_people
    and every seat, person in people { ends_at(story, person, @places[seat]) }
}

spec fn State.has_debts_of(self, story: [Step], debts: [Debt]) -> Bool {
  every k in 0..64 {
    has_bit(@debts, k) == (k < debts.size and debts[k].is_owed(story))
  }
}

spec fn State.has_prints_of(self, story: [Step], people: [Person], debts: [Debt]) -> Bool {
  people.size <= max_people and every seat, person in people {
    every k in 0..64 {
      has_bit(@own_prints[seat], k)
        == (k < debts.size and debts[k] is :walk(line) and has_prints(story, person, line))
    }
  }
}

spec fn State.describes(self, story: [Step], people: [Person], debts: [Debt]) -> Bool {
  @has_places_of(story, people)
    and @has_debts_of(story, debts)
    and @has_prints_of(story, people, debts)
}

spec fn are_moves_of(moves: [Move], mystery: Mystery, debts: [Debt]) -> Bool {
  (every move in moves {
    move.is_encoded(mystery.people, debts) and is_candidate(move.step, mystery)
  })
    and every step: Step {
      if is_candidate(step, mystery) {
        any move in moves { move.step == step }
      }
    }
}

spec fn Rules.has_shelters_of(self, mystery: Mystery) -> Bool {
  @shelters.size == mystery.people.size and every seat, person in mystery.people {
    every place: Place {
      has_bit(@shelters[seat], Int(place)) == is_shelter(place, person, mystery)
    }
  }
}

spec fn Rules.encodes(self, mystery: Mystery) -> Bool {
  mystery.people.all_distinct(person => person)
    and mystery.snow.stretches.all_distinct(stretch => stretch.line)
    and mystery.sights_no_stranger()
    and mystery.people.get(@missing) == mystery.missing
    and @debts.size <= max_debts
    and (every debt: Debt { @debts.has(debt) == debt.arises_from(mystery) })
    and @start.describes([], mystery.people, @debts)
    and are_moves_of(@moves, mystery, @debts)
    and @has_shelters_of(mystery)
}

proof fn bits_decide(one: u64, other: u64) {
  require is_subset(one, other), is_subset(other, one)
  claim one == other
}

proof fn moves_are_orderly(rules: Rules, mystery: Mystery) {
  require rules.encodes(mystery)
  claim rules.is_orderly()

  prove every move in rules.moves {
    every other in rules.moves {
      if move.step == other.step { move == other }
    }
  } by {
    bits_decide(move.stretch, other.stretch)
    bits_decide(move.pays, other.pays)
    bits_decide(move.incurs, other.incurs)
  }
}

proof fn allows_what_can_follow(
  state: State,
  move: Move,
  story: [Step],
  people: [Person],
  debts: [Debt],
) {
  require state.describes(story, people, debts), move.is_encoded(people, debts)
  require debts.size <= max_debts,
    debts.has(:walk(move.step.line())),
    move.step.rider != move.step.walker
  claim state.allows(move) == can_follow(story, move.step)

  ends_at_one_place(story, move.step.walker, state.places[move.walker])
  if move.rider is some(rider) { ends_at_one_place(story, people[rider], state.places[rider]) }
}

proof fn keeps_describing(
  state: State,
  move: Move,
  story: [Step],
  people: [Person],
  debts: [Debt],
) {
  require state.describes(story, people, debts), move.is_encoded(people, debts)
  require people.all_distinct(person => person), can_follow(story, move.step)
  claim state.after(move).describes(story + [move.step], people, debts)

  prove every debt in debts {
    debt.is_owed(story + [move.step])
      == ((debt.is_owed(story) and not debt.is_paid_by(move.step))
        or debt.is_incurred_by(move.step))
  }
}

spec fn is_playable(story: [Step], mystery: Mystery) -> Bool {
  is_possible(story) and every step in story { is_candidate(step, mystery) }
}

proof fn reaches_what_is_playable(rules: Rules, mystery: Mystery, story: [Step]) {
  require rules.encodes(mystery)
  claim (rules.reached(story) is not none) == is_playable(story, mystery)
  claim if rules.reached(story) is some(state) {
    state.describes(story, mystery.people, rules.debts)
  }

  if story.last() is some(last) {
    earlier = story[..story.size - 1]
    reaches_what_is_playable(rules, mystery, earlier)
    if rules.reached(earlier) is some(state)
        and rules.moves.first_where(move => move.step == last) is some(move) {
      allows_what_can_follow(state, move, earlier, mystery.people, rules.debts)
      if state.allows(move) {
        keeps_describing(state, move, earlier, mystery.people, rules.debts)
      }
    }
  }
}
