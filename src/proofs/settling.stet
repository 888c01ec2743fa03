// Why the search finishes a story exactly when the judge accepts it.
part of solver

spec fn pays_every_debt(story: [Step], mystery: Mystery) -> Bool {
  every debt: Debt {
    if debt.arises_from(mystery) { not debt.is_owed(story) }
  }
}

spec fn shelters_everyone(story: [Step], mystery: Mystery) -> Bool {
  every person in mystery.people {
    every place: Place {
      if ends_at(story, person, place) { is_shelter(place, person, mystery) }
    }
  }
}

proof fn fitting_is_settled(mystery: Mystery, story: [Step]) {
  require fits(mystery, story), mystery.snow.stretches.all_distinct(stretch => stretch.line)
  claim is_playable(story, mystery)
  claim pays_every_debt(story, mystery)
  claim shelters_everyone(story, mystery)
}

proof fn settled_is_fitting(mystery: Mystery, story: [Step]) {
  require mystery.snow.stretches.all_distinct(stretch => stretch.line), mystery.sights_no_stranger()
  require is_playable(story, mystery),
    pays_every_debt(story, mystery),
    shelters_everyone(story, mystery)
  claim fits(mystery, story)

  prove every stretch in mystery.snow.stretches {
    any step in story { makes(story, step, stretch) }
  } by {
    stretch_is_made(mystery, story, stretch)
  }

  prove every crossing in mystery.snow.crossings {
    is_trodden_later(story, crossing.top, crossing.under)
  } by {
    prove Debt.cover(crossing).arises_from(mystery)
  }

  prove every clue in mystery.evidence { agrees_with(story, clue) } by {
    clue_is_met(mystery, story, clue)
  }
}

proof fn stretch_is_made(mystery: Mystery, story: [Step], stretch: Stretch) {
  require mystery.snow.stretches.all_distinct(each => each.line),
    mystery.snow.stretches.has(stretch)
  require is_playable(story, mystery), pays_every_debt(story, mystery)
  claim any step in story { makes(story, step, stretch) }

  prove Debt.walk(stretch.line).arises_from(mystery)
  prove if stretch.depth == :deep { Debt.deepen(stretch.line).arises_from(mystery) }
}

proof fn ends_somewhere(story: [Step], person: Person) {
  claim any place: Place { ends_at(story, person, place) }

  if story.last() is some(last) { ends_somewhere(story[..story.size - 1], person) }
}

proof fn clue_is_met(mystery: Mystery, story: [Step], clue: Clue) {
  require mystery.evidence.has(clue), mystery.sights_no_stranger()
  require is_playable(story, mystery),
    pays_every_debt(story, mystery),
    shelters_everyone(story, mystery)
  claim agrees_with(story, clue)

  match clue {
    :doubled(line) => { prove Debt.retrace(line).arises_from(mystery) }
    :dropped(person, line) => { prove Debt.pass(person, line).arises_from(mystery) }
    :seen(person, _) => ends_somewhere(story, person)
    else => {}
  }
}

proof fn goal_is_settled(rules: Rules, mystery: Mystery, story: [Step], state: State) {
  require rules.encodes(mystery), state.describes(story, mystery.people, rules.debts)
  claim rules.is_goal(state)
    == (pays_every_debt(story, mystery) and shelters_everyone(story, mystery))

  if pays_every_debt(story, mystery) { bits_decide(state.debts, 0) }
  prove every seat, person in mystery.people {
    every place: Place {
      ends_at(story, person, place) == (place == state.places[seat])
    }
  } by {
    ends_at_one_place(story, person, state.places[seat])
  }
}

proof fn finishes_what_fits(rules: Rules, mystery: Mystery, story: List<Step>) {
  require rules.encodes(mystery)
  claim fits(mystery, story) == (rules.reached(story) is some(state) and rules.is_goal(state))
  claim if rules.reached(story) is some(state) {
    ends_at(story, mystery.missing, state.places[rules.missing])
  }

  reaches_what_is_playable(rules, mystery, story)
  if fits(mystery, story) { fitting_is_settled(mystery, story) }
  if rules.reached(story) is some(state) {
    goal_is_settled(rules, mystery, story, state)
    if rules.is_goal(state) { settled_is_fitting(mystery, story) }
  }
}

proof fn dead_end_has_no_ending(rules: Rules, mystery: Mystery, opening: [Step]) {
  require rules.encodes(mystery), rules.reached(opening) is none
  claim every story: List<Step> {
    if opening.is_prefix_of(story) { not fits(mystery, story) }
  } by {
    finishes_what_fits(rules, mystery, story)
    reaches_each_start(rules, story, opening.size)
  }
}

proof fn finishes_are_endings(rules: Rules, mystery: Mystery, opening: [Step], found: [Ending]) {
  require rules.encodes(mystery),
    rules.are_reached(found, opening),
    rules.misses_none(found, opening)
  claim are_accepted(found, mystery, opening) and are_all(found, mystery, opening)
  claim if found.size > 0 { takes_at_least(mystery, opening, found[0].story.size) }

  prove every ending in found {
    fits(mystery, ending.story) and ends_at(ending.story, mystery.missing, ending.place)
  } by {
    finishes_what_fits(rules, mystery, ending.story)
  }

  prove every story: List<Step> {
    if opening.is_prefix_of(story) and fits(mystery, story) {
      (any ending in found { ends_at(story, mystery.missing, ending.place) })
        and found[0].story.size <= story.size
    }
  } by {
    finishes_what_fits(rules, mystery, story)
  }
}
