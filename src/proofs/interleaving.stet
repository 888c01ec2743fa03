// What stays the same however the walkers' steps are interleaved.
part of ordering

proof fn counts_by_walker(story: [Step], step: Step) {
  claim story.count_of(step) == steps_of(story, step.walker.villager).count_of(step)
}

pub proof fn loses_no_step(order: [Step], story: [Step]) {
  require interleaves(order, story)
  claim is_permutation(order, story)

  prove every step in order + story { order.count_of(step) == story.count_of(step) } by {
    counts_by_walker(order, step)  // The order counts it among its walker's steps,
    counts_by_walker(story, step)  // and the story has those same steps.
  }
}

// 1 if the step brings the person to the place, and -1 if it takes them away.
spec fn inflow(step: Step, person: Person, place: Place) -> Int {
  if step.moves(person) { Int(step.to == place) - Int(step.from == place) } else { 0 }
}

// Nobody jumps, so they end up at the one place that they've reached more often than they've left.
proof fn ends_by_inflow(story: [Step], person: Person, place: Place) {
  require is_possible(story)
  claim Int(ends_at(story, person, place))
    == Int(place == person.home) + story.sum(step => inflow(step, person, place))

  if story.last() is some(last) {
    earlier = story[..story.size - 1]
    ends_by_inflow(earlier, person, place)
    ends_at_one_place(earlier, person, last.from)
  }
}

proof fn ends_alike(order: [Step], story: [Step]) {
  require is_permutation(order, story), is_possible(order), is_possible(story)
  claim every person: Person {
    every place: Place {
      ends_at(order, person, place) == ends_at(story, person, place)
    }
  } by {
    ends_by_inflow(order, person, place)
    ends_by_inflow(story, person, place)  // The two sums have the same terms.
  }
}

// Nothing that `order` leaves to the judge depends on the order.
proof fn fits_if_it_works(mystery: Mystery, order: [Step], accepted: [Step]) {
  require fits(mystery, accepted),
    interleaves(order, accepted),
    works(order, mystery.snow.crossings)
  claim fits(mystery, order)

  loses_no_step(order, accepted)
  permutation_has_same_items(order, accepted)
  ends_alike(order, accepted)
  prove every step: Step {
    every stretch: Stretch {
      makes(order, step, stretch) == makes(accepted, step, stretch)
    }
  }

  prove every clue in mystery.evidence { agrees_with(order, clue) }
  prove every crossing in mystery.snow.crossings {
    is_trodden_later(order, crossing.top, crossing.under)
  }
}

pub proof fn working_is_enough(mystery: Mystery, story: [Step]) {
  claim if can_be_accepted(mystery, story) {
    can_be_ordered(story, mystery.snow.crossings) and every order: List<Step> {
      if interleaves(order, story) and works(order, mystery.snow.crossings) { fits(mystery, order) }
    }
  }

  prove every accepted: List<Step> {
    every order: List<Step> {
      if fits(mystery, accepted)
          and interleaves(order, accepted)
          and works(order, mystery.snow.crossings) {
        fits(mystery, order)
      }
    }
  } by {
    fits_if_it_works(mystery, order, accepted)
  }
}

proof fn only_trodden_crossings_count(story: [Step], crossings: [Crossing], trodden: [Crossing]) {
  require every crossing: Crossing {
    trodden.has(crossing)
      == (crossings.has(crossing) and treads(story, crossing.top) and treads(story, crossing.under))
  }

  claim every order: List<Step> {
    if interleaves(order, story) { works(order, trodden) == works(order, crossings) }
  } by {
    loses_no_step(order, story)
    permutation_has_same_items(order, story)
  }
}
