// Why the search finds an order that works if there is one, and no other.
part of ordering

spec fn has_progress(steps: [Step], progress: Progress) -> Bool {
  every villager: Villager { progress[Int(villager)] == steps_of(steps, villager).size }
}

spec fn turn_after(earlier: [Step], step: Step) -> Int {
  steps_of(earlier, step.walker.villager).size
}

spec fn are_turns(turns: [Size], story: [Step]) -> Bool {
  turns.size == story.size
    and every at, step in story { turns[at] == turn_after(story[..at], step) }
}

spec fn count_on(steps: [Step], line: Line) -> Int { steps.count(step => step.line() == line) }

spec fn Search.spares(self, taken: [Step], step: Step, crossing: Crossing) -> Bool {
  crossing.top != step.line()
    or count_on(@story, crossing.top) - count_on(taken, crossing.top) > 1
    or count_on(@story, crossing.under) == count_on(taken, crossing.under)
}

spec fn Search.may_follow(self, taken: [Step], step: Step) -> Bool {
  can_follow(taken, step) and every crossing in @crossings { @spares(taken, step, crossing) }
}

spec fn Search.allows_all(self, steps: [Step]) -> Bool {
  every at in 0..steps.size { @may_follow(steps[..at], steps[at]) }
}

spec fn Search.is_start(self, taken: [Step]) -> Bool {
  @allows_all(taken) and every villager: Villager {
    steps_of(taken, villager).is_prefix_of(steps_of(@story, villager))
  }
}

spec fn Search.is_answer(self, order: [Step]) -> Bool {
  @allows_all(order) and interleaves(order, @story)
}

// No answer starts with these steps, however they're interleaved.
spec fn Search.leads_nowhere(self, taken: [Step]) -> Bool {
  every order: List<Step> {
    every size in 0..=order.size {
      not (@is_answer(order) and have_same_progress(order[..size], taken))
    }
  }
}

spec fn have_same_progress(one: [Step], other: [Step]) -> Bool {
  every villager: Villager {
    steps_of(one, villager).size == steps_of(other, villager).size
  }
}

spec fn Search.is_dead(self, progress: Progress) -> Bool {
  every order: List<Step> {
    every size in 0..=order.size {
      not (@is_answer(order) and has_progress(order[..size], progress))
    }
  }
}

spec fn Search.are_dead(self, dead_ends: Set<Progress>) -> Bool {
  every progress: Progress {
    if dead_ends.has(progress) { @is_dead(progress) }
  }
}

spec fn Search.rules_out(self, taken: [Step], step: Step) -> Bool {
  not @may_follow(taken, step) or @leads_nowhere(taken + [step])
}

// None of the story's first `count` steps is a way to go on from `taken`.
spec fn Search.has_ruled_out(self, taken: [Step], count: Int) -> Bool {
  every at, step in @story {
    if at < count and turn_after(@story[..at], step) == turn_after(taken, step) {
      @rules_out(taken, step)
    }
  }
}

proof fn dead_means_nowhere(search: Search, taken: [Step], progress: Progress) {
  require has_progress(taken, progress)
  claim search.is_dead(progress) == search.leads_nowhere(taken)
}

proof fn sizes_by_walker(steps: [Step]) {
  claim steps.size
    == steps_of(steps, :ada).size
      + steps_of(steps, :bram).size
      + steps_of(steps, :cora).size
      + steps_of(steps, :dov).size
      + steps_of(steps, :edith).size
      + steps_of(steps, :finn).size
}

proof fn comes_in_turn(steps: [Step], at: Int) {
  require 0 <= at < steps.size
  claim steps_of(steps, steps[at].walker.villager).get(turn_after(steps[..at], steps[at]))
    == steps[at]
}

proof fn every_turn_comes(steps: [Step], step: Step, turn: Int) {
  require steps_of(steps, step.walker.villager).get(turn) == step
  claim any at in 0..steps.size { steps[at] == step and turn_after(steps[..at], step) == turn }

  earlier = steps[..steps.size - 1]
  if turn < turn_after(earlier, step) { every_turn_comes(earlier, step, turn) }
}

proof fn start_is_no_longer(search: Search, taken: [Step]) {
  require search.is_start(taken)
  claim taken.size <= search.story.size
  claim if taken.size == search.story.size { search.is_answer(taken) }

  sizes_by_walker(taken)
  sizes_by_walker(search.story)
}

proof fn start_goes_on(search: Search, taken: [Step], at: Int) {
  require 0 <= at < search.story.size, search.is_start(taken)
  require search.may_follow(taken, search.story[at])
  require turn_after(search.story[..at], search.story[at]) == turn_after(taken, search.story[at])
  claim search.is_start(taken + [search.story[at]])

  comes_in_turn(search.story, at)
}

// What may come next doesn't depend on how the steps so far were interleaved.
proof fn follows_alike(search: Search, one: [Step], other: [Step], next: Step) {
  require interleaves(one, other),
    is_possible(one),
    is_possible(other),
    search.may_follow(one, next)
  claim search.may_follow(other, next)

  loses_no_step(one, other)
  ends_alike(one, other)
}

proof fn counts_alike(one: [Step], other: [Step]) {
  require interleaves(one, other)
  claim every line: Line { count_on(one, line) == count_on(other, line) } by {
    loses_no_step(one, other)
  }
}

proof fn answer_goes_on(search: Search, taken: [Step], order: [Step], size: Int) {
  require search.is_start(taken), taken.size < search.story.size, search.is_answer(order)
  require 0 <= size <= order.size, have_same_progress(order[..size], taken)
  claim size < order.size
    and search.may_follow(taken, order[size])
    and have_same_progress(order[..size + 1], taken + [order[size]])
    and any at, step in search.story {
      step == order[size] and turn_after(search.story[..at], step) == turn_after(taken, step)
    }

  prove size < order.size by {
    sizes_by_walker(taken)
    sizes_by_walker(search.story)
  }

  follows_alike(search, order[..size], taken, order[size])
  comes_in_turn(order, size)
  every_turn_comes(search.story, order[size], turn_after(taken, order[size]))
}

proof fn no_way_on(search: Search, taken: [Step]) {
  require search.is_start(taken)
  claim if taken.size < search.story.size and search.has_ruled_out(taken, search.story.size) {
    search.leads_nowhere(taken)
  }

  if taken.size < search.story.size and search.has_ruled_out(taken, search.story.size) {
    prove every order: List<Step> {
      every size in 0..=order.size {
        not (search.is_answer(order) and have_same_progress(order[..size], taken))
      }
    } by {
      if search.is_answer(order) and have_same_progress(order[..size], taken) {
        answer_goes_on(search, taken, order, size)
      }
    }
  }
}

proof fn counts_from(steps: [Step], at: Int, line: Line) {
  require 0 <= at <= steps.size
  claim count_on(steps, line) >= count_on(steps[..at], line)
  claim (count_on(steps, line) == count_on(steps[..at], line))
    == every later in at..steps.size { steps[later].line() != line }
}

// Only the last step on the top stretch can fail to spare a crossing.
proof fn spared_means_kept(search: Search, order: [Step], crossing: Crossing) {
  require interleaves(order, search.story)
  claim (every at in 0..order.size { search.spares(order[..at], order[at], crossing) })
    == (not treads(order, crossing.top) or is_trodden_later(order, crossing.top, crossing.under))

  counts_alike(order, search.story)
  if order.find_last_where(step => step.line() == crossing.top) is some(last) {
    prove every at in 0..order.size {
      search.spares(order[..at], order[at], crossing)
        == (at != last or every later in last..order.size { order[later].line() != crossing.under })
    } by {
      counts_from(order, at + 1, crossing.top)
      counts_from(order, at, crossing.under)
    }
  }
}

proof fn answers_are_what_works(search: Search, order: [Step]) {
  require interleaves(order, search.story)
  claim search.allows_all(order) == works(order, search.crossings)

  prove every crossing in search.crossings {
    (every at in 0..order.size { search.spares(order[..at], order[at], crossing) })
      == (not treads(order, crossing.top) or is_trodden_later(order, crossing.top, crossing.under))
  } by {
    spared_means_kept(search, order, crossing)
  }
}

proof fn settles_it(search: Search, longest: [Step]) {
  require search.is_start(longest), longest.size == search.story.size or search.leads_nowhere([])
  claim if longest.size < search.story.size {
    not can_be_ordered(search.story, search.crossings)
  } else {
    longest.size == search.story.size
      and interleaves(longest, search.story)
      and works(longest, search.crossings)
  }

  start_is_no_longer(search, longest)
  if longest.size == search.story.size {
    answers_are_what_works(search, longest)  // A start that takes every step is an answer.
  } else {
    prove every order: List<Step> {
      if interleaves(order, search.story) { not works(order, search.crossings) }
    } by {
      answers_are_what_works(search, order)
      prove have_same_progress(order[..0], [])
    }
  }
}
