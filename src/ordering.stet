// Interleaves the walkers' steps, so that each is possible and the right tracks end up on top.
//
// Where people are and which prints they have left depend on which steps have been taken, and not
// on their order. So the search tries each state of progress just once, and four walkers with 40
// steps between them have at most 11 × 11 × 11 × 11 of those.
part proofs/interleaving, proofs/dead_ends

import ./judge { fits, is_possible, makes }
import ./mystery { Mystery, agrees_with }
import ./snow { Crossing, Stretch, is_trodden_later, leaves_crossing }
import ./story { Line, Step, can_follow, ends_at, ends_at_one_place, misstep }
import ./village { Person, Place, Villager }

pub const max_steps = 40

pub type Outcome =
  | ordered(List<Step>)
  | stuck(List<Int>)          // No order is possible. At best, it stops at these positions.
  | clashing(List<Crossing>)  // Some orders are possible, but none of them keeps all of these.

pub spec fn steps_of(story: [Step], villager: Villager) -> [Step] {
  story.filter(step => step.walker.villager == villager)
}

// Each walker has just the same steps in both, in the same order.
pub spec fn interleaves(order: [Step], story: [Step]) -> Bool {
  every villager: Villager { steps_of(order, villager) == steps_of(story, villager) }
}

pub spec fn treads(story: [Step], line: Line) -> Bool {
  any step in story { step.line() == line }
}

pub spec fn works(order: [Step], crossings: [Crossing]) -> Bool {
  is_possible(order) and every crossing in crossings {
    if treads(order, crossing.top) and treads(order, crossing.under) {
      is_trodden_later(order, crossing.top, crossing.under)
    }
  }
}

pub spec fn can_be_ordered(story: [Step], crossings: [Crossing]) -> Bool {
  any order: List<Step> { interleaves(order, story) and works(order, crossings) }
}

pub spec fn is_clash(story: [Step], crossings: [Crossing]) -> Bool {
  can_be_ordered(story, []) and not can_be_ordered(story, crossings)
}

pub spec fn can_be_accepted(mystery: Mystery, story: [Step]) -> Bool {
  any order: List<Step> { interleaves(order, story) and fits(mystery, order) }
}

// Of the orders that work, it finds the one whose first step comes earliest in the story, then its
// second, and so on.
pub fn put_in_order(story: [Step], crossings: [Crossing]) -> Outcome {
  claim (result is :ordered(_)) == can_be_ordered(story, crossings)
  claim match result {
    :ordered(order) => interleaves(order, story) and works(order, crossings)
    :stuck(_) => not can_be_ordered(story, [])
    :clashing(clash) => is_clash(story, clash)
      and every crossing in clash { crossings.has(crossing) }
  }

  trodden = crossings.filter(crossing => {
    times_trodden(story, crossing.top) > 0 and times_trodden(story, crossing.under) > 0
  })

  proof only_trodden_crossings_count(story, crossings, trodden)
  order = longest_start(story, trodden)
  if order.size == story.size { return :ordered(order) }

  possible = longest_start(story, [])
  if possible.size < story.size { return :stuck(next_positions(story, possible)) }
  :clashing(fewest_clashing(story, trodden))
}

// Tries the shortest lists of crossings first, and of those, the ones that start earliest.
//
// Each crossing doubles the number of lists, and only the generator keeps that small: no level has
// more than nine crossings (Level.most_crossings), which make 512 lists.
fn fewest_clashing(story: [Step], crossings: [Crossing]) -> List<Crossing> {
  var orders = List<List<Step>>()
  for chosen in sublists(crossings).sorted_by(sublist => sublist.size) {
    // An order that was found for one list keeps many others, which spares most of the searches.
    if orders.any(order => chosen.all(crossing => leaves_crossing(order, crossing))) { continue }
    start = longest_start(story, chosen)
    if start.size < story.size { return chosen }
    orders.push(start)
  }

  panic("no order keeps all of the crossings")
}

// Those with the first crossing come before those without it, and likewise for each later one.
fn sublists(crossings: [Crossing]) -> List<List<Crossing>> {
  claim every sublist in result {
    every crossing in sublist { crossings.has(crossing) }
  }

  var lists: List<List<Crossing>> = [[]]
  for crossing in reverse crossings { lists = lists.map(rest => [crossing] + rest) + lists }
  lists
}

fn times_trodden(story: [Step], line: Line) -> Size { story.count(step => step.line() == line) }

// How many steps each villager has taken.
type Progress = [Size; villager_count]

const villager_count = Villager.all.size

fn walker_index(step: Step) -> Size { Int(step.walker.villager) }

fn progress_after(steps: [Step]) -> Progress {
  claim has_progress(steps, result)

  var progress: Progress = [0; villager_count]
  for step in steps { progress[walker_index(step)] += 1 }
  progress
}

// For each step, how many its walker takes before it.
fn turns_in(story: [Step]) -> List<Size> {
  claim are_turns(result, story)

  List.filled_by(story.size, at => progress_after(story[..at])[walker_index(story[at])])
}

// Where each walker's next step is in the story, once those in `taken` are done.
fn next_positions(story: [Step], taken: [Step]) -> List<Int> {
  (turns, progress) = (turns_in(story), progress_after(taken))
  List.filled_by(story.size, at => at).filter(at => turns[at] == progress[walker_index(story[at])])
}

// The most steps that any order can start with, each of them possible, and none leaving a crossing
// the wrong way up for good. That's the whole story if any order works.
fn longest_start(story: [Step], crossings: [Crossing]) -> List<Step> {
  claim if result.size < story.size {
    not can_be_ordered(story, crossings)
  } else {
    result.size == story.size and interleaves(result, story) and works(result, crossings)
  }

  search = Search { story, turns: turns_in(story), crossings }
  var dead_ends = Set<Progress>(), longest = List<Step>()
  search.explore([], edit dead_ends, edit longest)
  proof settles_it(search, longest)
  longest
}

type Search { story: List<Step>, turns: List<Size>, crossings: List<Crossing> }

// Tries each way to go on from `taken`, with the earliest step first, until one takes every step.
fn Search.explore(self, taken: [Step], edit dead_ends: Set<Progress>, edit longest: List<Step>) {
  proved require are_turns(@turns, @story), @is_start(taken), @is_start(longest)
  proved require @are_dead(dead_ends)
  claim @is_start(longest)
  claim longest.size == @story.size or (@are_dead(dead_ends) and @leads_nowhere(taken))

  proof start_is_no_longer(self, taken)
  proof start_is_no_longer(self, longest)
  if taken.size > longest.size { longest = taken }
  progress = progress_after(taken)
  for at, step in @story {
    invariant @is_start(longest)
    invariant longest.size == @story.size
      or (taken.size < @story.size and @are_dead(dead_ends) and @has_ruled_out(taken, at))

    if longest.size == @story.size { return }
    if @turns[at] != progress[walker_index(step)] { continue }

    var next = copy progress
    next[walker_index(step)] += 1
    prove has_progress(taken + [step], next)
    if not dead_ends.has(next) and @allows(taken, step) {
      proof start_goes_on(self, taken, at)
      @explore(taken + [step], edit dead_ends, edit longest)
    }

    proof dead_means_nowhere(self, taken + [step], next)
  }

  proof no_way_on(self, taken)
  proof dead_means_nowhere(self, taken, progress)
  dead_ends.add(progress)
}

// The last step on a stretch has to wait for every step on those that lie under it.
fn Search.allows(self, taken: [Step], step: Step) -> Bool {
  claim result == @may_follow(taken, step)

  misstep(taken, step) is none and @crossings.all(crossing => {
    crossing.top != step.line()
      or @steps_left_on(crossing.top, taken) > 1
      or @steps_left_on(crossing.under, taken) == 0
  })
}

fn Search.steps_left_on(self, line: Line, taken: [Step]) -> Int {
  times_trodden(@story, line) - times_trodden(taken, line)
}
