// Deduces where the missing walker can have ended up, by trying every way that the night could go.
//
// Whatever a story has yet to bring about is a debt, such as a stretch that nobody has walked. A
// step pays some debts, and may run up others. Stories that leave the same people in the same
// places, with the same prints to step back in and the same debts, have the same futures. So there
// are only so many states to search, however long a story may be.
part proofs/pruning, proofs/exploring, proofs/encoding, proofs/settling

import ./judge { fits, is_possible, makes }
import ./mystery { Clue, Mystery, agrees_with }
import ./snow { Crossing, Depth, Stretch, is_trodden_later }
import ./story { Line, Step, can_follow, ends_at, ends_at_one_place }
import ./village { Person, Place }

// A state has room for this much, which is more than the hardest level uses.
const max_people = 5
const max_debts = 64

// A place where the missing walker could be, and one of the shortest stories that leave them there.
pub data Ending { place: Place, story: List<Step> }

// Each of these is an accepted story that starts with `opening`, and where it leaves the missing
// walker.
pub spec fn are_accepted(found: [Ending], mystery: Mystery, opening: [Step]) -> Bool {
  every ending in found {
    opening.is_prefix_of(ending.story)
      and fits(mystery, ending.story)
      and ends_at(ending.story, mystery.missing, ending.place)
  }
}

// Every accepted story that starts with `opening`, however long, ends in one of these places.
pub spec fn are_all(found: [Ending], mystery: Mystery, opening: [Step]) -> Bool {
  every story: List<Step> {
    if opening.is_prefix_of(story) and fits(mystery, story) {
      any ending in found { ends_at(story, mystery.missing, ending.place) }
    }
  }
}

// No accepted story that starts with `opening` has fewer steps than this.
pub spec fn takes_at_least(mystery: Mystery, opening: [Step], size: Int) -> Bool {
  every story: List<Step> {
    if opening.is_prefix_of(story) and fits(mystery, story) { size <= story.size }
  }
}

// Every ending that an accepted story can have, if it starts with `opening`. The shortest is first.
pub fn endings(mystery: Mystery, opening: [Step] = []) -> List<Ending> {
  claim are_accepted(result, mystery, opening) and are_all(result, mystery, opening)
  claim result.all_distinct(ending => ending.place)
  claim if result.size > 0 { takes_at_least(mystery, opening, result[0].story.size) }

  search(mystery, opening, none) else panic("a search with no limit doesn't give up")
}

// Gives up, and returns none, if finding every ending takes more than this many states.
pub fn endings_within(mystery: Mystery, max_states: Int) -> List<Ending>? {
  claim if result is some(found) {
    are_accepted(found, mystery, []) and are_all(found, mystery, [])
  }

  claim if result is some(found) { found.all_distinct(ending => ending.place) }

  search(mystery, [], max_states)
}

fn search(mystery: Mystery, opening: [Step], max_states: Int?) -> List<Ending>? {
  claim if result is some(found) {
    are_accepted(found, mystery, opening) and are_all(found, mystery, opening)
  }

  claim if result is some(found) { found.all_distinct(ending => ending.place) }
  claim if result is some(found) and found.size > 0 {
    takes_at_least(mystery, opening, found[0].story.size)
  }

  rules = Rules.of(mystery)
  proof moves_are_orderly(rules, mystery)
  start = rules.state_after(opening) else {
    proof dead_end_has_no_ending(rules, mystery, opening)
    return List<Ending>()
  }

  found = try rules.explore(start, opening, max_states)
  proof finishes_are_endings(rules, mystery, opening, found)
  found
}

fn Rules.explore(self, start: State, opening: [Step], max_states: Int?) -> List<Ending>? {
  claim if result is some(found) and @is_orderly() and @reached(opening) == start {
    @are_reached(found, opening) and @misses_none(found, opening)
  }

  claim if result is some(found) { found.all_distinct(ending => ending.place) }

  spec is_sound = @is_orderly() and @reached(opening) == start
  var visits: List<Visit> = [Visit { state: start, arrival: none, story: proof_only(opening) }]
  var seen = Set.of([start]), found = List<Ending>(), at = 0
  while at < visits.size {
    invariant if is_sound { @are_true(visits) and @are_reached(found, opening) }
    invariant every done in 0..at { @is_branched(visits[done], visits) }

    // Stories are visited in order of size, so the first that finishes is a shortest one.
    invariant are_breadth_first(visits, at)
    invariant if at < visits.size { @are_met_within(seen, visits[at].story.size + 1, visits) }
    invariant if found.size > 0 and at < visits.size {
      found[0].story.size <= visits[at].story.size
    }

    if max_states is some(limit) and visits.size > limit { return none }
    state = visits[at].state
    place = state.places[@missing]
    if @is_finished(state) and not found.any(ending => ending.place == place) {
      found.push(Ending { place, story: opening + steps_to(visits, at, proof_only(opening)) })
    }

    @branch(at, edit visits, edit seen, proof_only(opening))
    at += 1
  }

  proof if is_sound { nothing_is_missed(self, opening, visits, found) }
  found
}

// Tries each move from the visit at this position.
fn Rules.branch(
  self,
  at: Size,
  edit visits: List<Visit>,
  edit seen: Set<State>,
  opening: ProofOnly<List<Step>>,
) {
  proved require at < visits.size, are_linked(visits, opening), are_breadth_first(visits, at)
  proved require @are_met_within(seen, visits[at].story.size + 1, visits)
  claim (old visits).is_prefix_of(visits) and are_breadth_first(visits, at)
  claim are_linked(visits, opening) and @are_met_within(seen, visits[at].story.size + 1, visits)
  claim if @is_orderly() and @are_true(old visits) { @are_true(visits) }
  claim @is_branched(visits[at], visits)

  Visit { state, story, .. } = visits[at]
  for tried, move in @moves {
    invariant (old visits).is_prefix_of(visits) and every known in old seen { seen.has(known) }
    invariant are_linked(visits, opening) and @are_met_within(seen, story.size + 1, visits)
    invariant if @is_orderly() and @are_true(old visits) { @are_true(visits) }
    invariant are_breadth_first(visits, at)
    invariant every done in @moves[..tried] {
      if state.allows(done) { seen.has(state.after(done)) }
    }

    if not state.allows(move) { continue }
    next = state.after(move)
    if seen.add(next) and @has_hope(next) {
      visits.push(Visit {
        state: next,
        arrival: (at, move.step),
        story: proof_only(story + [move.step]),
      })
    }
  }
}

// A state, and the earlier visit and the step that first led to it.
data Visit { state: State, arrival: (Int, Step)?, story: ProofOnly<List<Step>> }

fn steps_to(visits: [Visit], end: Int, opening: ProofOnly<List<Step>>) -> List<Step> {
  proved require 0 <= end < visits.size, are_linked(visits, opening)
  claim opening + result == visits[end].story

  var steps = List<Step>(), at = end
  while visits[at].arrival is some((earlier, step)) {
    invariant 0 <= at < visits.size and visits[at].story + steps.reversed() == visits[end].story

    steps.push(step)
    at = earlier
  }

  steps.reversed()
}

type Debt = walk(Line) | deepen(Line) | cover(Crossing) | retrace(Line) | pass(Person, Line)

fn debts_of(mystery: Mystery) -> List<Debt> {
  claim every debt: Debt { result.has(debt) == debt.arises_from(mystery) }

  var debts = List<Debt>()
  for stretch in mystery.snow.stretches {
    debts.push(:walk(stretch.line))
    if stretch.depth == :deep { debts.push(:deepen(stretch.line)) }
  }

  for crossing in mystery.snow.crossings { debts.push(:cover(crossing)) }
  for clue in mystery.evidence {
    match clue {
      :doubled(line) => debts.push(:retrace(line))
      :dropped(person, line) => debts.push(:pass(person, line))
      :crisp(_) | :unburdened(_) | :seen(_, _) | :absent(_, _) => {}
    }
  }

  debts
}

fn Debt.is_paid_by(self, step: Step) -> Bool {
  match self {
    :walk(line) => step.line() == line
    :deepen(line) => step.line() == line and step.rider is not none
    :cover(crossing) => step.line() == crossing.top
    :retrace(line) => step.line() == line and step.gait == :backward
    :pass(person, line) => step.line() == line and step.moves(person)
  }
}

fn rules_out_step(clue: Clue, step: Step) -> Bool {
  (clue == :crisp(step.line()) and step.gait == :backward)
    or (clue == :unburdened(step.walker) and step.rider is not none)
}

fn rules_out_shelter(clue: Clue, person: Person, place: Place) -> Bool {
  clue == :absent(person, place) or (clue is :seen(who, house) and who == person and house != place)
}

// This walker's steps along each of the tracks, whether or not a story could have them.
pub fn steps_to_try(mystery: Mystery, walker: Person) -> List<Step> {
  claim every step in result { step.walker == walker }
  claim every story: List<Step> {
    if fits(mystery, story) {
      every step in story {
        if step.walker == walker { result.has(step) }
      }
    }
  }

  mystery.snow.stretches.flat_map(stretch => steps_by(walker, stretch, mystery.people))
}

// Every step that could have been taken in these prints.
fn steps_along(stretch: Stretch, people: [Person]) -> List<Step> {
  claim every step: Step { result.has(step) == could_tread(step, stretch, people) }

  walkers = people.filter(person => person.boot == stretch.boot)
  walkers.flat_map(walker => steps_by(walker, stretch, people))
}

fn steps_by(walker: Person, stretch: Stretch, people: [Person]) -> List<Step> {
  claim every step: Step {
    result.has(step)
      == (step.walker == walker
        and step.line() == stretch.line
        and could_ride(step, stretch, people))
  }

  Line { heel, toe } = stretch.line
  riders = riders_for(walker, stretch.depth, people)
  var steps = List<Step>()
  for at, rider in riders {
    invariant every step: Step {
      steps.has(step)
        == (step.walker == walker and step.line() == stretch.line and riders[..at].has(step.rider))
    }

    steps.push(Step { walker, from: heel, to: toe, rider })
    steps.push(Step { walker, from: toe, to: heel, gait: :backward, rider })
  }

  steps
}

fn riders_for(walker: Person, depth: Depth, people: [Person]) -> List<Person?> {
  claim result.has(none)
  claim every person: Person {
    result.has(person) == (depth == :deep and person != walker and people.has(person))
  }

  var riders: List<Person?> = [none]
  for other in people {
    if depth == :deep and other != walker { riders.push(other) }
  }

  riders
}

// Sets of debts and of places have a bit for each.
fn bits_where<T>(items: [T], is_member: fn(T) -> Bool) -> u64 {
  require items.size <= max_debts
  claim every k in 0..64 {
    has_bit(result, k) == (k < items.size and is_member(items[k]))
  }

  var bits: u64 = 0
  for at, item in items {
    if is_member(item) { bits |= 1 << at }
  }

  bits
}

fn bit(place: Place) -> u64 {
  claim every k in 0..64 { has_bit(result, k) == (k == Int(place)) }

  1 << Int(place)
}

// A person's position in the mystery's list.
type Seat = Int where 0 <= it < max_people

fn seat_of(people: [Person], person: Person) -> Seat {
  Seat(people.find(person) else panic("a mystery lists everyone in it"))
}

data Move { step: Step, walker: Seat, rider: Seat?, stretch: u64, pays: u64, incurs: u64 }

fn Move.of(step: Step, people: [Person], debts: [Debt]) -> Move {
  claim result.step == step and result.is_encoded(people, debts)

  Move {
    step,
    walker: seat_of(people, step.walker),
    rider: step.rider.map(rider => seat_of(people, rider)),
    stretch: bits_where(debts, debt => debt == :walk(step.line())),
    pays: bits_where(debts, debt => debt.is_paid_by(step)),
    incurs: bits_where(debts, debt => debt is :cover(crossing) and crossing.under == step.line()),
  }
}

fn moves_of(mystery: Mystery, debts: [Debt]) -> List<Move> {
  claim are_moves_of(result, mystery, debts)

  Mystery { people, snow, evidence, .. } = mystery
  steps = snow.stretches.flat_map(stretch => steps_along(stretch, people))
  prove every step: Step {
    steps.has(step) == any stretch in snow.stretches { could_tread(step, stretch, people) }
  }

  candidates = steps.filter(step => not evidence.any(clue => rules_out_step(clue, step)))
  candidates.map(step => Move.of(step, people, debts))
}

data State { places: [Place; max_people], own_prints: [u64; max_people], debts: u64 }

fn State.has_footing(self, move: Move) -> Bool {
  usable = if move.step.gait == :forward { @debts } else { @own_prints[move.walker] }
  (usable & move.stretch) != 0
}

fn State.allows(self, move: Move) -> Bool {
  if move.rider is some(rider) and @places[rider] != move.step.from { return false }
  @places[move.walker] == move.step.from and @has_footing(move)
}

fn State.after(self, move: Move) -> State {
  var next = self
  next.places[move.walker] = move.step.to
  if move.rider is some(rider) { next.places[rider] = move.step.to }
  next.own_prints[move.walker] |= move.stretch
  next.debts = (@debts & ~move.pays) | move.incurs
  next
}

// A mystery in the search's terms. `shelters` has the places where each person may end the night.
data Rules {
  start: State,
  moves: List<Move>,
  shelters: List<u64>,
  missing: Seat,
  debts: ProofOnly<List<Debt>>,
}

fn Rules.of(mystery: Mystery) -> Rules {
  require mystery.people.size <= max_people, mystery.is_well_formed()
  claim result.encodes(mystery)

  Mystery { people, missing, evidence, .. } = mystery
  debts = debts_of(mystery)
  var places = [Place.x; max_people]
  for seat, person in people { places[seat] = person.home }
  Rules {
    start: State { places, own_prints: [0; max_people], debts: bits_where(debts, _ => true) },
    moves: moves_of(mystery, debts),
    shelters: people.map(person => bits_where(Place.all, place => {
      place.has_roof and not evidence.any(clue => rules_out_shelter(clue, person, place))
    })),
    missing: seat_of(people, missing),
    debts: proof_only(debts),
  }
}

fn Rules.state_after(self, story: [Step]) -> State? {
  claim result == @reached(story)

  var state = @start
  for at, step in story {
    invariant @reached(story[..at]) == state

    proof reaches_each_start(self, story, at + 1)
    move = try @moves.first_where(move => move.step == step)
    if not state.allows(move) { return none }
    state = state.after(move)
  }

  state
}

fn Rules.is_finished(self, state: State) -> Bool {
  claim result == @is_goal(state)

  for seat, shelters in @shelters {
    if (shelters & bit(state.places[seat])) == 0 { return false }
  }

  state.debts == 0
}

// All that could come about if each person could be everywhere that they can reach at once, and no
// step ran up a debt. `generous` has the debts as they were, and all the prints that could be made.
data Outlook { reach: [u64; max_people], generous: State, payable: u64 }

fn Outlook.allows(self, move: Move) -> Bool {
  rider = move.rider else move.walker
  (@reach[move.walker] & @reach[rider] & bit(move.step.from)) != 0 and @generous.has_footing(move)
}

fn Outlook.widen(edit self, move: Move) {
  claim @includes(old self) and @has_effects_of(move)

  @reach[move.walker] |= bit(move.step.to)
  @reach[move.rider else move.walker] |= bit(move.step.to)
  @generous.own_prints[move.walker] |= move.stretch
  @payable |= move.pays
}

fn Rules.outlook(self, state: State) -> Outlook {
  claim result.covers(state, @moves) and result.is_closed(@moves)

  var outlook = Outlook { reach: [0; max_people], generous: state, payable: 0 }
  for seat, place in state.places { outlook.reach[seat] = bit(place) }

  loop {
    before = outlook
    for at, move in @moves {
      // The outlook only widens, so a pass that ends where it began has tried every move on it.
      invariant outlook.includes(before)
      invariant every done in @moves[..at] {
        if before.allows(done) { outlook.has_effects_of(done) }
      }

      proof wider_allows_more(outlook, before, move)
      if outlook.allows(move) { outlook.widen(move) }
    }

    if (outlook.reach, outlook.generous.own_prints) == (before.reach, before.generous.own_prints) {
      return outlook
    }
  }
}

// If the night couldn't be finished even with that outlook, no real story goes on from here.
fn Rules.has_hope(self, state: State) -> Bool {
  claim result or @is_hopeless(state)

  outlook = @outlook(state)
  for seat, shelters in @shelters {
    if (shelters & outlook.reach[seat]) == 0 { return false }
  }

  (state.debts & ~outlook.payable) == 0
}
