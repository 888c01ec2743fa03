// Makes cases: invents a night, lays out its tracks, and adds evidence until the ending is settled.
import random { Rng }
import ./field { Field, lay_out }
import ./judge { accepts, fits }
import ./mystery { Clue, Mystery }
import ./night { Night, Plot, invent }
import ./snow { Crossing, is_trodden_later, one_is_trodden_later }
import ./solver { Ending, are_all, are_accepted, endings, endings_within }
import ./story { Line, Step, ends_at, lines_walked, whereabouts }
import ./village { Place }

pub table Level | fewest_stretches: Int | most_stretches: Int | most_crossings: Int {
  easy          | 6                     | 8                   | 3
  medium        | 9                     | 11                  | 6
  hard          | 12                    | 14                  | 9
}

table plot_for(level: Level) -> Plot {
  :easy   => Plot { people: 3, boots: 3, houses: 4, landmarks: 2, lifts: 1, feints: 0 }
  :medium => Plot { people: 4, boots: 4, houses: 5, landmarks: 3, lifts: 1, feints: 1 }
  :hard   => Plot { people: 4, boots: 3, houses: 5, landmarks: 4, lifts: 2, feints: 1 }
}

// A night that can be told in more ways than this is passed over, so that the player isn't kept
// waiting.
const max_states = 10_000

// A level and a number always give the same case.
pub data CaseId { level: Level, number: u32 }

pub data Case { id: CaseId, field: Field, mystery: Mystery, truth: List<Step> }

// The field has a track for each line that was walked, and the snow has each of their crossings.
pub spec fn Case.is_laid_out_truly(self) -> Bool {
  is_permutation(@field.tracks.map(track => track.line), lines_walked(@truth))
    and @field.lists_its_junctions()
    and @field.has_crossings_of(@mystery.snow, @truth)
}

// What would spoil the game: a crossing on the field that the judge overlooks, or asks for both
// ways up. Every accepted story treads the two tracks in the order that they were really trodden.
pub proof fn no_crossing_is_overlooked(case: Case, story: [Step], one: Line, other: Line) {
  require case.is_laid_out_truly(),
    case.field.has_crossing(one, other),
    accepts(case.mystery, story)
  claim is_trodden_later(story, one, other) == is_trodden_later(case.truth, one, other)
  claim case.mystery.snow.crossings.has(Crossing { top: one, under: other })
    != case.mystery.snow.crossings.has(Crossing { top: other, under: one })

  prove case.field.tracks.map(track => track.line).has(one)

  one_is_trodden_later(story, one, other)
  one_is_trodden_later(case.truth, one, other)
}

// Every accepted story, however long, leaves the missing walker where the true one does.
pub spec fn Case.is_settled(self) -> Bool {
  every story: List<Step> {
    if fits(@mystery, story) {
      whereabouts(story, @mystery.missing) == whereabouts(@truth, @mystery.missing)
    }
  }
}

spec fn always_ends_at(mystery: Mystery, place: Place) -> Bool {
  every story: List<Step> {
    if fits(mystery, story) { ends_at(story, mystery.missing, place) }
  }
}

spec fn has_one_ending(mystery: Mystery) -> Bool {
  any place: Place { always_ends_at(mystery, place) }
}

pub spec fn needs_backward_step(mystery: Mystery) -> Bool {
  every story: List<Step> {
    if fits(mystery, story) {
      any step in story { step.gait == :backward }
    }
  }
}

// Two stories that end in different places would fit, if it weren't for the crossings.
pub spec fn needs_crossings(mystery: Mystery) -> Bool {
  any one: Ending {
    any other: Ending {
      one.place != other.place and are_accepted([one, other], mystery.without_crossings(), [])
    }
  }
}

pub fn generate(id: CaseId) -> Case {
  claim accepts(result.mystery, result.truth)
  claim result.is_laid_out_truly()
  claim result.mystery.has_prints_ending_at_x()
  claim result.is_settled()
  claim needs_backward_step(result.mystery) and needs_crossings(result.mystery)

  var rng = random.stream(id.number, Int(id.level))
  loop {
    case = attempt(id, edit rng) else continue

    // Giving up any earlier would leave `rng` in another state, and change cases that are sound.
    if not case.mystery.has_prints_ending_at_x() { continue }
    if not accepts(case.mystery, case.truth) { panic("a night fits its own snow and evidence") }
    return case
  }
}

// Returns none if this try's night wouldn't make a good puzzle, as most don't.
fn attempt(id: CaseId, edit rng: Rng) -> Case? {
  claim if result is some(case) { case.is_laid_out_truly() and has_one_ending(case.mystery) }
  claim if result is some(case) {
    needs_backward_step(case.mystery) and needs_crossings(case.mystery)
  }

  level = id.level
  night = try invent(plot_for(level), edit rng)
  Night { people, missing, story } = night
  lines = lines_walked(story)
  if not (level.fewest_stretches <= lines.size <= level.most_stretches) { return none }
  if night.hiding_place() == missing.home { return none }
  if not people.all(person => story.any(step => step.moves(person))) { return none }

  field = try lay_out(lines, edit rng)
  if not (level.most_crossings / 2 < field.junctions.size <= level.most_crossings) { return none }

  snow = field.snow_after(story)
  var mystery = Mystery { people, missing, snow, evidence: [:absent(missing, missing.home)] }
  if (try endings_within(mystery, max_states)).size == 1 { return none }  // No clue would matter.
  settle(edit mystery, night, edit rng)
  drop_spare_clues(edit mystery)
  if not is_intriguing(mystery) { return none }
  Case { id, field, mystery, truth: story }
}

// Adds true clues, each of which refutes a rival story, until no story ends anywhere else.
fn settle(edit mystery: Mystery, night: Night, edit rng: Rng) {
  claim has_one_ending(mystery)

  var clues = true_clues(night)
  rng.shuffle(edit clues)
  loop {
    rivals = endings(mystery).filter(ending => ending.place != night.hiding_place())
    rival = rivals.first() else {
      prove always_ends_at(mystery, night.hiding_place())
      return
    }

    // Searching a house leaves the player nothing to deduce, so it's the last resort.
    clue = clues.first_where(clue => not clue.holds(rival.story))
    mystery.evidence.push(clue else :absent(night.missing, rival.place))
  }
}

// Leaves out those that would give the hiding place away.
fn true_clues(night: Night) -> List<Clue> {
  var clues = List<Clue>()
  for line in lines_walked(night.story) {
    clues.extend([:crisp(line), :doubled(line)])
    for person in night.people {
      is_giveaway = person == night.missing and line.touches(night.hiding_place())
      if not is_giveaway { clues.push(:dropped(person, line)) }
    }
  }

  for person in night.people.filter(person => person != night.missing) {
    clues.push(:unburdened(person))
    for place in Place.all { clues.push(:seen(person, place)) }
  }

  clues.filter(clue => clue.holds(night.story))
}

// A later clue can make an earlier one needless. The first, that the walker isn't home, always
// stays.
fn drop_spare_clues(edit mystery: Mystery) {
  claim if has_one_ending(old mystery) { has_one_ending(mystery) }

  for at in reverse 1..mystery.evidence.size {
    invariant if has_one_ending(old mystery) { has_one_ending(mystery) }

    clue = mystery.evidence.remove(at)
    found = endings(mystery)
    if found.size > 1 {
      mystery.evidence.insert(at, clue)
    } else {
      proof one_ending_at_most(mystery, found)
    }
  }
}

proof fn one_ending_at_most(mystery: Mystery, found: [Ending]) {
  require are_all(found, mystery, []), found.size <= 1
  claim has_one_ending(mystery)

  prove always_ends_at(mystery, found.first()?.place else :x)
}

// No story gets by without a backward step, and ignoring the crossings could mislead you.
fn is_intriguing(mystery: Mystery) -> Bool {
  claim if result { needs_backward_step(mystery) and needs_crossings(mystery) }

  all_crisp = mystery.snow.stretches.map(stretch => Clue.crisp(stretch.line))
  forward_only = Mystery { ..mystery, evidence: mystery.evidence + all_crisp }
  if not endings(forward_only).is_empty() { return false }

  // The search would have found any story with no backward step.
  prove every story: List<Step> {
    if fits(mystery, story) and every step in story { step.gait == :forward } {
      fits(forward_only, story)
    }
  }

  found = endings_within(mystery.without_crossings(), max_states) else return false
  prove if found.size > 1 {
    are_accepted([found[0], found[1]], mystery.without_crossings(), [])
  }

  found.size > 1
}
