import random { Rng }
import ./generator { Level }
import ./samples { ada, any_of, backs, bram, elopement, elopement_snow, walks }
import ./snow { leaves_crossing }
import ./story { lines_walked, whereabouts }
import ./village { Person, Place }

fn elopement_as(positions: [Int]) -> List<Step> { positions.map(at => elopement()[at]) }

test "a backward step waits for the track that it presses over" {
  expect put_in_order(elopement_as([0, 1, 4, 2, 3, 5]), elopement_snow().crossings)
    == :ordered(elopement_as([0, 1, 2, 4, 3, 5]))
}

test "a crossing doesn't count unless both of its stretches are trodden" {
  story = elopement_as(each([0, 1], [2, 3]))
  expect put_in_order(story, elopement_snow().crossings) == :ordered(story)
}

test "a step that's possible now waits if it would strand a carrier" {
  leaves = walks(ada, :inn, :mill)
  outing: List<Step> = [
    walks(bram, :forge, :inn),
    walks(bram, :inn, :oak, ada),
    backs(bram, :oak, :inn, ada),
  ]
  expect put_in_order([leaves] + outing, []) == :ordered(outing + [leaves])
}

test "crossings that go round in a ring are all listed, unless fewer clash" {
  story = cast.map(person => walks(person, person.home, Place.all[Int(person.villager)]))
  lines = lines_walked(story)
  ring = List.filled_by(4, at => Crossing { top: lines[at], under: lines[(at + 1) % 4] })
  expect put_in_order(story, ring) == :clashing(ring)

  shortcut = Crossing { top: lines[3], under: lines[1] }
  expect put_in_order(story, ring + [shortcut]) == :clashing([ring[1], ring[2], shortcut])
}

// With more, `fewest_clashing` would have too many lists to try.
expect Level.all.all(level => level.most_crossings <= 9)

// Those of these positions that hold their walker's first step.
fn first_of_each(story: [Step], left: [Int]) -> List<Int> {
  left.filter(at => left.all(other => other >= at or story[other].walker != story[at].walker))
}

// Every interleaving of these positions, with the lowest first.
fn interleavings(story: [Step], left: [Int]) -> List<List<Int>> {
  if left.is_empty() { return [[]] }
  first_of_each(story, left).flat_map(first => {
    interleavings(story, left.filter(at => at != first)).map(rest => [first] + rest)
  })
}

fn possible_steps_at_start(story: [Step]) -> Size {
  for at, step in story {
    if misstep(story[..at], step) is not none { return at }
  }

  story.size
}

// Writes out every order, and judges each one whole.
fn modeled(story: [Step], crossings: [Crossing]) -> Outcome {
  orders = interleavings(story, List.filled_by(story.size, at => at))
  stories = orders.map(order => order.map(at => story[at]))
  possible = stories.filter(told => possible_steps_at_start(told) == story.size)
  if possible.is_empty() {
    lengths = stories.map(told => possible_steps_at_start(told))
    most = lengths.max() else panic("a story is one of its own orders")
    best = lengths.find(most) else panic("it's one of them")
    return :stuck(first_of_each(story, orders[best][most..].sorted()))
  }

  lines = story.map(step => step.line())
  trodden = crossings.filter(crossing => lines.has(crossing.top) and lines.has(crossing.under))
  for told in possible {
    if trodden.all(crossing => leaves_crossing(told, crossing)) { return :ordered(told) }
  }

  var clashes = List<List<Int>>()
  for bits in 0..(1 << trodden.size) {
    chosen = List.filled_by(trodden.size, at => at).filter(at => (bits >> at) % 2 == 1)
    if possible.all(told => chosen.any(at => not leaves_crossing(told, trodden[at]))) {
      clashes.push(chosen)
    }
  }

  fewest = clashes.min_by(chosen => (chosen.size, chosen)) else panic("all of them clash")
  :clashing(fewest.map(at => trodden[at]))
}

// Few places, so that people often meet, and come back to where they were.
const spots: List<Place> = [:inn, :forge, :oak, :well]

const cast: List<Person> = [
  ada,
  bram,
  Person { villager: :cora, boot: 5, home: :inn },
  Person { villager: :finn, boot: 7, home: :oak },
]

// Most of its steps were possible as they were drawn, and the walkers are then mixed up.
fn random_story(edit rng: Rng) -> List<Step> {
  (people, length) = (rng.sample(cast, rng.between(2, 4)), rng.between(0, 9))
  var drawn = List<Step>()
  while drawn.size < length {
    walker = any_of(people, edit rng)
    var step = walks(walker, whereabouts(drawn, walker), any_of(spots, edit rng))
    if rng.chance(0.2) { step.from = any_of(spots, edit rng) }
    if rng.chance(0.6) { step.gait = :backward }
    if rng.chance(0.8) { step.rider = any_of(people, edit rng) }
    if step.from != step.to and (misstep(drawn, step) is none or rng.chance(0.005)) {
      drawn.push(step)
    }
  }

  var story = List<Step>()
  while not drawn.is_empty() {
    walker = any_of(people, edit rng)
    if drawn.find_where(step => step.walker == walker) is some(at) { story.push(drawn.remove(at)) }
  }

  story
}

fn random_crossings(story: [Step], edit rng: Rng) -> List<Crossing> {
  lines = lines_walked(story) + [Line { heel: :inn, toe: :oak }]
  var crossings = List<Crossing>()
  for _ in 0..rng.between(0, 9) {
    crossing = Crossing { top: any_of(lines, edit rng), under: any_of(lines, edit rng) }
    if crossing.top != crossing.under { crossings.push_unique(crossing) }
  }

  crossings
}

test "the search agrees with trying every order" {
  set_time_limit(120s)
  var rng = random.new(1), kinds = Map<Text, Int>()
  for _ in 0..3000 {
    story = random_story(edit rng)
    crossings = random_crossings(story, edit rng)
    outcome = put_in_order(story, crossings)
    expect (story, crossings, outcome) == (story, crossings, modeled(story, crossings))
    kinds.increment(match outcome {
      :ordered(order) => if order == story { "in order" } else { "reordered" }
      :stuck(_) => "stuck"
      :clashing(clash) => if clash.size == 1 { "one clashes" } else { "several clash" }
    })
  }

  expect kinds.size == 5 and kinds.all((_, times) => times >= 20)
}
