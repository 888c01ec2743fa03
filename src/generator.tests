import ./drawing { draw }
import ./map_reader { expect_map_shows }
import ./snow { Crossing, depth_left, leaves_crossing }
import ./story { misstep, whereabouts }
import ./survey { briefing }
import ./telling { tell_from }
import ./village { Person }

test "a case is settled, needs each of its clues, and is shown truly on its map" {
  set_time_limit(120s)
  Case { field, mystery, truth, .. } =
    generate(CaseId { level: each(Level.all), number: each(1, 2) })
  expect endings(mystery).map(ending => ending.place) == [whereabouts(truth, mystery.missing)]
  for at in 1..mystery.evidence.size {
    var weaker = copy mystery
    _ = weaker.evidence.remove(at)
    expect endings(weaker).size > 1
  }

  expect truth.any(step => step.gait == :backward) and truth.any(step => step.rider is not none)
  expect_map_shows(draw(field, mystery.snow), mystery.snow)
}

test "the same number gives the same case, and the next gives another" {
  case = generate(CaseId { level: :easy, number: 7 })
  expect generate(case.id) == case
  expect generate(CaseId { level: :easy, number: 8 }).mystery != case.mystery
}

test "the footprints end at X in hard case 29" {
  set_time_limit(120s)
  Mystery { missing, snow, .. } = generate(CaseId { level: :hard, number: 29 }).mystery
  lines =
    snow.stretches.filter(stretch => stretch.boot == missing.boot).map(stretch => stretch.line)
  expect lines.count(line => line.toe == :x) > lines.count(line => line.heel == :x)
}

const golden = embed "golden/"

// Players pass case numbers on, so only the wording in these files may ever change.
test "a case is the one that its level and number have always given" {
  set_time_limit(120s)
  (level, number) = each((Level.easy, 11), (Level.medium, 1), (Level.hard, 1))
  Case { field, mystery, truth, .. } = generate(CaseId { level, number: u32(number) })
  facts = briefing(mystery).cut_text("\n\n").1 else panic("the facts follow the scene")
  pinned = golden.first_where(file => file.0 == "{level}-{number}.txt") else panic("it's pinned")
  expect "{facts}\n\n{draw(field, mystery.snow)}\n\n{tell_from(truth, 0)}\n"
    == pinned.1.utf8_lossy()
}

fn next_steps(mystery: Mystery, story: [Step]) -> List<Step> {
  var steps = List<Step>(), riders: List<Person?> = [none]
  for person in mystery.people { riders.push(person) }
  for walker in mystery.people {
    from = whereabouts(story, walker)
    for stretch in mystery.snow.stretches.filter(stretch => stretch.boot == walker.boot) {
      line = stretch.line
      for rider in riders.filter(rider => rider is none or stretch.depth == :deep) {
        if line.heel == from { steps.push(Step { walker, from, to: line.toe, rider }) }
        if line.toe == from {
          steps.push(Step { walker, from, to: line.heel, gait: :backward, rider })
        }
      }
    }
  }

  steps.filter(step => misstep(story, step) is none)
}

// A slow model of the solver. It gives up on no story, and asks the judge about each. It only skips
// one that leaves everything just as an earlier one did.
fn accepted_endings(mystery: Mystery) -> Set<Place> {
  var pending: List<List<Step>> = [[]]
  var seen = Set<(List<Place>, List<Bool>)>()
  var found = Set<Place>()
  while pending.pop() is some(story) {
    var facts = mystery.evidence.map(clue => clue.holds(story))
    for crossing in mystery.snow.crossings { facts.push(leaves_crossing(story, crossing)) }
    for stretch in mystery.snow.stretches {
      facts.push(depth_left(story, stretch.line) == :deep)
      maker = story.first_where(step => step.line() == stretch.line)?.walker
      for person in mystery.people { facts.push(maker == person) }
    }

    if not seen.add((mystery.people.map(person => whereabouts(story, person)), facts)) { continue }
    if accepts(mystery, story) { _ = found.add(whereabouts(story, mystery.missing)) }
    for step in next_steps(mystery, story) { pending.push(story + [step]) }
  }

  found
}

test "the judge accepts no story that ends anywhere else" {
  set_time_limit(120s)
  case = generate(CaseId { level: :easy, number: u32(each(0..12)) })
  expect accepted_endings(case.mystery) == Set.of([whereabouts(case.truth, case.mystery.missing)])
}

test "nor does it in a larger case" {
  set_time_limit(5m)
  case = generate(CaseId { level: each(Level.medium, Level.hard), number: 1 })
  expect accepted_endings(case.mystery) == Set.of([whereabouts(case.truth, case.mystery.missing)])
}
