import random
import ./generator { Case, CaseId, Level, generate }
import ./samples { ada, backs, bram, elopement, elopement_case, line, walks }
import ./sentences { read }
import ./snow { snow_left }
import ./story { Gait, misstep }
import ./words { split }

// Bram can't have stepped back home, since that would have put his prints on top of Ada's.
expect deductions(elopement_case().mystery) == [
  "Somebody must have stepped backward in the prints on Oak→X.",
  "Bram must have carried someone.",
  "Bram must have ended the night in the Mill.",
]

test "a nudge continues a sound story, and finds where another goes wrong" {
  mystery = elopement_case().mystery
  story = elopement()
  expect nudge(mystery, story[..4])
    == "Nothing is wrong so far. This could come next: Ada steps back from X to the Oak."
  expect nudge(mystery, story) == "Your story is complete. Type \"submit\"."
  expect nudge(mystery, story[..2] + [backs(ada, :x, :oak)] + story[2..4])
    .starts_with("Your story goes astray at step 3.")
}

test "a hint is true of what happened, and never says where the missing walker is" {
  set_time_limit(120s)
  Case { mystery, truth, .. } = generate(CaseId { level: each(Level.all), number: each(2, 3) })
  var true_sentences = List<Text>()
  for step in truth {
    if step.rider is not none {
      true_sentences.push("{step.walker} must have carried someone.")
    }

    if step.gait == :backward {
      true_sentences.push("Somebody must have stepped backward in the prints on {step.line()}.")
    }
  }

  for person in mystery.people.filter(person => person != mystery.missing) {
    true_sentences.push("{person} must have ended the night in {whereabouts(truth, person)}.")
  }

  hints = deductions(mystery)
  expect not hints.is_empty() and hints.all(hint => true_sentences.has(hint))
}

// Both start at the Inn in the same boots, so either could have carried the other to the Mill.
fn twins(evidence: List<Clue>) -> Mystery {
  snow = snow_left([walks(cora, :inn, :mill, ada)], [])
  Mystery { people: [ada, cora], missing: ada, snow, evidence: evidence + [:absent(ada, :inn)] }
}

const cora = Person { ..ada, villager: :cora }

test "a hint doesn't guess between people who wear the same size" {
  expect deductions(twins([])) == []
  expect deductions(twins([:unburdened(ada), :crisp(line(:inn, :mill))]))
    == ["Cora must have carried someone.", "Cora must have ended the night in the Mill."]
}

test "typing in each nudge solves a case, and a step that's told twice is pointed out" {
  set_time_limit(120s)
  Case { mystery, truth, .. } = generate(CaseId { level: each(Level.all), number: 2 })
  var story = List<Step>()
  while nudge(mystery, story).cut_text("This could come next: ").1 is some(sentence) {
    story.extend(read(split(sentence), mystery, Place.all, story))
    expect story.size <= truth.size  // Nudges take a shortest way.
  }

  expect accepts(mystery, story)
  for at, step in truth {
    expect nudge(mystery, truth[..=at] + truth[at..])
      == "Your story goes astray at step {at + 2}. This can't come there: {tell(step)}"
  }
}

test "a nudge about one person doesn't offer a step that has to wait for someone else's" {
  mystery = elopement_case().mystery
  story = elopement()

  // Ada's way back lies on top of Bram's first stretch.
  expect nudge(mystery, story[..2], ada)
    == "Nothing is wrong so far, but I have no step to offer for Ada."
  expect nudge(mystery, story[..3], ada)
    == "Nothing is wrong so far. This could come next: Ada steps back from X to the Oak."

  // Bram can't pick her up until she's back, and then the step is his and not hers.
  expect advice_about(mystery, story[..4], bram) == :no_step_for(bram)
  expect advice_about(mystery, story[..5], bram) == :go_on(story[5])
  expect advice_about(mystery, story[..5], ada) == :no_step_for(ada)
}

test "a story that's astray or complete gets the plain nudge, whoever is asked about" {
  mystery = elopement_case().mystery
  story = each(elopement(), elopement()[..2] + [backs(ada, :x, :oak)])
  expect nudge(mystery, story, each(ada, bram)) == nudge(mystery, story)
}

// Tries every place, gait and rider, and gives the length of the shortest story after each step.
fn ways_on(mystery: Mystery, story: [Step], walker: Person) -> Map<Step, Int> {
  var riders: List<Person?> = [none], ways = Map<Step, Int>()
  for person in mystery.people { riders.push(person) }
  for to in Place.all {
    for gait in Gait.all {
      for rider in riders {
        step = Step { walker, from: whereabouts(story, walker), to, gait, rider }
        if misstep(story, step) is none
            and shortest_completion(mystery, story + [step]) is some(whole) {
          ways[step] = whole.size
        }
      }
    }
  }

  ways
}

// Asks about everyone, and returns every step that could come next, on a shortest way or not.
fn expect_shortest_ways(mystery: Mystery, story: [Step]) -> List<Step> {
  plain = advice(mystery, story)
  fewest = shortest_completion(mystery, story)?.size
  var sound = List<Step>()
  for walker in mystery.people {
    ways = ways_on(mystery, story, walker)
    sound.append(ways.keys())
    given = advice_about(mystery, story, walker)
    if plain is :go_on(step) and step.walker == walker { expect given == plain }
    if accepts(mystery, story) {
      expect given == :submit
    } else if ways.any((_, size) => size == fewest) {
      expect given is :go_on(step) and ways.get(step) == fewest
    } else {
      expect given == :no_step_for(walker)
    }
  }

  sound
}

test "a nudge about one person starts a shortest way, and the plain nudge's if it can" {
  set_time_limit(120s)
  Case { mystery, truth, .. } = generate(CaseId { level: each(Level.all), number: each(2, 3) })
  for told in 0..truth.size { _ = expect_shortest_ways(mystery, truth[..told]) }
}

test "nudges go on by a shortest way from wherever a player has wandered" {
  set_time_limit(120s)
  number = each(0..20)
  mystery = generate(CaseId { level: :easy, number: u32(number) }).mystery
  var rng = random.new(number), story = List<Step>()
  for _ in 0..16 {
    story.push(rng.choice(expect_shortest_ways(mystery, story)) else break)
  }
}
