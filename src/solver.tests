import random
import ./judge { accepts }
import ./samples { ada, any_of, backs, bram, elopement, elopement_mystery, line, walks }
import ./snow { snow_left }
import ./story { Gait, misstep, whereabouts }

fn hiding_places(evidence: List<Clue>) -> List<Place> {
  endings(Mystery { ..elopement_mystery(), evidence }).map(ending => ending.place)
}

test "Ada could have been carried back out of the Mill, and stepped home" {
  expect hiding_places([]) == [:mill, :inn]
}

test "clues rule endings out" {
  expect hiding_places([:crisp(line(:oak, :mill))]) == [:mill]
  expect hiding_places([:doubled(line(:inn, :oak))]) == [:inn]
  expect hiding_places([:absent(ada, :mill)]) == [:inn]
  expect hiding_places([:seen(bram, :mill)]) == [:mill]
  expect hiding_places([:unburdened(bram)]) == []
  expect hiding_places([:dropped(ada, line(:forge, :well))]) == []  // They are shallow.
}

test "an opening is finished if it can be" {
  expect endings(elopement_mystery(), elopement()[..4])[0].story == elopement()

  back_too_soon = elopement()[..2] + [backs(ada, :x, :oak)]
  expect endings(elopement_mystery(), back_too_soon) == []
  expect endings(elopement_mystery(), [walks(ada, :inn, :mill)]) == []
}

// A crowded little world, in which two of the three people wear the same boots.
const crowd = [ada, bram, Person { villager: :cora, boot: 5, home: :mill }]
const corners: [Place; 4] = [:inn, :forge, :mill, :barn]

fn aimless_story(edit rng: random.Rng) -> List<Step> {
  var story = List<Step>()
  for _ in 0..60 {
    if story.size == 8 { break }
    walker = any_of(crowd, edit rng)
    step = Step {
      walker,
      from: whereabouts(story, walker),
      to: any_of(corners, edit rng),
      gait: if rng.chance(0.7) { :backward } else { :forward },
      rider: if rng.chance(0.6) { any_of(crowd, edit rng) } else { none },
    }

    if step.from != step.to and misstep(story, step) is none { story.push(step) }
  }

  story
}

fn mystery_around(story: [Step], edit rng: random.Rng) -> Mystery {
  lines = story.map(step => step.line())
  var crossed = List<(Line, Line)>(), clues = List<Clue>()
  for _ in 0..min(lines.size, 3) {
    (person, place) = (any_of(crowd, edit rng), any_of(corners, edit rng))
    (one, other) = (any_of(lines, edit rng), any_of(lines, edit rng))
    crossed.push((one, other))
    kinds: List<Clue> = [
      :crisp(one),
      :doubled(one),
      :dropped(person, one),
      :unburdened(person),
      :seen(person, place),
      :absent(person, place),
    ]
    clues.push(any_of(kinds, edit rng))
  }

  evidence = clues.filter(clue => clue.holds(story))
  Mystery { people: crowd, missing: ada, snow: snow_left(story, crossed), evidence }
}

test "no story's ending is missed, and every ending found is real" {
  for seed in 0..300 {
    var rng = random.new(seed)
    story = aimless_story(edit rng)
    mystery = mystery_around(story, edit rng)
    expect accepts(mystery, story)

    // Starting from each point of the story shows that none of them is given up as hopeless.
    for told in 0..=story.size {
      found = endings(mystery, story[..told])
      expect found.any(ending => ending.place == whereabouts(story, ada))
      for ending in found {
        expect accepts(mystery, ending.story) and whereabouts(ending.story, ada) == ending.place
      }
    }
  }
}

test "a search that gives up says so, and doesn't pass off part of the answer" {
  expect endings_within(elopement_mystery(), 3) is none
  if endings_within(elopement_mystery(), each(0..40)) is some(found) {
    expect found == endings(elopement_mystery())
  }
}
