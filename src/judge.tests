import ./samples { ada, backs, bram, elopement, elopement_mystery, line, walks }

fn judged(story: [Step]) -> Verdict { verdict(elopement_mystery(), story) }

test "the true story is accepted, and so is another order that the snow allows" {
  var story = elopement()
  expect accepts(elopement_mystery(), story)
  story.swap(1, 2)
  expect accepts(elopement_mystery(), story)
}

test "an empty story explains nothing" {
  expect judged([]).unexplained == elopement_mystery().snow.stretches
  expect not judged([]).is_clean()
}

test "a walk over clean snow is invented" {
  found = judged(elopement() + [walks(ada, :mill, :inn)])
  expect found.invented == [Stretch { line: line(:mill, :inn), boot: 5, depth: :shallow }]
  expect not found.is_clean()
}

test "deep prints need someone carried" {
  found = judged(elopement()[..5] + [walks(bram, :oak, :mill), backs(ada, :oak, :inn)])
  expect found.unexplained == [Stretch { line: line(:oak, :mill), boot: 9, depth: :deep }]
  expect found.invented == [Stretch { line: line(:oak, :mill), boot: 9, depth: :shallow }]
}

test "the right routes in the wrong order fail at the crossing" {
  var story = elopement()
  story.insert(2, story.remove(4))
  expect judged(story).out_of_order == elopement_mystery().snow.crossings
  expect not judged(story).is_clean()
}

test "nobody can be carried off before they've arrived" {
  var story = elopement()
  story.swap(4, 5)
  expect judged(story).impossible == [4, 5]
}

test "the field is empty at dawn" { expect judged(elopement()[..5]).outdoors == [ada, bram] }

test "a story has to agree with the evidence" {
  mystery = Mystery { ..elopement_mystery(), evidence: [:unburdened(ada), :unburdened(bram)] }
  expect verdict(mystery, elopement()).contradicted == [:unburdened(bram)]
  expect not accepts(mystery, elopement())
}

test "a story can't bring in someone new" {
  expect not accepts(Mystery { ..elopement_mystery(), people: [ada] }, elopement())
}
