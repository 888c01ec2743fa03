import ./samples { ada, backs, bram, elopement, elopement_snow, line, walks }

const crossed = [(line(:forge, :well), line(:oak, :x))]

test "a story leaves a stretch for each forward step, and carrying makes it deep" {
  expect snow_left(elopement(), crossed) == elopement_snow()
}

test "the later walker lies on top until the earlier one steps back" {
  expect snow_left(elopement()[..4], crossed).crossings
    == [Crossing { top: line(:forge, :well), under: line(:oak, :x) }]
}

test "carrying someone backward deepens prints that were shallow" {
  story = [walks(bram, :forge, :inn), backs(bram, :inn, :forge, ada)]
  expect stretches_left(story) == [Stretch { line: line(:forge, :inn), boot: 9, depth: :deep }]
}

test "an empty story leaves clean snow" {
  expect snow_left([], crossed) == Snow { stretches: [], crossings: [] }
}
