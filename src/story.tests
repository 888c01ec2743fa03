import ./samples { ada, backs, bram, elopement, walks }

test "people stay at home until they walk or are carried" {
  expect whereabouts([], ada) == :inn
  expect whereabouts(elopement()[..4], ada) == :x
  expect whereabouts(elopement(), ada) == :mill
}

test "each step of a possible night can follow those before it" {
  story = elopement()
  for at, step in story { expect misstep(story[..at], step) is none }
}

test "nobody sets out or is picked up where they aren't" {
  expect misstep([], walks(ada, :oak, :x)) == :elsewhere(ada)
  expect misstep(elopement()[..4], walks(bram, :oak, :mill, ada)) == :elsewhere(ada)
  expect misstep([], walks(ada, :inn, :oak, ada)) == :carries_self
}

test "stepping backward needs your own prints, pointing the right way" {
  expect misstep([], backs(ada, :inn, :oak)) == :not_own_prints
  expect misstep(elopement()[..4], backs(bram, :oak, :inn)) == :not_own_prints
  expect misstep(elopement()[..5], backs(ada, :oak, :x)) == :not_own_prints
}

test "walking a stretch again would leave a second line of prints" {
  expect misstep(elopement()[..5], walks(each(ada, bram), :oak, :x)) == :second_line
}
