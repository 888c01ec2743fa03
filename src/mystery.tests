import ./samples { ada, bram, elopement, elopement_mystery, line }
import ./snow { Stretch }

test "true clues hold" {
  clue: Clue = each(
    :crisp(line(:inn, :oak)),
    :doubled(line(:oak, :x)),
    :dropped(ada, line(:oak, :x)),
    :dropped(ada, line(:oak, :mill)),
    :unburdened(ada),
    :seen(bram, :mill),
    :absent(ada, :inn),
  )
  expect clue.holds(elopement())
}

test "false clues don't" {
  clue: Clue = each(
    :crisp(line(:oak, :x)),
    :doubled(line(:inn, :oak)),
    :dropped(bram, line(:oak, :x)),
    :unburdened(bram),
    :seen(bram, :forge),
    :absent(ada, :mill),
  )
  expect not clue.holds(elopement())
}

test "a mystery can't repeat a person or a line, or sight a stranger" {
  mystery = Mystery { ..elopement_mystery(), evidence: [:seen(bram, :mill)] }
  expect mystery.is_well_formed()
  expect not Mystery { ..mystery, people: [ada, bram, ada] }.is_well_formed()
  expect not Mystery { ..mystery, people: [ada] }.is_well_formed()

  var walked_twice = copy mystery
  walked_twice.snow.stretches.push(Stretch { line: line(:inn, :oak), boot: 9, depth: :shallow })
  expect not walked_twice.is_well_formed()
}
