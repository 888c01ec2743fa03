import ./samples { ada, bram, elopement, line }

test "true clues hold" {
  clue: Clue = each(
    :crisp(line(:inn, :oak)),
    :doubled(line(:oak, :x)),
    :dropped(ada, line(:oak, :x)),
    :dropped(ada, line(:oak, :mill)),
    :unburdened(ada),
    :seen(bram, :mill),
    :absent(ada, :inn),
  )
  expect clue.holds(elopement())
}

test "false clues don't" {
  clue: Clue = each(
    :crisp(line(:oak, :x)),
    :doubled(line(:inn, :oak)),
    :dropped(bram, line(:oak, :x)),
    :unburdened(bram),
    :seen(bram, :forge),
    :absent(ada, :mill),
  )
  expect not clue.holds(elopement())
}
