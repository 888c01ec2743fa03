import ./samples { ada, backs, elopement, elopement_case }

// Bram can't have stepped back home, since that would have put his prints on top of Ada's.
expect deductions(elopement_case().mystery) == [
  "Somebody must have stepped backward in the prints on Oak→X.",
  "Bram must have carried someone.",
  "Bram must have ended the night in the Mill.",
]

test "a nudge continues a sound story, and finds where another goes wrong" {
  mystery = elopement_case().mystery
  story = elopement()
  expect nudge(mystery, story[..4])
    == "Nothing is wrong so far. This could come next: Ada steps back from X to the Oak."
  expect nudge(mystery, story) == "Your story is complete. Type \"submit\"."
  expect nudge(mystery, story[..2] + [backs(ada, :x, :oak)] + story[2..4])
    .starts_with("Your story goes astray at step 3.")
}
