import ./samples { ada, line }

// A clue is only as true as its words.
test clue_text {
  :crisp(line(:oak, :x))        => "The prints on Oak→X have crisp edges: nobody stepped back in them."
  :doubled(line(:oak, :x))      => "The prints on Oak→X have doubled heels: somebody stepped back in them."
  :dropped(ada, line(:oak, :x)) => "Ada's red mitten lies halfway along Oak→X: Ada passed that way, on foot or carried."
  :unburdened(ada)              => "Ada has an arm in a sling, and can't have carried anyone."
  :seen(ada, :mill)             => "Ada was seen at a window of the Mill at dawn."
  :absent(ada, :mill)           => "You have searched the Mill, and Ada isn't there."
}
