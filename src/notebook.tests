import ./samples { elopement }

fn filled() -> Notebook { Notebook { steps: elopement() } }

fn order_after_move(to: Size) -> List<Int> {
  var notebook = filled()
  notebook.move(Span { start: 2, end: 4 }, to)
  notebook.steps.filter_map(step => elopement().find(step))
}

expect order_after_move(0) == [2, 3, 0, 1, 4, 5]
expect order_after_move(each(2, 3, 4)) == [0, 1, 2, 3, 4, 5]
expect order_after_move(6) == [0, 1, 4, 5, 2, 3]

test "each change can be undone" {
  var notebook = filled()
  notebook.add(elopement()[..1])
  notebook.move(Span { start: 2, end: 4 }, each(1, 7))
  expect notebook.undo() and notebook.undo() and notebook.steps == elopement()

  notebook.erase(Span { start: 0, end: 2 })
  notebook.clear()
  expect notebook.undo() and notebook.steps == elopement()[2..]
  expect notebook.undo() and notebook.steps == elopement()
  expect not notebook.undo()
}
