// The story that the player is writing.
import ./story { Step }

// The steps from position `start` up to, but not including, `end`.
pub data Span { start: Size, end: Size } where start < end

// At `start`, the `removed` steps were replaced by `added` others.
data Revision { start: Size, added: Size, removed: List<Step> }

pub type Notebook { pub readonly steps: List<Step> = [], history: List<Revision> = [] }

pub fn Notebook.new() -> Notebook { Notebook {} }

pub fn Notebook.add(edit self, steps: [Step]) { @revise(@steps.size, @steps.size, steps) }

pub fn Notebook.erase(edit self, span: Span) {
  require span.end <= @steps.size

  @revise(span.start, span.end, [])
}

// Moves the steps to just before the one that's now at position `to`.
pub fn Notebook.move(edit self, span: Span, to: Size) {
  require span.end <= @steps.size, to <= @steps.size
  claim is_permutation(@steps, old @steps)

  Span { start, end } = span
  if to < start {
    @revise(to, end, @steps[start..end] + @steps[to..start])
  } else if to > end {
    @revise(start, to, @steps[end..to] + @steps[start..end])
  }
}

pub fn Notebook.clear(edit self) { @revise(0, @steps.size, []) }

// Returns false if there's no change left to undo.
pub fn Notebook.undo(edit self) -> Bool {
  Revision { start, added, removed } = @history.pop() else return false
  @splice(start, start + added, removed)
  true
}

fn Notebook.revise(edit self, start: Size, end: Size, steps: [Step]) {
  if steps == @steps[start..end] { return }
  @history.push(Revision { start, added: steps.size, removed: @steps[start..end] })
  @splice(start, end, steps)
}

fn Notebook.splice(edit self, start: Size, end: Size, steps: [Step]) {
  @steps = @steps[..start] + steps + @steps[end..]
}
