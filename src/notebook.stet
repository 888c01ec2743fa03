// The story that the player is writing.
import ./story { Step }

// The steps from position `start` up to, but not including, `end`.
pub data Span { start: Size, end: Size } where start < end

pub type Notebook { pub readonly steps: List<Step> = [], drafts: List<List<Step>> = [] }

pub fn Notebook.new() -> Notebook { Notebook {} }

pub fn Notebook.add(edit self, steps: [Step]) { @revise(@steps + steps) }

pub fn Notebook.erase(edit self, span: Span) {
  require span.end <= @steps.size

  @revise(@steps[..span.start] + @steps[span.end..])
}

// Moves the steps to just before the one that's now at position `to`.
pub fn Notebook.move(edit self, span: Span, to: Size) {
  require span.end <= @steps.size, to <= @steps.size
  claim is_permutation(@steps, old @steps)

  Span { start, end } = span
  if to < start {
    @revise(@steps[..to] + @steps[start..end] + @steps[to..start] + @steps[end..])
  } else if to > end {
    @revise(@steps[..start] + @steps[end..to] + @steps[start..end] + @steps[to..])
  }
}

pub fn Notebook.clear(edit self) { @revise([]) }

// Returns false if there's no change left to undo.
pub fn Notebook.undo(edit self) -> Bool {
  @steps = @drafts.pop() else return false
  true
}

fn Notebook.revise(edit self, take steps: List<Step>) {
  if steps != @steps { @drafts.push(replace(edit @steps, steps)) }
}
