// The story that the player is writing.
import ./story { Step }
import ./village { Person }

// The steps from position `start` up to, but not including, `end`.
pub data Span { start: Size, end: Size } where start < end

// A change that the player can make to the steps that they've told.
pub type Change =
  | insert(List<Step>, at: Size)
  | erase(Span)
  | erase_walker(Person)
  | move(Span, to: Size)
  | clear

// At `start`, the `removed` steps were replaced by `added` others.
data Revision { start: Size, added: Size, removed: List<Step> }

pub type Notebook { pub readonly steps: List<Step> = [], history: List<Revision> = [] }
  // Every revision can be taken back.
  claim @drafts().size == @history.size

// The earlier versions of the story that undo goes back through, with the oldest first.
pub spec fn Notebook.drafts(self) -> [[Step]] { drafts_before(@steps, @history) }

spec fn drafts_before(steps: [Step], history: [Revision]) -> [[Step]] {
  claim result.size <= history.size

  Revision { start, added, removed } = history.last() else return []
  if start + added > steps.size { return [] }
  draft = steps[..start] + removed + steps[start + added..]
  drafts_before(draft, history[..history.size - 1]) + [draft]
}

// The story as it was is now the latest draft, unless nothing has changed.
pub spec fn Notebook.remembers(self, before: Notebook) -> Bool {
  @drafts()
    == if @steps == before.steps { before.drafts() } else { before.drafts() + [before.steps] }
}

pub fn Notebook.new() -> Notebook {
  claim result.steps.is_empty() and result.drafts().size == 0

  Notebook {}
}

pub fn Notebook.add(edit self, steps: [Step]) {
  claim @steps == old @steps + steps
  claim @remembers(old self)

  @revise(@steps.size, @steps.size, steps)
}

pub fn Notebook.apply(edit self, change: Change) {
  match change {
    :insert(steps, at) => @insert(steps, at)
    :erase(span) => @erase(span)
    :erase_walker(walker) => @erase_walker(walker)
    :move(span, to) => @move(span, to)
    :clear => @clear()
  }
}

// Puts the steps just before the one that's now at position `at`.
pub fn Notebook.insert(edit self, steps: [Step], at: Size) {
  require at <= @steps.size
  claim @steps == (old @steps)[..at] + steps + (old @steps)[at..]
  claim @remembers(old self)

  @revise(at, at, steps)
}

pub fn Notebook.erase(edit self, span: Span) {
  require span.end <= @steps.size
  claim @steps == (old @steps)[..span.start] + (old @steps)[span.end..]
  claim @remembers(old self)

  @revise(span.start, span.end, [])
}

// The steps in which they're carried stay.
pub fn Notebook.erase_walker(edit self, walker: Person) {
  claim @steps == (old @steps).filter(step => step.walker != walker)
  claim @remembers(old self)

  @revise(0, @steps.size, @steps.filter(step => step.walker != walker))
}

// Moves the steps to just before the one that's now at position `to`.
pub fn Notebook.move(edit self, span: Span, to: Size) {
  require span.end <= @steps.size, to <= @steps.size
  claim is_permutation(@steps, old @steps)
  claim @steps == moved(old @steps, span, to)
  claim @remembers(old self)

  Span { start, end } = span
  if to < start {
    @revise(to, end, @steps[start..end] + @steps[to..start])
  } else if to > end {
    @revise(start, to, @steps[end..to] + @steps[start..end])
  }
}

// Lifts the span out, and puts it back after those of the other steps that came before `to`.
pub spec fn moved(steps: [Step], span: Span, to: Size) -> [Step] {
  require span.end <= steps.size, to <= steps.size

  others = steps[..span.start] + steps[span.end..]
  earlier = min(to, span.start) + max(to - span.end, 0)
  others[..earlier] + steps[span.start..span.end] + others[earlier..]
}

pub fn Notebook.reorder(edit self, order: [Step]) {
  claim @steps == order
  claim @remembers(old self)

  @revise(0, @steps.size, order)
}

pub fn Notebook.clear(edit self) {
  claim @steps.is_empty()
  claim @remembers(old self)

  @revise(0, @steps.size, [])
}

// Returns false if there's no change left to undo.
pub fn Notebook.undo(edit self) -> Bool {
  claim result == ((old self).drafts().size > 0)
  claim if result { @drafts() + [@steps] == (old self).drafts() } else { self == old self }

  Revision { start, added, removed } = @history.pop() else return false
  @steps = spliced(@steps, start, start + added, removed)
  true
}

fn Notebook.revise(edit self, start: Size, end: Size, steps: [Step]) {
  require start <= end <= @steps.size
  claim @steps == (old @steps)[..start] + steps + (old @steps)[end..]
  claim @remembers(old self)

  if steps == @steps[start..end] { return }
  @history.push(Revision { start, added: steps.size, removed: @steps[start..end] })
  @steps = spliced(@steps, start, end, steps)
}

fn spliced(story: [Step], start: Size, end: Size, steps: [Step]) -> List<Step> {
  story[..start] + steps + story[end..]
}
