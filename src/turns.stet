// Notices a sentence that turns around, such as "Ada walks to X and back to the Oak".
//
// One word for going backward makes every step of a sentence backward. So a sentence that turns
// around has to be refused, or its way out would be written down as backward too.
import ./words { Typed, joins_parts, means_backward }

// `step_count` is how many steps the whole sentence tells. Its opening is all that comes before the
// first word for going backward after the verb, and `walks_forward` says whether an opening would
// tell a forward step by itself.
pub fn turns_around(typed: Typed, step_count: Size, walks_forward: fn(Typed) -> Bool) -> Bool {
  require typed.words.size >= 2

  turn = 2 + (typed.words[2..].find_where(means_backward) else return false)
  ends_with_back(typed)
    or joins_on_a_way_back(typed, turn, walks_forward)
    or (not has_adverb_for_each_step(typed, turn, step_count)
      and goes_back_after_a_route(typed, turn, walks_forward))
}

// As in "Ada walks to X and back", or "Ada backs to the Oak and back". With no place after it,
// "back" means "back again", so it's a turn whichever way the sentence set out.
fn ends_with_back(typed: Typed) -> Bool { typed.words.last() == "back" }

// As in "Ada walks to X and then backward". What follows "and" or "then" is a new part of the walk,
// so that word can't be describing the step before it, whatever the commas.
//
// The opening is read with its arrows. So "Ada walks from Inn→Oak, from Oak→X" counts as a way out,
// though its second "from" makes it no route.
fn joins_on_a_way_back(typed: Typed, turn: Size, walks_forward: fn(Typed) -> Bool) -> Bool {
  require turn <= typed.words.size

  for at in 1..typed.words.size {
    if joins_parts(typed.words[at - 1]) and means_backward(typed.words[at]) {
      return walks_forward(typed.first(turn))
    }
  }

  false
}

// As in "Ada walks to X, back to the Oak", which has told a forward route by the time that it
// mentions going backward.
//
// Here the opening is read without its arrows, as a route, and that changes answers. "Ada walks
// from Inn→Oak, from Oak→X, back Oak→X" opens with no route, so it's read as all backward. "Ada
// walks X→X, back to the Oak" opens with no stretch but does with a route, so it's a turn.
fn goes_back_after_a_route(typed: Typed, turn: Size, walks_forward: fn(Typed) -> Bool) -> Bool {
  require turn <= typed.words.size

  walks_forward(Typed { words: typed.words[..turn] })
}

// "Ada walks to the Oak backward, to X backward" also opens with a forward route, but it's no turn,
// since each adverb describes the step before it. That needs one for every step, with the last at
// the very end: in "to the Oak, to X backward", the step to the Oak has none, and goes forward.
fn has_adverb_for_each_step(typed: Typed, turn: Size, step_count: Size) -> Bool {
  require 0 < turn < typed.words.size

  // The count is right in "to X, back to the Oak backward" too, but both words go with one step.
  opens_a_part = typed.pauses_before(turn) and not typed.pauses_before(turn + 1)
  ends_in_adverb = typed.words.last() == "backward" or typed.words.last() == "backwards"
  ends_in_adverb and typed.words.count(means_backward) == step_count and not opens_a_part
}
