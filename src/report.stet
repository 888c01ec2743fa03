// Writes the pages about the player's story: its steps, its verdict, its sketch and its order.
import ./drawing { draw }
import ./generator { Case }
import ./judge { Verdict, fits, verdict }
import ./mystery { Mystery }
import ./ordering { Outcome, can_be_ordered, is_clash, max_steps }
import ./prose { bullets, clue_text, paragraph, prints, series }
import ./snow { Crossing, Snow, Stretch }
import ./story { Line, Step, lines_walked, misstep, whereabouts }
import ./telling { tell_all, tell_numbered }
import ./village { Person, Place }

pub fn listing(story: [Step], people: [Person]) -> Text {
  if story.is_empty() { "Your story is empty." } else { tell_all(story, people) }
}

pub fn on_story(mystery: Mystery, story: [Step]) -> Text {
  found = verdict(mystery, story)
  if found.is_clean() { acceptance(mystery, story) } else { refusal(mystery, story, found) }
}

fn acceptance(mystery: Mystery, story: [Step]) -> Text {
  proved require fits(mystery, story)

  "SOLVED. Your story leaves this very snow, print for print.\n\n{discovery(mystery, story)}"
}

pub fn discovery(mystery: Mystery, story: [Step]) -> Text {
  house = whereabouts(story, mystery.missing)
  scene = scene_in(house) else panic("an accepted story ends indoors")
  paragraph("You knock at {house}, and there is {mystery.missing}, {scene}.")
    + "\n\nType \"new\" for another case, or \"new medium\" or \"new hard\"."
}

table scene_in(place: Place) -> Str? {
  :barn  => "asleep in the straw beside a lamb that was born at three"
  :dairy => "behind the churns, with what's left of the prize cheese"
  :forge => "sooty to the elbows, and putting the last shine on a wedding ring"
  :hall  => "up a ladder, hanging garlands for a party that you weren't to know about"
  :inn   => "in the back room, with a packed bag and a ticket for the morning coach"
  :lodge => "with both feet in a basin of hot water, counting the winnings of a bet"
  :mill  => "white with flour, and hiding from an aunt who has come to stay"
  else   => none
}

fn refusal(mystery: Mystery, story: [Step], found: Verdict) -> Text {
  proved require not fits(mystery, story)

  // The snow that an impossible story would leave isn't worth comparing.
  flaws = found.strangers.map(step => "Someone on {step.line()} isn't in this case.")
    + found.impossible.map(at => "Step {at + 1}: {why_impossible(story[..at], story[at])}")
  if not flaws.is_empty() { return "That can't have happened.\n{bullets(flaws)}" }

  differences = snow_differences(mystery.snow, story, found)
  if not differences.is_empty() {
    return "That would leave different snow.\n{bullets(differences)}"
  }

  loose_ends = found.outdoors.map(person => {
    "{person} is left out at {whereabouts(story, person)}, but everyone is under a roof by dawn."
  }) + found.contradicted.map(clue_text)

  "The snow matches, but the rest doesn't.\n{bullets(loose_ends)}"
}

fn why_impossible(earlier: [Step], step: Step) -> Text {
  reason = misstep(earlier, step) else panic("the judge found this step impossible")
  match reason {
    :elsewhere(person) => "{person} is at {whereabouts(earlier, person)} then, not at {step.from}."
    :carries_self => "it takes two for one to be carried."
    :not_own_prints => "{step.walker} hasn't left prints on {step.line()} to step back in."
    :second_line => "{step.line()} has been walked already, and that would leave a second track."
  }
}

fn snow_differences(real: Snow, story: [Step], found: Verdict) -> List<Text> {
  walked = lines_walked(story)
  var differences = found.invented.map(stretch => why_invented(real, stretch))
  for crossing in found.out_of_order {
    if walked.has(crossing.top) { differences.push(why_out_of_order(story, crossing)) }
  }

  // These are sorted, since the snow's own order is the order that they were walked in.
  untrodden = found.unexplained.filter(stretch => not walked.has(stretch.line))
  names = untrodden.map(stretch => "{stretch.line}").sorted()
  if not names.is_empty() {
    differences.push("Nobody has made the prints on {series(names)}.")
  }

  differences
}

fn why_invented(real: Snow, left: Stretch) -> Text {
  truth: Text = if real.stretch_on(left.line) is some(stretch) {
    "the snow has {prints(stretch)}"
  } else if real.stretch_on(left.line.reversed()) is not none {
    "the prints there point the other way"
  } else {
    "the snow has no such track"
  }

  "Your story leaves {prints(left)} on {left.line}, but {truth}."
}

fn why_out_of_order(story: [Step], crossing: Crossing) -> Text {
  Crossing { top, under } = crossing
  "{top} lies on top of {under}, but your step {last_number(story, under)} treads {under} later."
}

// The number of the last step on this line.
fn last_number(story: [Step], line: Line) -> Int {
  1 + (story.find_last_where(step => step.line() == line) else panic("the story treads it"))
}

pub fn sketch(case: Case, story: [Step]) -> Text {
  left = case.field.snow_after(story)
  "{draw(case.field, left)}\n\n{paragraph(sketch_caption(case.mystery.snow, left))}"
}

// Names what can't be drawn. The map has room for just one track, and only where the real snow has
// one.
fn sketch_caption(real: Snow, left: Snow) -> Text {
  var times_walked = Map<Line, Int>()
  for stretch in left.stretches { times_walked.increment(stretch.line) }

  var strays = List<Text>(), repeats = List<Text>()
  for line, times in times_walked {
    if real.stretch_on(line) is none {
      strays.push("{line}")
    } else if times > 1 {
      repeats.push("{line}")
    }
  }

  var caption = "This is the snow that your story would leave. Nobody has walked the dotted tracks."
  if not strays.is_empty() {
    caption.add(" It also leaves {series(strays)}, where the map has no such track.")
  }

  if not repeats.is_empty() {
    caption.add(" It also leaves a second track on {series(repeats)}.")
  }

  caption
}

pub const too_long_to_order = "I can only order a story of up to {max_steps} steps."

// `story` is as it was before it was put in order.
pub fn on_ordering(story: [Step], outcome: Outcome, people: [Person]) -> Text {
  proved require if outcome is :stuck(_) { not can_be_ordered(story, []) }
  proved require if outcome is :clashing(crossings) { is_clash(story, crossings) }

  match outcome {
    :ordered(order) if order == story => "Your story is already in order."
    :ordered(order) => tell_all(order, people)
    :stuck(positions) => on_getting_stuck(story, positions)
    :clashing(crossings) => on_clash(story, crossings)
  }
}

fn on_getting_stuck(story: [Step], positions: [Int]) -> Text {
  proved require not can_be_ordered(story, [])

  steps = positions.map(at => tell_numbered(story, at)).join("\n")
  "No order makes every step possible. At best, it gets stuck here:\n{steps}"
}

fn on_clash(story: [Step], crossings: [Crossing]) -> Text {
  proved require is_clash(story, crossings)

  demands = crossings.map(crossing => {
    Crossing { top, under } = crossing
    "{top} lies on top of {under}, so step {last_number(story, top)} must follow step "
      + "{last_number(story, under)}."
  })

  "No order of these steps fits the crossings:\n{bullets(demands)}\n"
    + "If you have a backward step still to tell, that may mend this."
}
