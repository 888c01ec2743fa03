// Times `order` on the stories with the most orders: four walkers, each with ten possible steps.
import random { Rng }
import /src/game { Game }
import /src/generator { Case, CaseId, generate }
import /src/story { Step, misstep, whereabouts }
import /src/telling { tell }

// Everyone wanders over clean snow before they take to the tracks, so that crossings come up late.
fn long_story(case: Case, edit rng: Rng) -> List<Step> {
  var story = List<Step>()
  for walker in case.mystery.people {
    for turn in 0..10 {
      steps = case.field.places().map(to => Step { walker, from: whereabouts(story, walker), to })
      var possible = steps.filter(step => step.from != step.to and misstep(story, step) is none)
      rng.shuffle(edit possible)
      best =
        possible.min_by(step => (case.mystery.snow.stretch_on(step.line()) is none) == (turn >= 5))
      story.push(best else panic("there's always somewhere to go"))
    }
  }

  story
}

fn main() -> u8 {
  var rng = random.new(1), clashes = 0
  for number in 0..5 {
    case = generate(CaseId { level: :hard, number: u32(number) })
    for attempt in 0..40 {
      var story = long_story(case, edit rng), game = Game.new(case)

      // With its last step impossible, every state is tried.
      if attempt == 0 { story[39].rider = story[39].walker }
      for step in story { _ = game.respond(tell(step)) }

      began = Clock.monotonic()
      reply = game.respond("order") else panic("only a blank line has no reply")
      took = Clock.monotonic() - began
      if reply.starts_with("No order of these steps") { clashes += 1 }
      if took > 2s or reply.contains("gets stuck") != (attempt == 0) {
        Console.print("In hard case {number}, order took {took} to say:\n{reply}")
        return 1
      }
    }
  }

  if clashes == 0 {
    panic("some of the stories clash, which takes the most searches")
  }

  0
}
