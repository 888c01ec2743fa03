// A game in progress, which answers one line at a time.
import ./commands { Command, parse }
import ./drawing { draw, legend }
import ./generator { Case, generate }
import ./guide
import ./hints
import ./notebook { Notebook }
import ./prose { bullets, paragraph, series }
import ./report
import ./sentences { tell_all, tell_from }
import ./snow { Snow }
import ./story { Line }
import ./survey
import ./village { Boot }

pub type Game {
  case: Case,
  notebook: Notebook = Notebook.new(),
  hints_given: Size = 0,
  pub readonly is_over: Bool = false,
}

pub fn Game.new(take case: Case) -> Game { Game { case } }

pub fn Game.opening(self) -> Text {
  title = "WHERE THE FOOTPRINTS END: {@case.id.level} case {@case.id.number}"
  advice = "Type \"rules\" to learn to read the snow, and \"help\" to see what you can say."
  "{title}\n\n{survey.briefing(@case.mystery)}\n\n{@map(none)}\n\n{advice}"
}

// Returns none for a blank line.
pub fn Game.respond(edit self, line: Str) -> Text? {
  @obey(try parse(line, @case, @notebook.steps)) catch mistake { paragraph(mistake.message) }
}

fn Game.obey(edit self, command: Command) -> Text {
  match command {
    :help => guide.help
    :rules => guide.rules
    :briefing => survey.briefing(@case.mystery)
    :map(boot) => @map(boot)
    :tracks => survey.tracks(@case.mystery.snow)
    :look(places) => survey.look(@case.mystery.snow, places)
    :add(steps) => {
      told = @notebook.steps.size
      @notebook.add(steps)
      tell_from(@notebook.steps, told)
    }
    :erase(span) => {
      @notebook.erase(span)
      @story()
    }
    :move(span, to) => {
      @notebook.move(span, to)
      @story()
    }
    :clear => {
      @notebook.clear()
      @story()
    }
    :undo => if @notebook.undo() { @story() } else { "There's nothing to undo." }
    :story => @story()
    :sketch => @sketch()
    :submit => report.on_story(@case.mystery, @notebook.steps)
    :hint => @hint()
    :nudge => paragraph(hints.nudge(@case.mystery, @notebook.steps))
    :solution => @solution()
    :open(id) => {
      self = Game.new(generate(id))
      @opening()
    }
    :quit => {
      @is_over = true
      "It begins to snow again."
    }
  }
}

fn Game.story(self) -> Text {
  if @notebook.steps.is_empty() { return "Your story is empty." }
  tell_all(@notebook.steps, @case.mystery.people)
}

fn Game.sketch(self) -> Text {
  left = @case.field.snow_after(@notebook.steps)
  var times_walked = Map<Line, Int>()
  for stretch in left.stretches { times_walked.increment(stretch.line) }

  // The map has room for just one track, and only where the real snow has one.
  var strays = List<Text>(), repeats = List<Text>()
  for line, times in times_walked {
    if @case.mystery.snow.stretch_on(line) is none {
      strays.push("{line}")
    } else if times > 1 {
      repeats.push("{line}")
    }
  }

  var caption = "This is the snow that your story would leave. Nobody has walked the dotted tracks."
  if not strays.is_empty() {
    caption.add(" It also leaves {series(strays)}, where the map has no such track.")
  }

  if not repeats.is_empty() {
    caption.add(" It also leaves a second track on {series(repeats)}.")
  }

  "{draw(@case.field, left)}\n\n{paragraph(caption)}"
}

// Repeats the earlier hints along with the new one.
fn Game.hint(edit self) -> Text {
  facts = hints.deductions(@case.mystery)
  if @hints_given == facts.size {
    return bullets(facts + ["That's every hint. Try \"nudge\"."])
  }

  @hints_given += 1
  bullets(facts[..@hints_given])
}

fn Game.solution(self) -> Text {
  Case { mystery, truth, .. } = @case
  "This is what happened.\n{tell_all(truth, mystery.people)}\n\n{report.discovery(mystery, truth)}"
}

fn Game.map(self, boot: Boot?) -> Text {
  real = @case.mystery.snow
  stretches = real.stretches.filter(stretch => boot is none or boot == stretch.boot)
  "{draw(@case.field, Snow { ..real, stretches })}\n\n{legend}"
}
