// A game in progress, which answers one line at a time.
import ./commands { Command, parse }
import ./drawing { draw, legend }
import ./generator { Case, generate }
import ./guide
import ./hints
import ./judge { fits }
import ./notebook { Notebook }
import ./ordering { can_be_accepted, can_be_ordered, interleaves, max_steps, put_in_order, works }
import ./prose { bullets, paragraph }
import ./report
import ./snow { Snow }
import ./survey
import ./telling { tell_all, tell_from }
import ./village { Boot }

// A case, with all that the player has done in it.
type Inquiry { case: Case, notebook: Notebook = Notebook.new(), hints_given: Size = 0 }

pub type Game {
  current: Inquiry,
  put_away: List<Inquiry> = [],  // what each "new" left behind, with the oldest first
  pub readonly is_over: Bool = false,
}

pub fn Game.new(take case: Case) -> Game { Game { current: Inquiry { case } } }

pub fn Game.opening(self) -> Text { @current.opening() }

// Returns none for a blank line.
pub fn Game.respond(edit self, line: Str) -> Text? {
  @obey(try parse(line, @current.case, @current.notebook.steps)) catch mistake {
    paragraph(mistake.message)
  }
}

fn Game.obey(edit self, command: Command) -> Text {
  // No case that's put away is lost or changed, and undo leaves one only when it has no change
  // left.
  claim if command is :open(_) {
    @put_away == old @put_away + [old @current]
  } else if command is :undo
      and (old @current).notebook.drafts().size == 0
      and (old @put_away).size > 0 {
    @put_away + [@current] == old @put_away
  } else {
    @put_away == old @put_away and @current.case == old @current.case
  }

  claim if command is :nudge(_) { identical(self, old self) }

  match command {
    :help => guide.help
    :rules => guide.rules
    :briefing => survey.briefing(@current.case.mystery)
    :map(boot) => @current.map(boot)
    :tracks => survey.tracks(@current.case.mystery.snow)
    :look(places) => survey.look(@current.case.mystery.snow, places)
    :add(steps) => {
      told = @current.notebook.steps.size
      @current.notebook.add(steps)
      tell_from(@current.notebook.steps, told)
    }
    :revise(change) => {
      @current.notebook.apply(change)
      @current.story()
    }
    :order => @current.order()
    :undo => @undo()
    :story => @current.story()
    :sketch => report.sketch(@current.case, @current.notebook.steps)
    :submit => report.on_story(@current.case.mystery, @current.notebook.steps)
    :hint => @current.hint()
    :nudge(about) => paragraph(hints.nudge(@current.case.mystery, @current.notebook.steps, about))
    :solution => @current.solution()
    :open(id) => {
      @put_away.push(replace(edit @current, Inquiry { case: generate(id) }))
      @opening()
    }
    :quit => {
      @is_over = true
      "It begins to snow again."
    }
  }
}

fn Game.undo(edit self) -> Text {
  if @current.notebook.undo() { return @current.story() }
  @current = @put_away.pop() else return "There's nothing to undo."
  "{@opening()}\n\n{@current.story()}"
}

fn Inquiry.opening(self) -> Text {
  title = "WHERE THE FOOTPRINTS END: {@case.id.level} case {@case.id.number}"
  advice = "Type \"rules\" to learn to read the snow, and \"help\" to see what you can say."
  "{title}\n\n{survey.briefing(@case.mystery)}\n\n{@map(none)}\n\n{advice}"
}

fn Inquiry.story(self) -> Text { report.listing(@notebook.steps, @case.mystery.people) }

fn Inquiry.order(edit self) -> Text {
  claim interleaves(@notebook.steps, old @notebook.steps) and @notebook.remembers(old @notebook)
  claim if (old @notebook.steps).size <= max_steps
      and can_be_ordered(old @notebook.steps, @case.mystery.snow.crossings) {
    works(@notebook.steps, @case.mystery.snow.crossings)
  } else {
    @notebook == old @notebook
  }

  // What would spoil the game: the right routes, still refused after they've been put in order.
  claim if (old @notebook.steps).size <= max_steps
      and can_be_accepted(@case.mystery, old @notebook.steps) {
    fits(@case.mystery, @notebook.steps)
  }

  story = @notebook.steps
  proof ordering.working_is_enough(@case.mystery, story)
  if story.is_empty() { return @story() }
  if story.size > max_steps { return report.too_long_to_order }

  outcome = put_in_order(story, survey.listed_crossings(@case.mystery.snow))
  page = report.on_ordering(story, outcome, @case.mystery.people)
  if outcome is :ordered(order) { @notebook.reorder(order) }
  page
}

// Repeats the earlier hints along with the new one.
fn Inquiry.hint(edit self) -> Text {
  facts = hints.deductions(@case.mystery)
  if @hints_given == facts.size {
    return bullets(facts + ["That's every hint. Try \"nudge\"."])
  }

  @hints_given += 1
  bullets(facts[..@hints_given])
}

fn Inquiry.solution(self) -> Text {
  Case { mystery, truth, .. } = @case
  "This is what happened.\n{tell_all(truth, mystery.people)}\n\n{report.discovery(mystery, truth)}"
}

fn Inquiry.map(self, boot: Boot?) -> Text {
  real = @case.mystery.snow
  stretches = real.stretches.filter(stretch => boot is none or boot == stretch.boot)
  "{draw(@case.field, Snow { ..real, stretches })}\n\n{legend}"
}
