// A small night, worked out by hand, and the other things that the tests share.
import random
import ./field { lay_out }
import ./generator { Case, CaseId }
import ./mystery { Mystery }
import ./snow { Crossing, Snow, Stretch, snow_left }
import ./story { Line, Step, lines_walked }
import ./village { Person, Place }

pub const ada = Person { villager: :ada, boot: 5, home: :inn }
pub const bram = Person { villager: :bram, boot: 9, home: :forge }

pub fn line(heel: Place, toe: Place) -> Line { Line { heel, toe } }

pub fn walks(walker: Person, from: Place, to: Place, rider: Person? = none) -> Step {
  Step { walker, from, to, rider }
}

pub fn backs(walker: Person, from: Place, to: Place, rider: Person? = none) -> Step {
  Step { walker, from, to, gait: :backward, rider }
}

pub fn any_of<T: Copy>(items: [T], edit rng: random.Rng) -> T { items[rng.below(items.size)] }

// Ada walks out to X and steps back to the Oak, and Bram carries her from there to the Mill.
pub fn elopement() -> List<Step> {
  [
    walks(ada, :inn, :oak),
    walks(ada, :oak, :x),
    walks(bram, :forge, :well),
    walks(bram, :well, :oak),
    backs(ada, :x, :oak),
    walks(bram, :oak, :mill, ada),
  ]
}

pub fn elopement_snow() -> Snow {
  Snow {
    stretches: [
      Stretch { line: line(:inn, :oak), boot: 5, depth: :shallow },
      Stretch { line: line(:oak, :x), boot: 5, depth: :shallow },
      Stretch { line: line(:forge, :well), boot: 9, depth: :shallow },
      Stretch { line: line(:well, :oak), boot: 9, depth: :shallow },
      Stretch { line: line(:oak, :mill), boot: 9, depth: :deep },
    ],
    crossings: [Crossing { top: line(:oak, :x), under: line(:forge, :well) }],
  }
}

pub fn elopement_mystery() -> Mystery {
  Mystery { people: [ada, bram], missing: ada, snow: elopement_snow() }
}

// The elopement, on the first field that has just its one crossing.
pub fn elopement_case() -> Case {
  var rng = random.new(1)
  loop {
    field = lay_out(lines_walked(elopement()), edit rng) else continue
    if snow_left(elopement(), field.crossed_lines()) != elopement_snow() { continue }
    mystery = Mystery { ..elopement_mystery(), evidence: [:absent(ada, :inn)] }
    return Case { id: CaseId { level: :easy, number: 1 }, field, mystery, truth: elopement() }
  }
}
