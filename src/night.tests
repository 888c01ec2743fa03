import ./judge { accepts }
import ./mystery { Mystery }
import ./snow { snow_left }

fn busy_night(seed: Int) -> Night? {
  var rng = random.new(seed)
  invent(Plot { people: 4, boots: 3, houses: 5, landmarks: 4, lifts: 2, feints: 2 }, edit rng)
}

test "an invented night keeps the rules of the game" (seed: Int) {
  Night { people, missing, story } = busy_night(seed) else return
  expect accepts(Mystery { people, missing, snow: snow_left(story, []) }, story)
}

test "the missing walker's prints lead out to X" (seed: Int) {
  Night { missing, story, .. } = busy_night(seed) else return
  expect story.any(step => step.walker == missing and step.gait == :forward and step.to == :x)
}

test "many tries give a night" {
  expect List.filled_by(50, busy_night).count(night => night is not none) >= 15
}
