// Invents what really happened: someone walks out to X, and then the village covers their tracks.
import random { Rng }
import ./story { Line, Step, lines_walked, misstep, whereabouts }
import ./village { Boot, Person, Place, Villager }

// How much goes on in a night. There may be fewer boot sizes than people. A lift is someone being
// carried, besides the missing walker, and a feint is a false trail that's stepped back along.
pub data Plot {
  people: Size,
  boots: Size,
  houses: Size,
  landmarks: Size,
  lifts: Size,
  feints: Size,
}

pub data Night { people: List<Person>, missing: Person, story: List<Step> }

pub fn Night.hiding_place(self) -> Place { whereabouts(@story, @missing) }

// Returns none if this try left somebody with nowhere to go.
pub fn invent(plot: Plot, edit rng: Rng) -> Night? {
  var draft = Draft.new(plot, random.new(rng.next()))
  draft.play(plot) catch Stuck(_) { return none }
  Night {
    people: draft.people.sorted_by(person => Int(person.villager)),
    missing: draft.people[0],
    story: interleaved(draft.story, edit rng),
  }
}

// Shuffles the steps, but keeps each person's own in order, so that scenes overlap in time.
fn interleaved(take story: List<Step>, edit rng: Rng) -> List<Step> {
  for _ in 0..story.size.pow(3) {
    at = rng.between(1, story.size - 1)
    (first, second) = (story[at - 1], story[at])
    is_linked = second.moves(first.walker) or (first.rider is some(rider) and second.moves(rider))
    if not is_linked { story.swap(at - 1, at) }
  }

  story
}

type Stuck {}

type Scene = lift(Person) | feint(Person)

// The first of `people` is the one who goes missing.
type Draft {
  rng: Rng,
  people: List<Person>,
  houses: List<Place>,
  landmarks: List<Place>,
  story: List<Step> = [],
}

fn Draft.new(plot: Plot, take rng: Rng) -> Draft {
  houses = rng.sample(Place.all.filter(place => place.has_roof), plot.houses)
  outdoors = Place.all.filter(place => not place.has_roof and place != :x)
  landmarks = rng.sample(outdoors, plot.landmarks)
  boots = rng.sample([4, 5, 6, 7, 8, 9], plot.boots)
  var people = List<Person>()
  for at, villager in rng.sample(Villager.all, plot.people) {
    people.push(Person { villager, boot: Boot(boots[at % boots.size]), home: houses[at] })
  }

  rng.shuffle(edit people)
  Draft { rng, people, houses, landmarks }
}

fn Draft.play(edit self, plot: Plot) {
  missing = @people[0]
  others = copy @people[1..]
  @vanish(missing)

  var scenes: List<Scene> = [:lift(missing)]
  for _ in 0..plot.lifts { scenes.push(:lift(@pick(others))) }
  for _ in 0..plot.feints { scenes.push(:feint(@pick(others))) }
  @rng.shuffle(edit scenes)
  for scene in scenes {
    match scene {
      :lift(rider) => @lift(rider)
      :feint(person) => @feint(person)
    }
  }

  @hide(missing)
  for person in others {
    if not @place_of(person).has_roof { @walk(person, @houses) }
  }
}

fn Draft.vanish(edit self, missing: Person) {
  strolls = @rng.between(1, 2)
  for _ in 0..strolls { @walk(missing, @landmarks) }
  @walk(missing, [:x])
  if @rng.chance(0.8) { @step_back(missing, @rng.between(1, strolls)) }
}

// Someone comes for the rider, and carries them onward or back the way they came.
fn Draft.lift(edit self, rider: Person) {
  carrier = @pick(@people[1..].filter(person => person != rider))
  if @rng.chance(0.4) { @walk(carrier, @landmarks) }
  if @place_of(carrier) != @place_of(rider) { @walk(carrier, [@place_of(rider)]) }
  if @rng.chance(0.35) {
    @step_back(carrier, @rng.between(1, 2), rider)
  } else {
    @walk(carrier, @landmarks + @houses, rider)
  }
}

fn Draft.feint(edit self, person: Person) {
  @walk(person, @landmarks + @houses)
  @step_back(person, @rng.between(1, 2))
}

// The missing walker only goes in on foot if the prints could be taken for someone else's.
fn Draft.hide(edit self, missing: Person) {
  here = @place_of(missing)
  if here.has_roof { return }
  if @people[1..].any(person => person.boot == missing.boot) {
    @walk(missing, @houses)
  } else {
    carrier = @pick(@people[1..].filter(person => @place_of(person) == here))
    @walk(carrier, @houses, missing)
  }
}

// One fewer than the map has room for, since a place with no spare side is hard to lay out.
const max_tracks_at_a_place = 5

// Walks over fresh snow to one of these places.
fn Draft.walk(edit self, walker: Person, choices: [Place], rider: Person? = none) {
  from = @place_of(walker)
  lines = lines_walked(@story)
  to = @pick(choices.filter(place => can_join(lines, from, place)))
  @story.push(Step { walker, from, to, rider })
}

fn can_join(lines: [Line], from: Place, to: Place) -> Bool {
  from != to
    and not lines.any(line => line.touches(from) and line.touches(to))
    and [from, to].all(place => lines.count(line => line.touches(place)) < max_tracks_at_a_place)
}

// Steps back along this many stretches, or until the walker's own prints run out.
fn Draft.step_back(edit self, walker: Person, stretches: Int, rider: Person? = none) {
  for _ in 0..stretches {
    from = @place_of(walker)
    steps = Place.all.map(to => Step { walker, from, to, gait: :backward, rider })
    possible = steps.filter(step => misstep(@story, step) is none)
    @story.push(@rng.choice(possible) else return)
  }
}

fn Draft.place_of(self, person: Person) -> Place { whereabouts(@story, person) }

fn Draft.pick<T: Copy>(edit self, choices: [T]) -> T { @rng.choice(choices) else fail Stuck {} }
