import ./samples { ada, backs, bram, elopement, elopement_mystery, walks }

fn told(story: [Step]) -> Text { on_story(elopement_mystery(), story) }

expect told(elopement()) == """
  SOLVED. Your story leaves this very snow, print for print.

  You knock at the Mill, and there is Ada, white with flour, and hiding from an
  aunt who has come to stay.

  Type "new" for another case, or "new medium" or "new hard".
  """

expect Place.all.all(place => (scene_in(place) is not none) == place.has_roof)

test "impossible steps are named by their numbers" {
  story = [
    walks(ada, :inn, :oak),
    walks(bram, :well, :oak),
    backs(bram, :oak, :inn),
    walks(bram, :inn, :oak),
  ]
  expect told(story) == """
    That can't have happened.
      - Step 2: Bram is at the Forge then, not at the Well.
      - Step 3: Bram hasn't left prints on Inn→Oak to step back in.
      - Step 4: Inn→Oak has been walked already, and that would leave a second
        track.
    """
}

expect told([walks(ada, :inn, :oak, ada)])
  == "That can't have happened.\n  - Step 1: it takes two for one to be carried."

test "each kind of wrong print is explained" {
  expect told([walks(bram, :forge, :inn), walks(bram, :inn, :oak, ada), walks(bram, :oak, :well)])
    == """
      That would leave different snow.
        - Your story leaves shallow size 9 prints on Forge→Inn, but the snow has no
          such track.
        - Your story leaves deep size 9 prints on Inn→Oak, but the snow has shallow
          size 5 prints.
        - Your story leaves shallow size 9 prints on Oak→Well, but the prints there
          point the other way.
        - Nobody has made the prints on Forge→Well, Oak→Mill, Oak→X and Well→Oak.
      """
}

test "a crossing that's the wrong way up names the step that came too late" {
  var story = elopement()
  story.insert(2, story.remove(4))
  expect told(story) == """
    That would leave different snow.
      - Oak→X lies on top of Forge→Well, but your step 4 treads Forge→Well later.
    """
}

test "the right snow isn't enough" {
  expect on_story(
    Mystery { ..elopement_mystery(), evidence: [:seen(bram, :mill)] },
    elopement() + [backs(bram, :mill, :oak)],
  ) == """
    The snow matches, but the rest doesn't.
      - Bram is left out at the Oak, but everyone is under a roof by dawn.
      - Bram was seen at a window of the Mill at dawn.
    """
}

type Position = Int where 0 <= it < 6

test "a refusal always gives a reason" (swaps: List<(Position, Position)>, cut: Position) {
  var story = elopement()
  for (a, b) in swaps { story.swap(a, b) }
  text = told(story[..6 - cut])
  expect text.starts_with("SOLVED") != text.contains("\n  - ")
}
