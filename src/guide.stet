// The game's instructions.

pub const help = """
  Examine the snow
    map                        draw the tracks
    map 7                      draw only the size 7 tracks
    tracks                     list every stretch, and what it lies on top of
    look Oak / look Oak X      examine a place, or one stretch
    case                       repeat who was where, and the evidence
    rules                      explain how to read the snow
  Tell the story, in order
    Ada walks to Oak, X        from wherever your story has left her
    Ada walks from Oak to X    or from where you say
    Ada backs to Oak           backward, in her own prints
    Ada backs Oak→X, Inn→Oak   one step for each stretch, wherever she is
    Bram carries Ada to Mill
    Bram carries Ada back to Well
    b c a back w               initials will do for people, verbs and places
  Revise it
    story                      show the order of events, and each person's route
    before 3 Ada walks to Oak  put steps in at that point (or "after 3")
    move 5 before 2            reorder steps (or "move 1-3 after 6")
    order                      interleave the routes to fit the crossings
    erase 4 / erase 4-6        remove steps
    erase Ada                  remove her steps, but not those that carry her
    clear / undo               start again, or take back the last change
  Try it, as often as you like
    sketch                     draw the snow that your story would leave
    submit                     check that against the real snow
  Get help, or move on
    hint                       learn something that must have happened
    nudge                      get a next step, or see where your story strays
    nudge Ada                  the same, but the next step is one of her own
    solution                   give up, and learn what happened
    new / new hard 12          open another case: easy, medium or hard
    undo                       with no change left, return to the case before
    quit
  """

pub const rules = """
  1. Nobody went anywhere except along the tracks. A stretch of track runs from
     one named place to the next. Nobody turned off at a crossing.
  2. Walking forward leaves a new stretch in the walker's own boot size, so each
     stretch was walked forward exactly once. Two people may wear the same size.
  3. Anyone may step backward in their OWN prints, from toe to heel, along a
     whole stretch. That leaves no new prints, and the toes point as they did.
  4. Anyone may carry one other person from a place where they both are, forward
     or backward. The one who is carried leaves no prints. A stretch is deep if
     anyone was ever carried along it, and shallow if not.
  5. At a crossing, the later step lies on top. A backward step counts too: it
     presses the old prints in again, over whatever had crossed them.
  6. People may wait anywhere, and go in and out of houses. By dawn, everyone is
     in a [House].

  Any story that fits the snow and the evidence is accepted. There may be several,
  but they all leave the missing walker in the same house.
  """
