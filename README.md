# Where the Footprints End

This is a mystery game for the terminal. A line of footprints stops in the middle of a snowy field, and
someone is missing. You untangle the tracks to learn who stepped backward in their own prints, who was
carried, and where everyone went. Then you tell the story of the night, and the game checks whether it
would leave this very snow.

                            [Barn ]◄─────────╮
                                 5           │
                                 ║           ▲
                                 ║           │
                                 ║           │
                                 ║           │
                                 ╚═══════════════════════╗
                                             │           ▼
                                             ▲   ╭─────5[Forge]
                                             │   │       5
    (Gate )◄═════════════◄═══════════◄═══════════════════╝
     ▲   8                                   │   │
     │   │                                   │   │
     │   │                                   5   ▼
     │   ╰───►─────────►(  X  )             (Well )
     │
     ▲
     │
     │
     │
     │
     8
    [Hall ]

Digits are boot sizes, and arrows show where the toes point. Double lines are deep prints, along which
someone was carried. At a crossing, the unbroken track lies on top, so it was trodden later.

## Playing a case

The game needs a UTF-8 terminal of 80 columns, and it saves nothing. These commands build it and open the
case above:

    stet build
    tmp/main --case 11

It begins by saying who was where at midnight, and what evidence there is. In this case Bram was at the
Barn, Edith was at the Forge, and Finn, who is missing, was at the Hall. Type `rules` to learn to read the
snow, and `help` to see every command. You can examine the tracks with `map`, `tracks` and `look Gate`.

Tell what happened in sentences, in the order that it happened. These lines solve case 11:

    Finn walks to the Gate, then to X
    Finn steps back to the Gate
    Edith walks to the Well, then to the Barn
    Edith carries Bram to the Forge
    Edith walks to the Gate
    Edith carries Finn back to the Forge
    submit

The game answers each sentence with the steps that it has written down. For the first, it prints:

      1. Finn walks from the Hall to the Gate.
      2. Finn walks from the Gate to X.

Its answer to `submit` begins:

    SOLVED. Your story leaves this very snow, print for print.

    You knock at the Forge, and there is Finn, sooty to the elbows, and putting
    the last shine on a wedding ring.

You can `submit` as often as you like. It judges the steps in the order that they have, and if the story
doesn't fit, it says why. Any story that fits the snow and the evidence is accepted, and they all leave the
missing walker in the same house.

### Changing your story

`story` shows your steps, and `sketch` draws the snow that they would leave. `move 5 before 2` reorders
them, `erase 4` removes one, `erase Finn` removes all of one walker's, and `clear` removes them all.
`before 3 Finn walks to X` or `after 3 …` puts steps into the middle, and reads the sentence as if the story
stopped there. Each of these changes, like each sentence and each `order`, is taken back by one `undo`.

### Working one person at a time

You can tell each person's route by itself. Then `order` interleaves the routes, or says why no order works.
These lines also solve case 11:

    Edith walks to Well, Barn
    Edith carries Bram to Forge
    Edith walks to Gate
    Edith carries Finn back to Forge
    Finn walks from Hall to Gate, X
    Finn backs to Gate
    order
    submit

**A sentence sets out from wherever the story has left its walker.** So once Edith's route has carried Finn,
his own has to say where it starts. Without "from Hall", he would set out from the Forge.

`order` takes up to 40 steps, and answers within two seconds. It only tries orders that keep each walker's
own steps in the sequence that you gave. An order works if every step is possible and, wherever two of the
story's tracks cross, the top one is trodden last. It goes only by the steps that you've told, so a backward
step that's still to tell may mend a crossing that it lists.

### If you're stuck

`hint` tells you something that must have happened, and `solution` tells you everything. `nudge` offers a
next step, or says where your story goes astray. `nudge Finn` offers a step of Finn's own, and never anyone
else's.

A nudge only offers a step that starts a shortest way to finish your story as it stands, counting
everyone's steps. So there's no step to offer for Finn when no shortest way starts with one of his: he
may be done, be carried next, or have to wait for a step of someone else's that you haven't told yet.
That's so even where a longer accepted story goes on with a step of his. If you take a longer way
yourself, nothing is wrong, and nudges go on from there.

### Other cases

`tmp/main` by itself opens a random easy case, and `--level medium` or `--level hard` opens a more tangled
one. In a hard case, two people wear the same size. A level and a number always give the same case, so you
can pass one on to a friend.

During a game, `new` opens another case. Once that case has no change left to take back, `undo` brings back
the one before it. `new` takes at most one level and one number, as in `new hard 12345`, so `new 12,345` is
refused.

### More about sentences

A sentence can also name stretches as the game prints them, as in `Finn backs Gate→X`.

A sentence goes all forward or all backward, and one that turns around is refused. If it tells a step
before any word for going backward, then "back", "backward" or "backwards" straight after "and" or "then"
is a turn, whatever the commas, as in `Finn walks to X and then backward`. A turn that's worded another way
may not be noticed: `Finn walks to the Hall, backward` and `Finn backs to the Gate and back to the Hall`
are both read as all backward.

## What is proved, and what is only tested

It's proved that stories are judged by the rules of the snow, that every case has just one answer, and that
hints and nudges are sound. The proofs stop short of the drawn map and of the words that you type and read,
apart from one about `new`. That each command runs the right proved code, on the steps or the person that you
named, is only tested. The proofs don't say that making a case or searching one ever finishes, or that the
game can't stop on one of its own checks.

`stet prove --thorough` checks the proofs, and `stet test --thorough --scripts` runs the tests.

### Proved

**A story is accepted exactly when all of these hold** (src/judge.stet):
- It makes every stretch of prints, with the right size, direction and depth, and no other, and none twice.
- At each crossing, the track on top was trodden last, forward or backward.
- It has only the case's people, who set out and are picked up where they are, and step back only in their
  own prints.
- Everyone ends under a roof, and the story agrees with every clue.

So no accepted story takes anyone over clean snow, or carries them over shallow prints.

**Every case has one answer** (src/generator.stet). This rests on a proof that the solver finds exactly the
endings that the judge accepts (src/solver.stet and src/proofs/).
- Every accepted story, however long, leaves the missing walker in the house where the true story does.
- Every accepted story has a backward step, and without the crossings there would be several endings.
- The snow lists each crossing of two tracks on the field once, with the later track on top, and lists
  no other. So at each crossing, every accepted story treads the same track last as the true story does.

**Hints and nudges are sound** (src/hints.stet and src/game.stet).
- The fact behind each hint holds in every accepted story.
- A nudge finds your story complete exactly when it's accepted. A step that it blames is the first after
  which your story can't be finished.
- Each step that a nudge offers leaves you exactly one step nearer to an accepted story, whomever you ask
  about. So nudges can't go round forever.
- `nudge Finn` offers only a step in which Finn is the walker, and plain `nudge`'s if that's his. Of a story
  that's astray or complete, it says what plain `nudge` does. It has no step to offer only when no step of
  his would bring you one nearer.
- A nudge changes nothing: not your story, not what `undo` takes back, and not the next hint.

**Commands change your story as you ask** (src/notebook.stet, src/ordering.stet, src/game.stet and
src/commands.stet).
- Adding, `before`, `after`, `erase`, `move` and `clear` make just the change that's asked for. `undo` goes
  back through every version since the case was opened, and passes over a change that did nothing.
- `order` never adds, drops or alters a step, or swaps two steps of one walker, and one `undo` takes back its
  change. If any order of a story of up to 40 steps works, it leaves one that does, and otherwise it changes
  nothing. If some interleaving of such a story would be accepted, it leaves one that's accepted.
- `order` says that no order makes every step possible only when none does. It lists crossings only when
  some order is possible, and no possible order keeps them all.
- `new` puts the open case away whole, with its story, that story's versions and its hints. Nothing touches
  it until `undo`, with no change left to take back, returns to the last one put away. Unless `new` is
  refused, each word after it is the level or the number of the case that it picks.

### Checked each time a case is made

The true story is accepted, so the case can be solved and its clues are true. More stretches in the missing
walker's size point into X than out of it, or else another case is made. It's proved that no case gets past
either check.

### Only tested

**Cases**
- Tracks run between their places, and cross at right angles.
- In 156 cases (test/case_rules.stet), the counts of people, boot sizes and stretches are right for the
  level, the first clue is that the missing walker isn't at home, each later clue is needed, everyone leaves
  home, and someone is carried.
- A level and a number always give the same case. Three are pinned in full in src/golden/, and 87 by
  checksums in test/same_cases.sh.

**What you read**
- The map shows the snow that's judged. The tests read drawn maps back, character by character.
- A sketch draws or names every track that your story leaves.
- Routes and rows of `tracks` fit in 80 columns, and lose nothing where they're broken.
- Clues, hints and replies are worded rightly.

**What you type**
- A line is split into words and read as you meant it. That includes which steps a number names, and which
  lines `new` refuses.
- A sentence that names only stretches writes down one step for each, and no other.
- A sentence that turns around with "and" or "then", as described above, adds no step.
- A sentence after `before` or `after` is read as if the story stopped there.

**Ordering and help**
- `order` picks the right one of the orders that work, leaves a working story alone, says rightly where a
  story gets stuck, and lists the fewest and earliest crossings. Its answers are compared with trying every
  order of 3,000 short stories.
- `order` answers within two seconds on 200 stories of four walkers with ten steps each
  (test/order_in_time.stet).
- The right facts are offered as hints, and following the nudges solves a case. Typing in one person's nudges
  at a time solves each of the 156 cases in the fewest steps.
