# Where the Footprints End

A mystery for the terminal. A line of footprints stops in the middle of a snowy field. Untangle the
tracks to learn who stepped backward, who was carried, and where the missing walker is.

                            [Barn ]◄─────────╮
                                 5           │
                                 ║           ▲
                                 ║           │
                                 ║           │
                                 ║           │
                                 ╚═══════════════════════╗
                                             │           ▼
                                             ▲   ╭─────5[Forge]
                                             │   │       5
    (Gate )◄═════════════◄═══════════◄═══════════════════╝
     ▲   8                                   │   │
     │   │                                   │   │
     │   │                                   5   ▼
     │   ╰───►─────────►(  X  )             (Well )
     │
     ▲
     │
     │
     │
     │
     8
    [Hall ]

Digits are boot sizes, arrows show where the toes point, and double lines are deep prints. At a
crossing, the unbroken track lies on top.

## Playing

It needs a UTF-8 terminal of 80 columns, and saves nothing.

    stet build
    tmp/main                  # a random easy case
    tmp/main --level hard     # or medium. In a hard case, two people wear the same size
    tmp/main --case 11        # the case above

Type `rules` for how to read the snow, and `help` for every command. Examine the tracks with `map`,
`tracks` and `look Gate`. Tell what happened in sentences, reorder them with `move`, and `submit` as
often as you like. If you're stuck, there are `hint`, `nudge` and `solution`. This solves case 11:

    Finn walks to the Gate, then to X
    Finn steps back to the Gate
    Edith walks to the Well, then to the Barn
    Edith carries Bram to the Forge
    Edith walks to the Gate
    Edith carries Finn back to the Forge
    submit

A sentence can also name stretches as the game prints them, as in `Finn backs Gate→X`. `new` opens
another case, and `undo` brings back the one before it. `new` takes at most one level and one number, as in
`new hard 12345`, so `new 12,345` is refused.

A sentence goes all forward or all backward, and one that turns around is refused. If it tells a step
before any word for going backward, then "back", "backward" or "backwards" straight after "and" or "then"
is a turn, whatever the commas, as in `Finn walks to X and then backward`. A turn that's worded another way
may not be noticed: `Finn walks to the Hall, backward` and `Finn backs to the Gate and back to the Hall`
are both read as all backward.

You can also work one person at a time. Tell each route by itself, and `order` interleaves them, or
says why no order works. It takes up to 40 steps, and goes only by those that you've told, so a backward
step that's still to tell may mend a crossing that it lists. `erase Finn` removes one walker's steps, and
`before 3 Finn walks to X` or `after 3 …` puts steps into the middle of the story. `nudge Finn` offers
a step of Finn's own, and never anyone else's.

A nudge only offers a step that starts a shortest way to finish your story as it stands, counting
everyone's steps. So there's no step to offer for Finn when no shortest way starts with one of his: he
may be done, be carried next, or have to wait for a step of someone else's that you haven't told yet.
That's so even where a longer accepted story goes on with a step of his. If you take a longer way
yourself, nothing is wrong, and nudges go on from there.

## How sure it is

**Proved,** for every case and every story (src/judge.stet): a story is accepted exactly when all of these hold.
- It makes every stretch of prints, with the right size, direction and depth, and no other, and none twice.
- At each crossing, the track on top was trodden last, forward or backward.
- It has only the case's people, who set out and are picked up where they are, and step back only in their own prints.
- Everyone ends under a roof, and it agrees with every clue.

No accepted story takes anyone over clean snow, or carries them over shallow prints.

**Proved** of every case that's made (src/generator.stet):
- Every accepted story, however long, leaves the missing walker in the house where the true story does.
- The snow lists each crossing of two tracks on the field once, with the later track on top, and lists
  no other. So at each crossing, every accepted story treads the same track last as the true story does.
- Every accepted story has a backward step, and without the crossings there would be several endings.

The first and last rest on a proof that the solver finds exactly the endings that the judge accepts
(src/solver.stet and src/proofs/).

**Proved** of your story (src/notebook.stet) and of the help (src/hints.stet):
- Adding, `before`, `after`, `erase`, `move` and `clear` make just the change that's asked for. `undo` goes
  back through every version since the case was opened, and passes over a change that did nothing.
- `new` puts the open case away whole, with its story, that story's versions and its hints. Nothing touches
  it until `undo`, with no change left to take back, returns to the last one put away (src/game.stet).
- The fact behind each hint holds in every accepted story.
- A nudge finds your story complete exactly when it's accepted. A step that it blames is the first after
  which your story can't be finished.
- Each step that a nudge offers leaves you exactly one step nearer to an accepted story, whomever you ask
  about. So nudges can't go round forever.
- `nudge Finn` offers only a step in which Finn is the walker, and plain `nudge`'s if that's his. Of a story
  that's astray or complete, it says what plain `nudge` does. It has no step to offer only when no step of
  his would bring you one nearer.
- A nudge changes nothing: not your story, not what `undo` takes back, and not the next hint (src/game.stet).

**Proved** of `order` (src/game.stet, src/ordering.stet and src/proofs/). It only tries orders that keep each
walker's own steps in the sequence that you gave. An order works if every step is possible and, wherever two
of the story's tracks cross, the top one is trodden last.
- It never adds, drops or alters a step, or swaps two steps of one walker, and one `undo` takes back its change.
- If any order of a story of up to 40 steps works, it leaves one that does. Otherwise it changes nothing.
- It says that no order makes every step possible only when none does. It lists crossings only when some
  order is possible, and no possible order keeps them all.
- If some interleaving of your routes, of up to 40 steps, would be accepted, it leaves one that's accepted.

**Proved** of `new` (src/commands.stet): unless it's refused, each word after it is the level or the number of
the case that it picks. Splitting the line into words, and which lines are refused, are only tested.

Otherwise these proofs stop short of the words that you type and read, and of the drawn map. That each
command runs the right proved code, on the steps or the person that you named, is only tested. The proofs
don't say that making a case ever finishes, or that the game can't stop on one of its own checks.

**Checked each time a case is made:** its true story is accepted, so it can be solved and its clues are true.
More stretches in the missing walker's size point into X than out of it, or else another case is made.
It's proved that no case gets past either check.

**Only tested:**
- The map shows the snow that's judged. The tests read drawn maps back, character by character.
- A sketch draws or names every track that your story leaves.
- Routes and rows of `tracks` fit in 80 columns, and lose nothing where they're broken.
- Tracks run between their places, and cross at right angles.
- On 156 cases (test/case_rules.stet): each level's counts of people, boot sizes and stretches, the
  first clue, that each later clue is needed, that everyone leaves home and that someone is carried.
- A level and a number always give the same case. Three are pinned in full in src/golden/, and 87 by
  checksums in test/same_cases.sh.
- A sentence that names only stretches writes down one step for each, and no other.
- A sentence that turns around with "and" or "then", as described above, adds no step.
- Which working order `order` picks, that it leaves a working story alone, where it says that a story gets
  stuck, and that the crossings it lists are the fewest and earliest. These are compared with trying every
  order of 3,000 short stories.
- `order` answers within two seconds, on 200 stories of four walkers with ten steps each (test/order_in_time.stet).
- A sentence after `before` or `after` is read as if the story stopped there.
- Reading what you type, including which steps a number names, and the wording of clues, hints and replies.
- Which facts are offered as hints, and that following the nudges solves a case.
- Typing in one person's nudges at a time solves each of the 156 cases in the fewest steps.
