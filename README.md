# Where the Footprints End

A mystery for the terminal. A line of footprints stops in the middle of a snowy field. Untangle the
tracks to learn who stepped backward, who was carried, and where the missing walker is.

                            [Barn ]◄─────────╮
                                 5           │
                                 ║           ▲
                                 ║           │
                                 ║           │
                                 ║           │
                                 ╚═══════════════════════╗
                                             │           ▼
                                             ▲   ╭─────5[Forge]
                                             │   │       5
    (Gate )◄═════════════◄═══════════◄═══════════════════╝
     ▲   8                                   │   │
     │   │                                   │   │
     │   │                                   5   ▼
     │   ╰───►─────────►(  X  )             (Well )
     │
     ▲
     │
     │
     │
     │
     8
    [Hall ]

Digits are boot sizes, arrows show where the toes point, and double lines are deep prints. At a
crossing, the unbroken track lies on top.

## Playing

It needs a UTF-8 terminal of 80 columns, and saves nothing.

    stet build
    tmp/main                  # a random easy case
    tmp/main --level hard     # or medium. In a hard case, two people wear the same size
    tmp/main --case 11        # the case above

Type `rules` for how to read the snow, and `help` for every command. Examine the tracks with `map`,
`tracks` and `look Gate`. Tell what happened in sentences, reorder them with `move`, and `submit` as
often as you like. If you're stuck, there are `hint`, `nudge` and `solution`. This solves case 11:

    Finn walks to the Gate, then to X
    Finn steps back to the Gate
    Edith walks to the Well, then to the Barn
    Edith carries Bram to the Forge
    Edith walks to the Gate
    Edith carries Finn back to the Forge
    submit

## How sure it is

**Proved,** for every case and every story (src/judge.stet): a story is accepted exactly when all of these hold.
- It makes every stretch of prints, with the right size, direction and depth, and no other, and none twice.
- At each crossing, the track on top was trodden last, forward or backward.
- It has only the case's people, who set out and are picked up where they are, and step back only in their own prints.
- Everyone ends under a roof, and it agrees with every clue.

It's also proved that no accepted story takes anyone over clean snow or carries them over shallow
prints, and that moving steps never loses or adds one.

**Checked each time a case is made:** its true story is accepted, so it can be solved and its clues are true.

**Only tested:**
- Every accepted story leaves the missing walker in the same house. The generator searches each case
  for other endings, and adds clues until there are none. That search is tested on random stories, and
  against a slow one that asks the judge.
- The map shows the snow that's judged. The tests read drawn maps back, character by character.
- Reading what you type, the wording of replies, undo and the hints.
