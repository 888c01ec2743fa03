# Reviews

The bugs in both reviews of 2027-01-08 have been fixed, and the owner has settled their questions. README.md
and NOTES.md say what holds today.

## 2027-01-08, of 0813c1e

### What was tried
The built program was played by hand, and against a separate model of the rules.
- On 2,800 cases (easy 0–1499, medium 0–799, hard 0–499): every hint, `submit` on 15 altered stories
  each, a nudge about each person at each point of the true story, and following those nudges to the end.
- On 3,000 more, with random numbers: reading the map back, and counting the prints that stop at X.
  The slowest case took 2.5 s to make.
- `order` against every interleaving of 6,000 short stories, and timed on 40-step ones (11 ms at worst).
- 36,000 random edits, nudges, `new`s and `undo`s, odd sentences and numbers, bad bytes, CRLF, stories of
  20,000 steps, and the game piped into itself.

Nothing panicked, lost a story or got the wrong verdict. There were three bugs.

### Bugs, worst first
**1. Nudges about one person at a time can go round forever.** In `--level hard --case 115`, ask
`nudge Edith` and type in each step offered until there's none. Do the same for Finn, then Edith, and so on.

Following nudges should finish the story, or run out of steps for those two. NOTES.md says that sending
someone round forever breaks rule 8. But from step 8, the game repeats these five steps, each time with
"Nothing is wrong so far". It was still going at step 1,000.

    Finn carries Edith back from the Cairn to the Hall.
    Edith carries Finn back from the Hall to the Mill.
    Edith steps back from the Mill to the Dairy.
    Edith steps back from the Dairy to the Cairn.
    Finn steps back from the Mill to the Cairn.

It also happens if all four get a turn, in the order Finn, Cora, Edith, Ada. Hard cases 272, 298 and 432
didn't finish either. For 298, the order is Finn, Ada, Bram, Edith.

**2. A walker who's done, or is only carried from here on, is offered needless steps.** In `--case 34`,
this tells the first six true steps, which include all of Edith's:

    Edith walks to Cairn
    Ada walks to Stile, X
    Edith walks to Lodge
    Edith carries Finn to Stile
    Edith walks to Forge
    nudge Edith

It should have no step to offer for Edith, since README.md says that it "has none to offer if he's done,
is carried next…". It offers "Edith steps back from the Forge to the Stile", and then three more steps,
back along her whole route to the Mill. The story can still be accepted, but nothing in the snow calls for
those steps, and the player is led on past a route that was right and complete.

Likewise in `--case 82`, after the first seven steps of `solution`, Cora is at X and is only carried from
there on, which is the ticket's own example of "no step to offer". `nudge Cora` backs her to the Pond, and
then the Well. Plain `nudge` then has Finn carry her to X and back, in 12 steps where 10 would do.

Along the true stories, a finished walker was offered a step in 478 of the 2,800 cases, including 259 of
the 500 hard ones, and one who's only carried in 47. NOTES.md's last open question allows these steps, so
it disagrees with README.md and the ticket.

**3. Some sentences that turn around are written down as all backward.** In `--case 11`, type
`Finn walks to Gate`, and then one of these. Each should be refused, as NOTES.md says, and as
"Finn walks to X and then back" is. Instead the forward step is lost, or becomes a backward one.

| Typed | Written down |
|-|-|
| `Finn walks to X and then backward` | steps back from the Gate to X |
| `Finn walks to X, then backwards` | steps back from the Gate to X |
| `Finn walks Gate→X and then backward` | steps back from X to the Gate |
| `Finn walks to X, then back, to the Gate backward` | steps back from the Gate to X, and from X to the Gate |

### For the owner to decide
These are as documented, but could hurt a player.
- **"No step to offer" reads the same for someone who's done and someone who's waiting.** In easy case 1,
  `nudge Finn` says it of an empty story, though Finn has a route to walk. A player may take it that he stayed home.
- **`order` doesn't say that it kept each walker's own order.** In case 11, after `Finn walks Gate→X, Hall→Gate`,
  it says "No order makes every step possible", though `move 2 before 1` makes both possible.
- **Nothing is saved.** `quit`, or the end of input, drops every story without asking, even those that `new` put away.

## 2027-01-08, a second review, of 791dc52

The code hasn't changed since the review above, so its bugs stand. This one looked where that one didn't.

### What was tried
- On 24,500 more cases (easy 10000–29999, medium 10000–12999, hard 10000–11499): each level's counts, the
  truth of every clue as it's worded, that everyone leaves home and someone is carried, `look` at every place
  against `tracks`, `submit` and `sketch` of the solution, and the width of all of those replies.
  The slowest case, hard 11406, took 7 s to make on a busy machine.
- On cases 0–299 of each level: `map N` for every size, and 9,000 sketches of shuffled, partial and impossible
  stories, character by character against a separate model. Also `order` after each step of the true story.
- A search for the slowest `order`, over 175,000 stories of 40 steps in 25 cases with nine crossings (76 ms at worst).
- Odd options and operands, odd words after commands, a real terminal, input that's closed or is a folder,
  output that's full, a line of 100 MB, and the 21 given examples.

Nothing panicked, and no clue, drawing or verdict was wrong. There was one small bug.

### Bugs
**1. `new` with a comma in the number opens a different case.** In any case, type one of these.

| Typed | Opened |
|-|-|
| `new 12,345` | case 345 |
| `new hard 1,000` | hard case 0 |
| `new 4,294,967,295` | case 295 |
| `new hard 12 345` | hard case 345 |

Each should open the case that was named, or be refused, as `new 12.5` and `--case 1,000` are. Players pass
these numbers on, and most random ones have five digits. The game gives no warning: the only sign is the
number in the title, above the briefing and the map. `undo` does bring back the case before.

### For the owner to decide
These are as documented, or could fairly be wanted, but could hurt a player.
- **`order` can seem to rule out a story that's right so far.** In `--case 59`, `Finn walks to Well, Stile, X`
  tells the first three true steps, and `nudge` says "Nothing is wrong so far". But `order` says "No order of
  these steps fits the crossings", and that "step 2 must follow step 3". Those steps are in the right order,
  and what mends the crossing is a backward step that's still to be told. The reply doesn't mention that
  possibility, so a player may drop a true theory. Some start of the true story got this reply in 69 of 900 cases.
- **Going back to an earlier case costs the open case's story, for good.** In `--case 11`, type `new 11`,
  `Edith walks to Well`, `undo` and `undo`. The only way back is to undo the whole of the newer story, and
  there's no redo. Opening that case again gives an empty story.
- **A route that names its start without "from" can gain a step.** In hard case 1, Edith is carried from the
  Forge to the Pond. Telling her route by itself, `Edith walks Pond to Inn` writes down a walk from the Forge
  to the Pond as well. `Edith walks from Pond to Inn` and `Edith walks Pond→Inn` are one step.
- **A backward sentence that turns around isn't always refused.** In case 11, with Finn at X,
  `Finn backs to Gate and back` is refused. But `Finn backs to the Gate and back to X` is written down as two
  backward steps, of which the second is impossible. It can be read as all backward, though NOTES.md gives
  "to X and back to the Oak" as its example of a refusal. This could be settled along with bug 3 above.
