# Notes

## Rules that must always hold
1. An accepted story accounts for every print, and invents none.
2. At each crossing, the later step lies on top.
3. Nobody jumps across the field, is carried from where they aren't, or steps backward anywhere but in their own prints.
4. A story that fits the snow and the evidence is never refused, even if it isn't the one that the generator invented.
5. Every case can be solved, and its evidence never lies.
6. Every accepted story leaves the missing walker in the same place, so the player never has to guess.
7. In every case, a line of prints in the missing walker's size stops at X: more such stretches point into X than out of it.
8. The map shows the snow that the story is checked against.
9. A sentence that names only stretches writes down one step for each, and no other.
10. A sentence adds no step if it tells a step before any word for going backward, and has "back", "backward" or "backwards" straight after "and" or "then", whatever the commas.
11. `order` never adds, drops or alters a step, or swaps two steps of one walker. It says that no order works only when none does, and if some interleaving of a story of up to 40 steps would be accepted, it leaves one that's accepted.
12. A hint or a nudge never misleads. Each step that a nudge offers leaves the player exactly one step nearer to an accepted story, whomever they ask about, and `nudge Finn` never offers another walker's step.
13. Asking for a nudge changes nothing: not the story, not what `undo` takes back, and not the next hint.
14. `new` never ignores a number or a level that was typed, and `undo` can bring back any story that it put away, just as it was left.

## Other rules that a player would notice
The game's `rules` and `help` pages (src/guide.stet) give the rules of the snow and the commands.

### Cases
- Easy cases have 3 people and 6 to 8 stretches, medium ones 4 and 9 to 11, and hard ones 4 and 12 to 14. A hard one can take a few seconds to make.
- Evidence is true facts beside the tracks, such as a dropped mitten or someone seen at a window. The first clue is always that the missing walker isn't at home, and there's at least one more, each of which is needed to settle the ending.
- In every case, everyone leaves home and someone is carried. A carrier may step backward, and that deepens the prints too.
- Case numbers run from 0 to 4294967295, and `new` alone opens the next. `new` asks nothing first, and is refused if it has two numbers or two levels, even two that are the same.
- When `undo` returns to an earlier case, it prints that case's opening and its story. It goes back through every `new` that wasn't refused, even one that reopened the same case.

### Sentences
- Any step can be written down, even an impossible one, so that routes can be told first and ordered later. A refused sentence adds no step.
- Any start of a name will do for it, except "in" and "for".
- A route may name the place that it starts from, and that tells no step. So if Finn is already at the Gate, "Finn walks to the Gate and back to the Hall" doesn't turn around, and is one backward step.
- Besides the turns of rule 10, a sentence is refused if it ends with "back", or goes back after a forward route, as in "walks to X, back to the Oak". But "backward" after each step, as in "walks to X backward, to the Oak backward", is no turn. If a turn also has a word that names nobody or no place, the reply is about that word.
- Where all of a sentence's places come in pairs joined by an arrow, each pair is one step, in the order typed, wherever the walker is, and a pair that names one place twice is refused. Forward, the step goes from the first place to the second. Backward, it goes from toe to heel of the snow's stretch between them, or from the first to the second if there's none. Any other sentence with an arrow, such as one with "Hall→Gate→X", "Hall, Gate→X" or "→Gate→X", is a route if it goes forward, and is refused if it goes backward.

### Revising the story
- `erase Finn` keeps the steps in which Finn is carried, and prints the story even if he had none of his own. A word that doesn't start the name of someone in this case is read as a number.
- `before 3 SENTENCE` and `after 3 SENTENCE` print the story, and the number may be a range. A bad number is refused first, as in `move`, even with no sentence. Then a bad sentence is refused as it is alone. With no sentence, or a command in its place, even a faulty one, the reply is `Say "before 3 Ada walks to Oak".`
- Of the orders that work, `order` takes the one whose first step has the lowest present number, then its second, and so on. A carry is the carrier's step. It leaves alone a story that's empty, has more than 40 steps, works already or has no order that works, and says why.
  - If no order makes every step possible, it takes the one that starts with the most possible steps, ignoring crossings and with ties as above. It lists each walker's next step from there, lowest number first.
  - If only the crossings are in the way, it lists the fewest that no order of possible steps keeps together, as `tracks` orders them. A tie goes to the list whose first crossing comes earliest there, then its second, and so on. Each names the highest-numbered step on its two stretches. Straight after the list comes the line "If you have a backward step still to tell, that may mend this."

### Help
- No hint says where the missing walker is.
- One word after `nudge` is read as a name, which may be the missing walker's, and is refused as in a sentence if it names nobody in this case. With more words, the line isn't a command. A carry is offered for the carrier, and the same story always gets the same step. "No step to offer" is worded the same for someone who's done and someone who has to wait.

### What's printed
- A sketch names the tracks that it can't draw: those off the map, and a second one along a stretch. It doesn't say whether each step is possible.
- When `submit` refuses a story, it lists impossible steps if there are any, or else differences in the snow, or else who's left outdoors and which clues are contradicted.
- A route or a row of `tracks` that's wider than 80 columns is broken, with as much on each line as fits. A route breaks before a sign, and goes on after nine spaces. A row of `tracks` breaks after a comma, and goes on under "Lies on top of". No line ends in a space.
