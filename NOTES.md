# Notes

## Open questions about the spec
- **Must the player tell the very story that the generator invented?** Taken as no. Snow can't show the order of steps that never meet, so any story that fits is accepted. Only the missing walker's ending has to be unique.
- **What counts as evidence?** Taken as true facts beside the tracks, such as a dropped scarf or someone seen at a window.
- **May someone walk backward over fresh snow?** Taken as no: the spec only has them step back in their own prints.
- **May someone step backward while carrying?** Taken as yes, and it deepens the prints.
- **Does "Finn walks to the Gate and back to the Hall" turn around if he's already at the Gate?** Taken as no: a route may name the place that it starts from, so no step is told before "back", and it's one backward step.

## Rules that must always hold
1. An accepted story accounts for every print, and invents none.
2. At each crossing, the later step lies on top.
3. Nobody jumps across the field, is carried from where they aren't, or steps back in prints that aren't their own.
4. A story that fits the snow and the evidence is never refused.
5. Every case can be solved, and its evidence never lies.
6. Every accepted story leaves the missing walker in the same place, so I never have to guess.
7. The map shows the snow that my story is checked against.
8. A hint or a nudge never misleads me.
9. `undo` can bring back any story that `new` put away, just as I left it.
10. A sentence that names only stretches writes down one step for each, and no other.
11. In every case, a line of prints in the missing walker's size stops at X: more such stretches point into X than out of it.
12. `order` never adds, drops or alters a step, or swaps two steps of one walker.
13. `order` says that no order works only when none does.
14. If some interleaving of my routes, of up to 40 steps, would be accepted, then `order` leaves one that's accepted.
15. `nudge Finn` never offers another walker's step.
16. Asking for a nudge changes nothing: not my story, not what `undo` takes back, and not the next hint.
17. Each step that a nudge offers leaves me exactly one step nearer to an accepted story, whomever I ask about.
18. A sentence adds no step if it tells a step before any word for going backward, and has "back", "backward" or "backwards" straight after "and" or "then", whatever the commas.
19. `new` never ignores a number or a level that I typed.

## Other rules that a player would notice
The game's `rules` and `help` pages (src/guide.stet) give the rules of the snow and the commands.
- A level and a number from 0 to 4294967295 always give the same case, since players pass them on. `new` alone opens the next number. A `new` with more than one number, whether commas or spaces part them, or more than one level, is refused, even if they're the same.
- `new` asks nothing. Once the open case has no change left to take back, `undo` returns to the case before it, with its story, that story's earlier versions and the hints given, and prints its opening and its story. This goes back through every `new` that wasn't refused, even one that reopened the same case.
- Easy cases have 3 people and 6 to 8 stretches, medium ones 4 and 9 to 11, and hard ones 4 and 12 to 14. A hard one can take a few seconds to make.
- The first clue is always that the missing walker isn't at home. There's at least one more, and each of those is needed to settle the ending.
- In every case everyone leaves home, someone is carried, someone has to step backward, and the ending can't be settled without the crossings.
- No hint says where the missing walker is.
- `nudge Finn` offers a step of Finn's just when one starts a shortest way to finish the story as it stands, counting everyone's steps. A carry is the carrier's step. It's plain `nudge`'s step if that's his, and always the same for the same story. If there's none, it says that it has no step to offer for him, in the same words whether he's done or has to wait. Of a story that's astray or complete, it says what plain `nudge` does.
- One word after `nudge` is read as a name, which may be the missing walker's, and is refused as in a sentence if it names nobody in this case. With more words, the line isn't a command.
- Any step can be written down, even an impossible one, so that routes can be told first and ordered later.
- Any start of a name will do for it, except "in" and "for".
- A sentence goes all forward or all backward. One that turns around, by rule 18 or as in "to X, back to the Oak", is refused. If it also has a word that names nobody or no place, the reply is about that word.
- Where all of a sentence's places come in pairs joined by an arrow, each pair is one step, in the order typed, wherever the walker is. Forward, it goes from the first place to the second. Backward, it goes from toe to heel of the snow's stretch between them, or from the first to the second if there's none. Such a sentence is refused if a pair names one place twice.
- Any other sentence with an arrow, such as one with "Hall→Gate→X", "Hall, Gate→X" or "→Gate→X", is a route if it goes forward, and is refused if it goes backward. A refused sentence adds no step.
- A sketch names the tracks that it can't draw: those off the map, and a second one along a stretch. Only `submit` and `nudge` say whether each step is possible.
- A refusal lists impossible steps if there are any, or else differences in the snow, or else who's left outdoors and which clues are contradicted.
- A route or a row of `tracks` that's wider than 80 columns is broken, with as much on each line as fits. A route breaks before a sign, and goes on after nine spaces. A row of `tracks` breaks after a comma, and goes on under "Lies on top of". No line ends in a space.
- `erase Finn` removes Finn's own steps, keeps those in which he's carried, and prints the story even if he had none. A word that doesn't start the name of someone in this case is read as a number.
- `before 3 SENTENCE` and `after 3 SENTENCE` read the sentence as if the story stopped there, put its steps there, and print the story. Later steps are only renumbered. The number may be a range. A bad number is refused first, as in `move`, even with no sentence. Then a bad sentence is refused as it is alone. With no sentence, or a command in its place, even a faulty one, the reply is `Say "before 3 Ada walks to Oak".`
- `order` interleaves the walkers' steps, and answers within two seconds. A carry is the carrier's step. An order works if every step is possible and, at each crossing of two stretches that the story treads, the top one is trodden last. All else is left to `submit`, which judges the story in the order that it has.
- Of the orders that work, `order` takes the one whose first step has the lowest present number, then its second, and so on. It leaves alone a story that's empty, has more than 40 steps, works already or has no order that works, and says why.
- If no order makes every step possible, `order` takes the one that starts with the most possible steps, ignoring crossings and with ties as above. It lists each walker's next step from there, lowest number first.
- If only the crossings are in the way, `order` lists the fewest that no order of possible steps keeps together, as `tracks` orders them. A tie goes to the list whose first crossing comes earliest there, then its second, and so on. Each names the highest-numbered step on its two stretches. Straight after the list comes the line "If you have a backward step still to tell, that may mend this."
- `order`, `before`, `after` and `erase Finn` are each one change for `undo`, unless they changed nothing.
