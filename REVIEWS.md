# Reviews

## 2027-01-08, of 8217b5b
One bug was found. Keys are given from the start of the program, where the first Space closes the briefing.

### Bug: with no mark ahead, the screen doesn't warn of foragers who are about to go out
- **Input:** `tmp/main --seed 0`, then Space, `i`, and Space 16 times. It's the evening of day 6. The court is at Thaxstow, with no mark and 0 sacks on its wagons. Read Thaxstow's notes and the plan (`p`), close the plan, and press Space once more.
- **Right answer:** Thaxstow's winter and the plan both say that foragers may go out. NOTES.md: "While the court may have to forage, the screen says so beside a town's winter, a new mark's figures, a banquet and the plan." README.md also says that the screen tells when foragers may matter.
- **What it did:** The notes say "Winter: needs 37, keeps 59" in green, without "Foragers may take more", and the plan has no word of foragers. The court's row does say "Nowhere to go!". In that very watch, foragers strip the tithe barn of 34, and the notes become "needs 37, keeps 25".
- **Also seen:** at seed 7 with the same keys, and in the ticket's case 6, where Ryeton is one road from a court with bare wagons and no mark. There the warning appears only once a door is chalked. In 70 random tours, foragers went out unannounced in the next watch 28 times, and never while a mark was waiting.

### For the owner to decide
These follow the rules as they're written, but could cost a player a town.
1. **Should a reeve bury before word has come?** This is the open question in NOTES.md. In the bug's position, `b` lists "He'll bury nothing until word has come." Foragers go first to the court's own town, which its own emptying never warns, so the town most at risk may be one that can't be saved.
2. **Should digging up a pit warn that it will leave the town short?** The sacks go back behind chalked doors, where the court takes them. Seed 7: Space, `i`, `1`, Enter, `w`, `w`, `R`, Enter, `i`, `1`, Enter, `2`, Enter. Ryeton "needs 32, keeps 52". Then `b`, `2`, Enter makes that "keeps 28". The deal shows only its sacks and price, whereas chalking shows the winter beforehand.
3. **Should the deal say that a burial in a calm town wears off?** In the tests' high street, 27 of 60 sacks were back in the barns three days after one, where foragers can take them. README.md says so, but neither the deal nor the briefing does.

### What was tried, and was right
- In the built program: the ticket's case 6, a low offer for a pit, stray keys in the list of deals, chalking a buried barn, a plan of 15 marks, and shrinking the window during a dialog.
- `r` and `n` after a dismissal, a negative seed, the largest seed, bad arguments, and no terminal.
- 322 keys typed ahead, which took 1.5 s at 80 by 24 and 10 s at 400 by 120.
- 70 tours of random rides, marks and deals, half with doubled harvests, of which 31 reached winter. In their 13,624 screens at 80 by 24 nothing panicked, and no line was cut short but the row of marks and the bar of a doubled barn.
- Rule 6's grain to spare, for all 100,000 seeds that the game picks from. The leanest has 72 sacks over the tour's dinners and banquets. Whether each can be won wasn't tried.
