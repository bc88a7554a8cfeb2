# Reviews

## 2027-01-08, of 8217b5b
One bug was found. Keys are given from the start of the program, where the first Space closes the briefing.

### Bug: with no mark ahead, the screen doesn't warn of foragers who are about to go out
- **Input:** `tmp/main --seed 0`, then Space, `i`, and Space 16 times. It's the evening of day 6. The court is at Thaxstow, with no mark and 0 sacks on its wagons. Read Thaxstow's notes and the plan (`p`), close the plan, and press Space once more.
- **Right answer:** Thaxstow's winter and the plan both say that foragers may go out. NOTES.md: "While the court may have to forage, the screen says so beside a town's winter, a new mark's figures, a banquet and the plan." README.md also says that the screen tells when foragers may matter.
- **What it did:** The notes say "Winter: needs 37, keeps 59" in green, without "Foragers may take more", and the plan has no word of foragers. The court's row does say "Nowhere to go!". In that very watch, foragers strip the tithe barn of 34, and the notes become "needs 37, keeps 25".
- **Also seen:** at seed 7 with the same keys, and in the ticket's case 6, where Ryeton is one road from a court with bare wagons and no mark. There the warning appears only once a door is chalked. In 70 random tours, foragers went out unannounced in the next watch 28 times, and never while a mark was waiting.

### For the owner to decide
These follow the rules as they're written, but could cost a player a town.
1. **Should a reeve bury before word has come?** This is the open question in NOTES.md. In the bug's position, `b` lists "He'll bury nothing until word has come." Foragers go first to the court's own town, which its own emptying never warns, so the town most at risk may be one that can't be saved.
2. **Should digging up a pit warn that it will leave the town short?** The sacks go back behind chalked doors, where the court takes them. Seed 7: Space, `i`, `1`, Enter, `w`, `w`, `R`, Enter, `i`, `1`, Enter, `2`, Enter. Ryeton "needs 32, keeps 52". Then `b`, `2`, Enter makes that "keeps 28". The deal shows only its sacks and price, whereas chalking shows the winter beforehand.
3. **Should the deal say that a burial in a calm town wears off?** In the tests' high street, 27 of 60 sacks were back in the barns three days after one, where foragers can take them. README.md says so, but neither the deal nor the briefing does.

### What was tried, and was right
- In the built program: the ticket's case 6, a low offer for a pit, stray keys in the list of deals, chalking a buried barn, a plan of 15 marks, and shrinking the window during a dialog.
- `r` and `n` after a dismissal, a negative seed, the largest seed, bad arguments, and no terminal.
- 322 keys typed ahead, which took 1.5 s at 80 by 24 and 10 s at 400 by 120.
- 70 tours of random rides, marks and deals, half with doubled harvests, of which 31 reached winter. In their 13,624 screens at 80 by 24 nothing panicked, and no line was cut short but the row of marks and the bar of a doubled barn.
- Rule 6's grain to spare, for all 100,000 seeds that the game picks from. The leanest has 72 sacks over the tour's dinners and banquets. Whether each can be won wasn't tried.

## 2027-01-08, of 7578161
This looked where the review above didn't, and found one small bug, in the display alone. The code is the same, so that review's bug and questions still stand. Keys are given in the same way.

### Bug: with 100 or more sacks in a pit, the day of the count is cut off
- **Input:** `tmp/main --seed 136`, then Space, `i`, `1`, Enter, `2`, Enter, `W`, Enter, `i`, `w`, `w`, `b`, `4`, Enter, Space 8 times, `I`, Enter, `W`. That buries Wenden's barns, rides away on day 10, and looks back at its notes.
- **Right answer:** "hidden 105 as of day 10". Nothing else on the screen tells how old a count is, and the ticket says that all of it must read well at 80 by 24.
- **What it did:** It shows "hidden 105 as of day …", at 120 by 40 as well. A count from day 8 is shown whole. Only the richest towns have 100 sacks, so it's rare.

### For the owner to decide
1. **Should an oath warn that it will leave the town short?** "Keeps" counts the sacks that villagers will carry off from chalked doors, and an oath gives those to the court. Seed 7: Space, `i`, `1`, Enter, `w`, `R`, Enter, `i`, `1`, Enter, `2`, Enter. Ryeton "needs 32, keeps 33". Then `b`, `1`, Enter makes that "keeps 18". The deal shows only its price, and neither it nor the chalk can be taken back. This is like question 2 above.
2. **Should a key stop `w`?** A key pressed while it runs jumps to its end, even Esc, and neither README.md nor NOTES.md says so. Seed 7: Space, `i`, `1`, Enter, `w`, and `w` again once the court has moved in. Press Esc when "Nowhere to go!" appears, on the morning of day 6. It's at once day 7, and a favor is lost, though there was a day left to chalk a door.
3. **Should the map suit a terminal of 16 colors?** With `TERM=xterm`, `screen` or `linux` and no `COLORTERM`, its dark ground becomes plain green, yellow and cyan. Names are then light gray on those, and a warned town's name is the same bright yellow as the market roads. README.md says only that the map needs color. With 256 colors the ground stays dark.

### What was tried, and was right
- **The terminal, in the built program:** Ctrl-Z during `w` and in a small window, resizing before `fg`, a window of 1 by 1, Ctrl-C in a dialog, closing the terminal during `w`, and piped input or output. Pasted text, function and control keys, and non-ASCII letters change nothing on the map. It uses no processor time while idle.
- **A long queue:** 43 waiting marks at seed 3, typed ahead in 0.4 s. The plan scrolls to its end, and opens at the top again. That tour ended in a dismissal on the last night, and `r` started it afresh.
- **Late in a tour:** 300 careful tours were handed over to random keys, mostly between days 9 and 29, at four window sizes. In 36,583 screens nothing panicked, and nothing was cut short but the row of marks and the line above. Every mark was reached in the watch that was forecast. Every inspected barn held what was forecast, unless foragers might go out first.
- **Whether a seed can be won,** which nothing guarantees: all of seeds 40 to 1239 can. The tests' careful officer wins all but 37 within 300 tries, and wider searches won those. The hardest were 932 and 1007.
