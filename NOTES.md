# Notes

## Open questions about the spec
None.

## Rules that must always hold
1. Every sack is stored, hidden, carried or eaten. None appears and none vanishes.
2. A village hides food only after a warning has traveled there, along market roads, from a town that was emptied.
3. The court visits my marks in the order that I chalked them, and skips none.
4. When a mark falls short, the court forages nearby. It takes nothing from farther off, and nothing that's hidden.
5. A town is counted as fed only if it really has enough for winter.
6. Every kingdom gives me a fair start: I can reach every town, none starts hungry, and there's enough to spare for the whole tour, with its banquets.
7. No party comes without a letter, or before its due day, and none comes twice. Guests eat only what was behind the door beyond its tally, and foragers never go out to make up a banquet.
8. Burying takes nothing from behind a chalked door, from my mules or from another town, and leaves the town with just as much for winter as it had.
9. If foragers would go out today while I only wait, the screen says that they may.
10. What an offer says that the town will keep is what its notes say straight after the deal. Looking at an offer changes nothing.
11. No figure in a town's notes is ever cut off.

## Other rules
These are the ones that neither SPEC.md nor README.md gives.

**The kingdom and the court**
- A kingdom is never rolled again, so rule 6's grain to spare rests on long odds. Careful play must win seeds 0 to 39.
- A road has two or three leagues. The court takes a watch longer than a rider on a market road, and two longer on a lane.
- The court starts with three nights in the palace and 50 sacks. The palace isn't one of the capital's barns, and sets off no warning.
- A door has at most one mark waiting.
- On the last night of a stay, the court eats all that's over the 20 sacks that its wagons can take away.
- A town's five days of fear start again whenever it hears more word.
- Each watch, a frightened town hides two sacks from each unchalked barn, and one from each chalked barn unless its reeve has sworn. A calm town brings one back to each unchalked barn.

**Favor and crowns**
- Favor starts at 6 of 10. A short mark, foraging for a dinner and a night with no mark each cost 1, and a hungry night and a snub each cost 2. Foragers who find nothing add no cost of their own.
- Four towns have a sight. The first stay in each earns 2 favor and 5 crowns, and a banquet earns 1 favor and 5 crowns.
- All of a watch's gains and losses count, and are added up first. At 0 favor the officer is dismissed, even on the last night.
- The officer starts with 30 crowns. A reeve asks 5 for an oath, 1 for every 5 sacks in his pit, 1 for every 2 that he sells, and 1 for every 10 that he buries. Each price is rounded up, and then doubled while his town is afraid.
- Each reeve has a secret lowest price, which his temper hints at.
- A reeve sells from his fullest unchalked barn, and never from the pit. If the unchalked barns are empty and the pit holds more than the town needs, he says that his spare grain is all there, unless the mules are full.

**The screen**
- The map always shows where word and the court are, and which towns are short. What's on a road is drawn a little to one side where it would cover something.
- The briefing says that the map needs color.
- A barn's count is as of the officer's last visit, or the last time that the court moved in at that town or took from it.
- Forecasts stop at winter. They allow for the parties that have written and the warnings that the marks will set off. They take a barn that wasn't inspected to hold just enough for its tally, and foretell neither a banquet nor a snub there.
- The chronicle names a letter's party, its due day and its banquet. While a party is expected, the main screen shows the next one: its banquet, its mark or else its due day, and any sacks lacking. It also warns if the wagons will run out after any banquet that's to come.
- The chronicle and the row of marks don't scroll. `c` shows the last 19 entries, and the row as many marks as fit.
- After the marks, the plan lists the expected parties that have none, and then the inspected towns that could sell grain, nearest first. Their offers are to empty mules, by the last counts.
- While the window is too small, the game is paused, and only Ctrl-C and Ctrl-Z work.
