# Notes

## Open questions about the spec
- **What does the court find?** The spec says that it "eats everything it finds", and also that the player can leave everyone enough for winter. Here a town has three barns, and the court finds all that's behind a chalked door. It opens other doors only when it forages.
- **When is a town emptied?** Here, whenever the court or its foragers strip one of its barns. If it took all three, a careful player would never set off a warning.
- **Does an emptied town hide its own food?** Here it doesn't, until word of some other town reaches it, since the spec says that a warning has to travel there.
- **Should a forecast say what foragers will take?** Here it only says that they may come, since their haul depends on barns that the officer may not have seen. So the map turns a town red only once they've been.
- **Must every kingdom be winnable?** Here a bad roll is never thrown away. Rule 6's grain to spare rests on long odds, and nothing makes sure of a winning route.
- **Should the chronicle and the row of marks scroll?** Here `c` shows the last 19 entries, of some 50 in a tour. The row shows as many marks as fit, which is about four at 80 columns, so a later mark's "(short)" is out of sight.
- **Should the map work without color?** Here only color tells a warned or short town from an inspected one, so with NO_COLOR the player has to read each town's notes.

## Rules that must always hold
1. Every sack is stored, hidden, carried or eaten. None appears and none vanishes.
2. A village hides food only after a warning has traveled there, along market roads, from a town that was emptied.
3. The court visits my marks in the order that I chalked them, and skips none.
4. When a mark falls short, the court forages nearby. It takes nothing from farther off, and nothing that's hidden.
5. A town is counted as fed only if it really has enough for winter.
6. Every kingdom gives me a fair start: I can reach every town, none starts hungry, and there's enough to spare for the whole tour.

## Other rules
- Riding takes a watch for each league, and a road has two or three. Inspecting, waiting and a refused offer take one watch. Nothing else takes time.
- The court takes a watch longer than a rider on a market road, and two longer on a lane. It goes by the quickest way.
- The court starts with three nights in the palace and 50 sacks. The palace isn't one of the capital's barns, and sets off no warning.
- A tally is one to four nights. Chalk can't be rubbed out, and a door has at most one mark waiting.
- On the last night of a stay, the court eats all that's over the 20 sacks that its wagons can take away.
- Foragers strip whole barns, chalked or not: those of the court's own town first, then the nearest, and the fullest among equals. On the road, its town is the last that it passed. They stop once they've made up what was lacking, and what's on the wagons doesn't count toward a tally.
- Word travels six leagues at most, and a town stays afraid for five days after it last heard any. A barn that the court finds empty sets off none.
- Each watch, a frightened town hides two sacks from each unchalked barn, and one from each chalked barn unless its reeve has sworn. A calm town brings one back to each unchalked barn.
- Favor starts at 6 of 10. A short mark, foraging for a dinner and a night with no mark each cost 1, and a hungry night costs 2. Foragers who find nothing add no cost of their own. A watch's gains and losses are added up first. At 0 the officer is dismissed, even on the last night.
- Four towns have a sight. The first stay in each earns 2 favor and 5 crowns.
- The officer starts with 30 crowns. A reeve deals only after an inspection. He asks 5 for an oath, which lasts all tour, 1 for every 5 sacks in his pit, and 1 for every 2 that he sells, and double while his town is afraid.
- Each reeve has a secret lowest price, which his temper hints at. After turning down one offer, he takes only his full price.
- The mules carry 10 sacks. A reeve sells from his fullest unchalked barn, and only what his town can spare, counting its pit but not its chalked barns.
- The map always shows where word and the court are, and which towns are short. What's on a road is drawn a little to one side where it would cover something. A barn's count is as of the officer's last visit, or the last time that the court moved in at that town or took from it.
- Forecasts stop at winter. They allow for the warnings that the marks will set off, and take a barn that wasn't inspected to hold just enough. They leave out foraging, so while the court may have to forage, the screen says so beside a town's winter and a new mark's figures.
- While the window is too small, the game is paused, and only Ctrl-C and Ctrl-Z work.
- A win scores 10 for each point of favor and 1 for each crown. A tour isn't saved.
