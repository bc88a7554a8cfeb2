# Notes

## Open questions about the spec
None.

## Rules that must always hold
1. Every sack is stored, hidden, carried or eaten. None appears and none vanishes.
2. A village hides food only after a warning has traveled there, along market roads, from a town that was emptied.
3. The court visits my marks in the order that I chalked them, and skips none.
4. When a mark falls short, the court forages nearby. It takes nothing from farther off, and nothing that's hidden.
5. A town is counted as fed only if it really has enough for winter.
6. Every kingdom gives me a fair start: I can reach every town, none starts hungry, and there's enough to spare for the whole tour, with its banquets.
7. No party comes without a letter, or before its due day, and none comes twice.
8. Guests eat only what was behind the door beyond its tally. Foragers never go out to make up a banquet.
9. Burying takes nothing from behind a chalked door, from my mules or from another town.
10. Burying leaves the town with just as much for winter as it had.
11. If foragers would go out today while I only wait, the screen says that they may.
12. What an offer says that the town will keep is what its notes say straight after the deal. Looking at an offer changes nothing.
13. No figure in a town's notes is ever cut off.

## Other rules
- A kingdom is never rolled again. Rule 6's grain to spare rests on long odds, and nothing makes sure of a winning route, but careful play must win seeds 0 to 39.
- Riding takes a watch for each league, and a road has two or three. Inspecting, waiting and a refused offer take one watch. Nothing else takes time.
- The court takes a watch longer than a rider on a market road, and two longer on a lane. It goes by the quickest way.
- The court starts with three nights in the palace and 50 sacks. The palace isn't one of the capital's barns, and sets off no warning.
- A tally is one to four nights. Chalk can't be rubbed out, and a door has at most one mark waiting.
- A town has three barns, and the court finds all that's behind a chalked door. It opens other doors only when it forages.
- On the last night of a stay, the court eats all that's over the 20 sacks that its wagons can take away.
- Foragers strip whole barns, chalked or not: those of the court's own town first, then the nearest, and the fullest among equals. On the road, its town is the last that it passed. They stop once they've made up what was lacking, and what's on the wagons doesn't count toward a tally.
- A town is emptied whenever the court or its foragers strip one of its barns. It doesn't hide its own food until word of some other town reaches it.
- Word travels six leagues at most, and a town stays afraid for five days after it last heard any. A barn that the court finds empty sets off none.
- Each watch, a frightened town hides two sacks from each unchalked barn, and one from each chalked barn unless its reeve has sworn. A calm town brings one back to each unchalked barn.
- Favor starts at 6 of 10. A short mark, foraging for a dinner and a night with no mark each cost 1, and a hungry night and a snub each cost 2. Foragers who find nothing add no cost of their own. A watch's gains and losses are added up first. At 0 the officer is dismissed, even on the last night.
- Four towns have a sight. The first stay in each earns 2 favor and 5 crowns.
- Four letters come, one in each of days 9 to 11, 13 to 15, 17 to 19 and 21 to 23. Each arrives as its day ends, wherever the officer is, and names a party and a banquet of 6 to 10 sacks. The party is due five days later.
- The seed alone decides the letters, and they change nothing in its kingdom. Nothing on the screen gives one away before it comes.
- A party joins the first mark that the court moves into on or after its due day. A mark takes one party, the oldest. One that hasn't joined by winter never comes, and costs nothing. Guests change no mark, stay or route.
- If what's behind the door covers both tally and banquet, the banquet is eaten at once, and earns 1 favor and 5 crowns. What's on the wagons, hidden or foraged doesn't count. Otherwise the party is snubbed, and leaves without eating. A mark that's short of its own tally costs and forages as well.
- The officer starts with 30 crowns. A reeve deals only after an inspection. He asks 5 for an oath, which lasts all tour, 1 for every 5 sacks in his pit, 1 for every 2 that he sells, and 1 for every 10 that he buries. Each price is rounded up, and then doubled while his town is afraid.
- Each reeve has a secret lowest price, which his temper hints at. After turning down one offer, he takes only his full price.
- An offer shows the town's winter as it would be if the reeve took it, whatever is offered and even if the purse can't meet his price. It has the notes' colors, so it's red when short, and their warning of foragers. The deal can still be made.
- The mules carry 10 sacks. A reeve sells from his fullest unchalked barn, and only what his town can spare, counting its pit but not its chalked barns. He sells nothing from the pit. If the unchalked barns are empty and the pit holds more than the town needs, he says that his spare grain is all there, unless the mules are full.
- A reeve buries all that's in his town's unchalked barns, at once. He does it in any town that word has ever reached, even one that's calm again, and in no other. It costs no favor, and sets off no word.
- Buried sacks are like any others in the pit. Each goes back to its own barn when the pit is dug up, and a calm town brings them back at its usual pace.
- The map always shows where word and the court are, and which towns are short. What's on a road is drawn a little to one side where it would cover something. A barn's count is as of the officer's last visit, or the last time that the court moved in at that town or took from it.
- The map needs color, which is all that tells a warned or short town from an inspected one. The briefing says so. On a terminal of 16 colors, all of its ground is black.
- Forecasts stop at winter. They allow for the parties that have written and the warnings that the marks will set off. They take a barn that wasn't inspected to hold just enough for its tally, and foretell neither a banquet nor a snub there.
- Forecasts leave out foraging, so the map turns a town red only once foragers have been. While the court may have to forage, the screen says so beside a town's winter, a new mark's figures, a banquet and the plan. A town that wasn't inspected says so only on the day that they may go out.
- With no mark waiting, the screen warns of foragers from the morning that the wagons lack that night's dinner. A new mark that would feed the court in time takes the warning away, in its own figures too.
- While a party is expected, the main screen shows the next one: its banquet, its mark or else its due day, and any sacks lacking. It also warns if the wagons will run out after any banquet that's to come.
- The chronicle and the row of marks don't scroll. `c` shows the last 19 entries, and the row as many marks as fit.
- `p` takes no time, and scrolls if it must. It lists every waiting mark, then the expected parties that have none, and then the inspected towns that could sell grain, nearest first. Their offers are to empty mules, by the last counts.
- `w` is the same as pressing Space until a letter comes, the court moves in at a mark, something costs favor or the tour ends.
- While the window is too small, the game is paused, and only Ctrl-C and Ctrl-Z work.
- A win scores 10 for each point of favor and 1 for each crown. A tour isn't saved.
