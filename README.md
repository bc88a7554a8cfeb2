# Ahead of the Queen

Ahead of the Queen is a full-screen terminal game for one player. You're the officer who finds lodging for a ravenous royal court, and you ride ahead of it, choosing its stops while villagers hide their food from the news of your coming.

The court tours for 30 days and eats 10 sacks a night. You win if the Queen still favors you when winter comes, and all 18 towns have enough to live on. A win scores 10 for each point of favor and 1 for each crown.

## Starting the game
Build it with Stet, and run it in a window of at least 80 by 24. The map needs color, which is all that tells a warned or short town from an inspected one.

    stet build
    tmp/main             # a random kingdom
    tmp/main --seed 7    # the same kingdom and letters every time

A tour isn't saved, so quitting ends it.

## Your first moves
Run `tmp/main --seed 7`, and press these keys in order.

| Press | What happens | The screen then says |
|-|-|-|
| Space | The briefing closes. You and the court are in Fenley. | "Day 1 of 30, morning" and "Lodged through day 3" |
| `i` | You look in Fenley's barns. | "1 tithe barn 22" and "Winter: needs 25, keeps 48" |
| `1` | A box shows what a mark on the tithe barn would lead to. The town can just spare it. | "◀ 2 nights ▶", "Due on day 4." and "Winter: needs 25, keeps 26" |
| Enter | You chalk the door. | "1 Fenley day 4" and "Lodged through day 5" |
| `I` (a capital) | You pick Ickton. | "A ride of 3 watches" and "★ Has a hedge maze" |
| Enter | You ride there. | "Day 2 of 30, afternoon" and "You are here" |
| `i`, then `1` | You look in its barns, and try a mark on the first. | "Due on day 7, after 1 night on the road." and "Word will be here first" |
| Enter | You chalk that door too. | "2 Ickton day 7" and "Lodged through day 8" |
| `w` | You wait until the court moves in at your first mark. | "Day 4: The court descends on Fenley's tithe barn, and takes 22 sacks." |

From here, keep riding ahead and chalking doors until the screen says "Lodged until winter".

## How to play
Ride to a town, inspect its three barns, and chalk a door that it can spare, with a tally of one to four nights. Chalk can't be rubbed out. The court follows your marks in order, and takes all that's behind each door. A day has three watches, and they pass only while you ride, inspect, wait or have an offer turned down.

| Key | What it does |
|-|-|
| Arrows, `hjkl`, or a town's capital letter | Pick a town, whose notes then appear beside the map. |
| Enter | Go one road toward the town that you picked. |
| `i` | Look in the barns where you are. This inspects the town. |
| `1` `2` `3` | Mark a door with chalk. A box shows what the mark will lead to. The arrows, or `+` and `-`, change its nights, Enter makes it and Esc leaves it. |
| `b` | Deal with the reeve of a town that you've inspected. |
| `u` | Unload your mules into a barn. |
| Space | Wait for one watch. |
| `w` | Skip ahead until a letter comes, the court moves in at a mark, something costs favor or the tour ends. A key pressed meanwhile, even Esc, doesn't stop the wait, but jumps to its end. |
| `p` | Show your plan, which has every waiting mark, the guests, and who has grain to sell. Up, Down, `j`, `k`, Page Up and Page Down scroll it. |
| `c` | Show the latest of the chronicle. |
| `?` | Show the help, which is the opening briefing. |
| `q` | Quit the game. |

**Foragers** go out if a barn falls short of its tally, whatever is on the wagons, or if the wagons lack a dinner. They strip the nearest barns, chalked or not, but they never find a pit. The court opens no other door unless it forages.

**Word** of each emptied barn runs along the market roads, and the towns that hear it start hiding grain in a pit. So lead the court down a lane, where gossip doesn't go, or pay a reeve to guard your marks before the word arrives. Hidden grain still feeds its town in winter.

**Reeves** can be paid to swear that your marks will stay full, to dig up the pit, to sell you grain or to bury the barns. You may offer less than a reeve asks, but once he has turned you down he takes only his full price. He'll bury in any town that word has ever reached, even one that's calm again. Chalk first, since he at once buries all that's behind every door that has no mark. A calm town slowly brings the sacks back.

**Guests** invite themselves in four parties, by letters that come in days 9 to 11, 13 to 15, 17 to 19 and 21 to 23. A letter reaches you wherever you are, and its party is due five days later. The party joins the first mark that the court moves into once it's due. If that door holds its banquet on top of the tally, you gain favor and crowns, and if not, the snub costs favor. So be ready to race grain to a door that you've already chalked. A banquet also eats what the wagons would have carried on. A party that hasn't joined by winter never comes, and costs nothing.

**The screen foretells** what your marks will lead to, and what each inspected town will keep for winter. An offer to a reeve shows that winter too, as it would be if he agreed, whatever you offer and even if you can't meet his price. It has the same colors and warning as the town's notes, so it's red when the town would be short, but you can still make the deal.

**The warning of foragers** matters because those figures leave out what foragers will take, so the map turns a town red for that only once they've been. While the court may have to forage, the screen says so beside a town's winter, a new mark's figures, a banquet and the plan. A town that you haven't inspected says so only on the day that they may go out. With no mark waiting, the warning starts on the morning that the wagons lack that night's dinner. A new mark that would feed the court in time takes it away, in the mark's own box too.

NOTES.md has the rest of the rules and their numbers.

## What's proved
These hold for any orders in any kingdom. They're about what happens in the game: what the screen shows of it is only tested.

**Sacks**
- Stored, hidden, carried and eaten sacks always add up to what the tour began with.
- An order moves sacks only between the mules and the barns and pit of the town where you are. The mules never hold more than 10.
- A reeve sells the least of three amounts: what his town can spare, what his fullest unchalked barn holds, and what the mules have room for. Straight after a sale, the town's pit and unchalked barns hold enough for its winter.
- A burial moves all that's in the town's unchalked barns to its pit, and digging it up puts each sack back in its own barn. It takes nothing from a chalked door, the mules or another town, and leaves the town with just as much for winter. It costs no favor, and sets off no word.

**Word**
- A town is recorded as emptied just when the court has taken sacks from it, in that same watch. Word sets out only then, and only from there.
- It keeps to the market roads, takes two watches a league, goes six leagues at most, and never alarms the town that it's about.
- A village has food hidden only if word has arrived there, even when you pay for a burial.
- Villagers hide food by themselves only in the five days after word arrives. Once they're calm they bring it back to unchalked barns, even what you paid to bury. Both go at just the pace in NOTES.md.

**The court**
- A mark goes to the back of the court's queue, and is never changed or dropped. When the court moves in, it's at the oldest mark that's left, in that mark's town. It empties that barn, and stays for the tally's nights.
- The court changes towns only along a road, in just the time that the road takes, and doesn't dawdle when it has a mark to go to.
- Foragers go out just when a mark falls short of its tally, or the wagons lack a dinner. They strip whole barns within one road of the town that the court is in or last passed, the nearest first and the fullest among equals, and touch no pit. They go on until they've made up what was lacking or nothing is left nearby, and take no barn after that.
- The court eats 10 sacks a night if it has them, and more only at a farewell feast. Nothing else is eaten but a banquet.

**Guests**
- Every seed has four letters, one in each span of days given above, each for a banquet of 6 to 10 sacks. Each comes as its day ends, and no party is expected without one.
- A party joins just when the court moves in on or after its due day, and no older party is waiting. A mark takes one party, and no party comes twice.
- The banquet is eaten, at once, just when the barn itself covers both it and the tally. Otherwise the party eats nothing. So guests eat only what was behind the door beyond its tally.
- When the court moves in, foragers go out only for the tally, and never for a banquet. Guests change no mark or stay.

**The officer**
- You ride only along a road, at a league a watch.
- Favor and crowns rise and fall by just the amounts in NOTES.md, for what really happened in the watch. A sight pays only once.
- An offer that's taken costs just what you offered, and the deal is carried out. One that's turned down costs no crowns and moves no sacks.
- An oath lasts all tour. A reeve takes offense just when he turns you down, and stays offended.
- An order is refused just when a rule forbids it, and then changes nothing. The reason chosen is true, so a reeve has "no grain to spare" only if his pit and unchalked barns hold no more than the town needs.
- No town starts hungry, whatever the seed.
- The verdict is a win exactly when 30 days have passed, some favor is left and every town has what it needs. It's a dismissal exactly when no favor is left. The score is 10 for each point of favor and 1 for each crown.

## What's checked as the game runs
If one of these checks fails, the call stops, and no claim says anything about it.

- The game checks that a route exists, and that the court's route starts where the court is. Routes come from a library that claims neither, so the proof about the court's roads rests on this check.
- Any index or arithmetic that isn't proved safe is checked when it's used.

## What's only tested
Tests try each of these on examples or on random tours, but nothing proves them.

**The kingdom**
- Roads lead to every town.
- There's enough grain to spare for the whole tour, with its banquets.
- A simple scripted officer wins each of seeds 0 to 39 by some route. Nothing guarantees that every seed can be won.

**The tour**
- The court takes the quickest way, and so does get to each mark.
- Word does set out from each emptied town, and reaches every town in range by the shortest way first.
- The game is given its seed's letters.
- The chronicle and your counts agree with the barns, through whole tours of random orders.
- Inspecting, waiting and a refused offer each use up a watch, and a deal that's struck doesn't.

**Reeves**
- Inspecting a town is what opens its reeve's deals to you.
- A deal is priced by the right sacks and the town's fear. The formula for the price is itself proved.
- A reeve takes any offer down to his lowest price, until he's offended. The formula is proved to take the full price always, and no less after offense, but that it's told of the offense is only tested.

**The screen and the keys**
- The screen shows the proved numbers.
- The keys give the orders that you meant.
- Pressing `w` is the same as pressing Space until there's news.
- No screen gives a letter away early. The code that draws and forecasts can't read one until it has come.
- The forecasts and the plan come true if no more letters come, unless the screen warns of foragers.
- The screen warns of foragers on every day that they go out.
- An offer shows the winter that the town's notes give once the deal is struck.
- Looking at an offer changes nothing.
- No figure in a town's notes is cut off.
- The map's ground is black on a terminal of 16 colors.
