# Ahead of the Queen

Ride ahead of a ravenous royal procession, choosing its stops while villagers hide their food from the news of your coming. It's a full-screen terminal game, and needs a window of at least 80 by 24. The map needs color: without it, warned, short and inspected towns look alike.

    stet build
    tmp/main             # a random kingdom
    tmp/main --seed 7    # the same kingdom every time

## How to play
The court tours for 30 days and eats 10 sacks a night. You win if the Queen still favors you when winter comes, and all 18 towns have enough to live on.

Ride to a town, inspect its three barns, and chalk a door that it can spare, with a tally of nights. The court follows your marks in order, and takes all that's behind each door. If that falls short of the tally, or the wagons run out on the road, foragers strip the nearest barns.

Word of each emptied barn runs along the market roads, and the towns that hear it start hiding grain. So lead the court down a lane, where gossip doesn't go, or pay a reeve to guard your marks before the word arrives. Hidden grain still feeds its town in winter.

Foragers never find a pit. Once word has reached a town, you can pay its reeve to bury all that's in its unchalked barns, with `b` and then `4`. Chalk first, since he buries every door that has no mark. A town that's calm again slowly brings the sacks back.

Four parties of guests invite themselves, each by a letter five days ahead. A party joins the first mark that the court moves into once it's due. If that door holds its banquet on top of the tally, you gain favor and crowns, and if not, the snub costs favor. So be ready to race grain to a door that you've already chalked. A banquet also eats what the wagons would have carried on.

| Key | What it does |
|-|-|
| Arrows, `hjkl`, or a town's capital letter | Look at a town |
| Enter | Ride one road toward it |
| `i` | Inspect the barns where you are |
| `1` `2` `3` | Chalk a door. You see what the mark will lead to before you make it |
| `b` | Bargain with the reeve: for an oath, to open his pit, for grain, or to bury the barns. Each offer shows what the town would keep for winter |
| `u` | Unload your mules into a barn |
| Space | Wait for one watch, which is a third of a day |
| `w` | Skip ahead: wait until a letter comes, the court moves in, something costs favor or the tour ends. A key pressed meanwhile, even Esc, doesn't stop the wait: it skips to the end of it |
| `p` | Your plan: every waiting mark, the guests, and who has grain to sell. Up, Down, `j`, `k`, Page Up and Page Down scroll it |
| `c`, `?`, `q` | The latest of the chronicle, help, quit |

NOTES.md has the exact numbers.

## What's proved
These hold for any orders in any kingdom. They're about what happens in the game: what the screen shows of it is only tested.

**Sacks**
- Stored, hidden, carried and eaten sacks always add up to what the tour began with.
- An order moves sacks only between the mules and the barns and pit of the town where you are. The mules never hold more than 10.
- A reeve sells the least of three amounts: what his town can spare, what his fullest unchalked barn holds, and what the mules have room for. Straight after a sale, the town's pit and unchalked barns hold enough for its winter.
- A burial moves all that's in the town's unchalked barns to its pit, and digging it up puts each sack back in its own barn. It takes nothing from a chalked door, the mules or another town, and leaves the town with just as much for winter. It costs no favor, and sets off no word.

**Word**
- A town is recorded as emptied just when the court has taken sacks from it, in that same watch. Word sets out only then, and only from there.
- It keeps to the market roads, takes two watches a league, goes six leagues at most, and never alarms the town that it's about.
- A village has food hidden only if word has arrived there, even when you pay for a burial.
- Villagers hide food by themselves only in the five days after word arrives. Once they're calm they bring it back to unchalked barns, even what you paid to bury. Both go at just the pace in NOTES.md.

**The court**
- A mark goes to the back of the court's queue, and is never changed or dropped. When the court moves in, it's at the oldest mark that's left, in that mark's town. It empties that barn, and stays for the tally's nights.
- The court changes towns only along a road, in just the time that the road takes, and doesn't dawdle when it has a mark to go to.
- Foragers go out just when a mark falls short of its tally, or the wagons lack a dinner. They strip whole barns within one road of the town that the court is in or last passed, the nearest first and the fullest among equals, and touch no pit. They go on until they've made up what was lacking or nothing is left nearby, and take no barn after that.
- The court eats 10 sacks a night if it has them, and more only at a farewell feast. Nothing else is eaten but a banquet.

**Guests**
- Every seed has four letters, one in each span of days in NOTES.md, each for a banquet of 6 to 10 sacks. Each comes as its day ends, and no party is expected without one.
- A party joins just when the court moves in on or after its due day, and no older party is waiting. A mark takes one party, and no party comes twice.
- The banquet is eaten, at once, just when the barn itself covers both it and the tally. Otherwise the party eats nothing. So guests eat only what was behind the door beyond its tally.
- When the court moves in, foragers go out only for the tally, and never for a banquet. Guests change no mark or stay.

**The officer**
- You ride only along a road, at a league a watch.
- Favor and crowns rise and fall by just the amounts in NOTES.md, for what really happened in the watch. A sight pays only once.
- An offer that's taken costs just what you offered, and the deal is carried out. One that's turned down costs no crowns and moves no sacks.
- An oath lasts all tour. A reeve takes offense just when he turns you down, and stays offended.
- An order is refused just when a rule forbids it, and then changes nothing. The reason chosen is true, so a reeve has "no grain to spare" only if his pit and unchalked barns hold no more than the town needs.
- No town starts hungry, whatever the seed.
- The verdict is a win exactly when 30 days have passed, some favor is left and every town has what it needs. It's a dismissal exactly when no favor is left. The score is 10 for each point of favor and 1 for each crown.

## What's checked as the game runs
- That a route exists, and that the first road of the court's route starts where the court is. Routes come from a library that doesn't claim either, so the proof about the court's roads rests on this check.
- Indexes and arithmetic that aren't proved safe. A claim says nothing about a call that stops at one of these checks.

## What's only tested
- That the court takes the quickest way, and so does get to each mark.
- That word does set out from each emptied town, and reaches every town in range by the shortest way first.
- What a reeve asks, and which offers he takes. The formulas are proved: the price for a number of sacks, that the full price is always enough, and that an offended reeve takes no less. That a deal gives them the right sacks, fear and offense is only tested, and so is his lowest price.
- That inspecting a town is what opens its reeve's deals to you.
- That inspecting, waiting and a refused offer each use up a watch, that a deal that's struck doesn't, and that `w` is the same as pressing Space until there's news.
- That the game is given its seed's letters, and that no screen gives one away early. The code that draws and forecasts can't read a letter until it has come.
- The chronicle and your counts, which are checked against the barns through whole tours of random orders.
- The forecasts and the plan, which are compared with what then happens if no more letters come. They leave out what foragers will take, and the screen says when that may matter. Random tours check that it does so on every day that foragers go out.
- That an offer shows the winter that the town's notes give once the deal is struck, and that looking at it changes nothing.
- The screen and the keys, including that they show the proved numbers and give the orders that you meant, that no figure in a town's notes is cut off, and that the map's ground is black on a terminal of 16 colors.
- The rest of a fair start. Generated kingdoms are checked for roads to every town and enough to spare for the whole tour and its banquets, and a simple scripted officer wins seeds 0 to 39 by some route. Nothing guarantees that every seed can be won.
