# Ahead of the Queen

Ride ahead of a ravenous royal procession, choosing its stops while villagers hide their food from the news of your coming. It's a full-screen terminal game, and needs a window of at least 80 by 24.

    stet build
    tmp/main             # a random kingdom
    tmp/main --seed 7    # the same kingdom every time

## How to play
The court tours for 30 days and eats 10 sacks a night. You win if the Queen still favors you when winter comes, and all 18 towns have enough to live on.

Ride to a town, inspect its three barns, and chalk a door that it can spare, with a tally of nights. The court follows your marks in order, and takes all that's behind each door. If that falls short of the tally, or the wagons run out on the road, foragers strip the nearest barns.

Word of each emptied barn runs along the market roads, and the towns that hear it start hiding grain. So lead the court down a lane, where gossip doesn't go, or pay a reeve to guard your marks before the word arrives. Hidden grain still feeds its town in winter.

| Key | What it does |
|-|-|
| Arrows, `hjkl`, or a town's capital letter | Look at a town |
| Enter | Ride one road toward it |
| `i` | Inspect the barns where you are |
| `1` `2` `3` | Chalk a door. You see what the mark will lead to before you make it |
| `b` | Bargain with the reeve: for an oath, to open his pit, or for grain |
| `u` | Unload your mules into a barn |
| Space | Wait for one watch, which is a third of a day |
| `c`, `?`, `q` | Chronicle, help, quit |

NOTES.md has the exact numbers.

## What's proved
- Stored, hidden, carried and eaten sacks always add up to what the tour began with.
- A village has hidden food only if a warning has arrived there. Every warning came along market roads, at two watches a league, from a town that had an empty barn when it set out.
- A mark goes to the back of the court's queue, and is never changed or dropped. When the court moves in, it's at the oldest mark that's left, in that mark's town, and it empties that barn.
- When a mark falls short, foraging goes on until the wagons hold enough for the stay, or every barn within one road is empty. Foragers touch no barn farther off and no pit, and don't go out unless a mark or the wagons fell short.
- The verdict is a win exactly when winter has come, some favor is left and every town has what it needs.

## What's only tested
- That the court does get to each mark, that word does set out from each emptied town, and that warned villagers do start hiding.
- That foraging happens around the town where the court is. This and the first three rules above are also checked through whole tours of random orders.
- Favor, prices, mules, the forecasts, the screen and the keys.
- That kingdoms are fair. Generated ones are checked for roads to every town and grain to spare, and a simple scripted officer wins seeds 0 to 39 by some route. Nothing guarantees that every seed can be won.

Indexes and arithmetic that aren't proved safe are checked as the game runs.
