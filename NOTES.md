# Notes

## Open questions about the spec
- **What does the court find?** The spec says that it "eats everything it finds", and also that the player can leave everyone enough for winter. Here a town has three barns, and the court finds all that's behind a chalked door. It opens other doors only when it forages.
- **When is a town emptied?** Here, whenever the court or its foragers strip one of its barns. If it took all three, a careful player would never set off a warning.
- **Does an emptied town hide its own food?** Here it doesn't, until word of some other town reaches it, since the spec says that a warning has to travel there.

## Rules that must always hold
1. Every sack is stored, hidden, carried or eaten. None appears and none vanishes.
2. A village hides food only after a warning has traveled there, along market roads, from a town that was emptied.
3. The court visits my marks in the order that I chalked them, and skips none.
4. When a mark falls short, the court forages nearby. It takes nothing from farther off, and nothing that's hidden.
5. A town is counted as fed only if it really has enough for winter.
6. Every kingdom gives me a fair start: I can reach every town, none starts hungry, and there's enough to spare for the whole tour.
