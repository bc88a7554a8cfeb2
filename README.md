# Ahead of the Queen

Ride ahead of a ravenous royal procession, choosing its stops while villagers hide their food from the news of your coming. It's a full-screen terminal game, written in Stet.
