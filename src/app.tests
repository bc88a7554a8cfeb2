import graph

test "the arrow keys can reach every town" (seed: Int) {
  realm = generate.kingdom_from(seed)
  steps = [Key.left, Key.right, Key.up, Key.down].filter_map(direction)
  reached = graph.reachable(
    [realm.capital],
    town => steps.filter_map(step => town_toward(realm, town, step)),
  )
  expect reached.size == town_count
}

test "Enter rides toward the cursor, a road at a time" {
  var app = App.new(7)
  app.press(:escape)
  goal: TownId = each(0, 17)
  route = app.game.world.kingdom.route(app.game.town, goal, road => road.leagues)
  app.press(:char(Char(app.game.world.kingdom.towns[goal].name[0])))
  for road in route {
    app.press(:enter)
    for _ in 0..road.leagues { app.animate() }
    expect app.game.town == road.to
  }

  app.press(:enter)
  expect app.game.town == goal and app.notice.starts_with("Pick another town")
}
