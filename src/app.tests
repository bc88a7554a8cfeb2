import graph
import random
import ./calendar
import ./fixtures { early_letters, high_street, play }

test "the arrow keys can reach every town" (seed: Int) {
  realm = generate.kingdom_from(seed)
  steps = [Key.left, Key.right, Key.up, Key.down].filter_map(direction)
  reached = graph.reachable(
    [realm.capital],
    town => steps.filter_map(step => town_toward(realm, town, step)),
  )
  expect reached.size == town_count
}

test "Enter rides toward the cursor, a road at a time" {
  var app = App.new(7)
  app.press(:escape)
  goal: TownId = each(0, 17)
  route = app.game.world.kingdom.route(app.game.town, goal, road => road.leagues)
  app.press(:char(Char(app.game.world.kingdom.towns[goal].name[0])))
  for road in route {
    app.press(:enter)
    for _ in 0..road.leagues { app.animate() }
    expect app.game.town == road.to
  }

  app.press(:enter)
  expect app.game.town == goal and app.notice.starts_with("Pick another town")
}

test "a key that's typed as the tour ends doesn't close the last page" {
  var app = App { ..App.new(7), dialog: none }
  while app.game.favor > 1 or not calendar.is_dinner_time(app.game.world.now + 1) {
    app.press(:char(' '))
    app.animate()
  }

  app.press(:char(' '))
  app.press(:char(each('q', 'r')))
  expect app.game.outcome() == :dismissed and not app.has_quit and app.dialog is none
}

test "an offer can't be raised above what's in the purse" {
  var tour = Game.new(high_street())
  play(edit tour, [:inspect, :offer(:oath, 28)])
  var app = App { seed: 0, game: tour, cursor: 0, dialog: none }
  for key in "b3+".chars { app.press(:char(key)) }
  expect app.dialog == :haggling(:buy_grain, 2)
}

// This goes by the court, the letters and the favor themselves, and not by the chronicle.
fn has_news(before: Game, after: Game) -> Bool {
  after.world.guests.letters != before.world.guests.letters
    or after.world.court.reached != before.world.court.reached
    or after.favor < before.favor
    or after.outcome() is not none
}

test "w is Space until there's news, whether it's watched or typed past" (seed: Int, luck: u32) {
  var rng = random.new(luck), realm = generate.kingdom_from(seed)
  for edit sacks in realm.harvest { sacks *= rng.between(1, 6) }
  var app = App { ..App.playing(seed, Game.new(realm, early_letters(edit rng))), dialog: none }
  while app.game.outcome() is none {
    (door, nights) = (rng.below(3), rng.between(1, 4))
    if rng.below(4) > 0 { app.order(:chalk(door, nights)) }
    if rng.below(4) == 0 { app.order(:inspect) }
    app.press(:escape)
    if app.game.outcome() is not none { break }

    var spaced = copy app
    while not has_news(app.game, spaced.game) {
      spaced.press(:char(' '))
      spaced.animate()
    }

    app.press(:char('w'))
    for _ in 0..rng.below(15) { app.animate() }
    app.press(:escape)
    expect app == spaced
  }
}
