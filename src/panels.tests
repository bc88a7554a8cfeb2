import random
import ./fixtures {
  bishop_at_town_9, high_street, letter_from, play, random_ride, street_with_barns, try_to,
}
import ./game { Order }
import ./generate
import ./player { Player, box_lines, winter_text }

// A town's notes

// The notes beside the map on the smallest screen, as one line with single spaces.
fn notes_text(screen: Str) -> Text {
  rows = screen.lines()[1..=16].map(line => {
    line.char_list().last_items(max(line.char_count() - 50, 0)).map(char => "{char}").join("")
  })

  rows.join(" ").words().map(word => "{word}").join(" ")
}

test "a town's barns are unknown until they're inspected" {
  var player = Player.new()
  expect player.screen().contains("1 tithe barn  ?")
  sacks = player.app.game.world.grain.stored[3 * player.app.game.town]
  expect player.type_keys("i").contains("1 tithe barn {sacks} ▆")
}

test "a town that's short and was never inspected shows what it has now" {
  var realm = high_street()
  realm.towns[0].winter_need = 61
  var tour = Game.new(realm)
  play(edit tour, [:chalk(0, 1)])
  expect winter_text(tour, 0).trim_end() == "Winter: needs 61, has 60"
}

test "a town's notes give its roads, and its sight until the Queen has seen it" {
  var player = Player.new()
  notes = notes_text(player.type_keys("I"))
  expect notes.starts_with("Ickton, ")
  expect notes.contains("A ride of 3 watches Calm, with no word coming ★ Has a hedge maze")
  expect notes.ends_with("Market: Fenley, Elmby, Yarmere Lane: Oakby, Barstow")
  expect player.type_keys("\ri1\r      ").contains("On the road to Ickton, 20 sacks on the wagons")

  screen = player.type_keys("w")
  expect screen.contains("Day 5: The Queen adores a hedge maze, and tips you 5 crowns. +2♥")
  expect screen.contains("35 crowns  Favor ♥♥♥♥♥♥♥♥··")
  expect notes_text(screen).starts_with("Ickton, ") and not notes_text(screen).contains("maze")
}

test "a town's notes say how far off word is, and show its old count while it hides grain" {
  var player = Player.new()
  _ = player.type_keys("i1\rE\ri")
  (town, counted) =
    (player.app.game.town, player.app.game.world.grain.stored[3 * player.app.game.town])
  _ = player.type_keys("F\rE")
  while player.app.game.world.news.emptyings.is_empty() { _ = player.type_keys(" ") }

  // Elmby is five leagues from Fenley by the market roads.
  expect player.screen().contains("Word is 10 watches away")

  screen = player.type_keys(" ".repeat(11))
  expect player.app.game.world.grain.stored[3 * town] == counted - 2
  expect screen.contains("Warned, and hiding grain!")
    and screen.contains("1 tithe barn {counted} ▆")
}

test "the notes and the plan show a burial at once" {
  var player = Player.new()
  before = player.type_keys("i1\rwwR\ri")
  for part in [
    "Warned, and hiding", "tithe barn 22", "mill        6", "inn         6", "hidden     36",
  ] {
    expect before.contains(part)
  }

  expect box_lines(player.type_keys("p")).any(row => row.starts_with("Ryeton here"))
  expect box_lines(player.type_keys("pb")).has("4 Bury 34 sacks 8 crowns")

  after = player.type_keys("4\r")
  for part in ["tithe barn  0", "mill        0", "inn         0", "hidden     70"] {
    expect after.contains(part)
  }

  for part in ["Day 8 of 30, afternoon", "needs 32, keeps 70", "Favor ♥♥♥♥·"] {
    expect before.contains(part) and after.contains(part)
  }

  expect after.contains("22 crowns")
  expect not box_lines(player.type_keys("p")).any(row => row.starts_with("Ryeton"))
}

test "a town's notes show the day of its count beside a pit of over 100 sacks" {
  var player = Player.new(136, each((80, 24), (120, 40)))
  screen = player.type_keys("i1\r2\rW\riwwb4\r" + " ".repeat(8) + "I\rW")
  expect screen.contains("Wenden, ") and screen.contains("105 as of day 10")
}

// Reads a town's notes on the smallest screen. Only a barn's bar may run out of room.
fn check_notes(tour: Game, id: TownId) {
  (town, count) = (tour.world.kingdom.towns[id], tour.counts.get(id) else return)
  var player = Player.playing(tour)
  notes = notes_text(player.type_keys(town.name[..1]))
  expect not notes.replace("▆…", "").contains("…")
  for door, sacks in count.stored { expect notes.contains("{words.barn_names[door]} {sacks} ") }
  age = if count.at < tour.world.now { "as of day {count.at / 3 + 1} " } else { "" }
  kept = outlook.winter_store(tour, outlook.forecast(tour), id) else panic("it was inspected")
  expect notes.contains(
    "hidden {count.hidden} {age}Winter: needs {town.winter_need}, keeps {kept} "
  )
}

// These harvests are up to nine times a real one, so barns, pits and winters run to three digits.
test "no figure in a town's notes is cut off, however rich the town" (seed: Int, luck: u32) {
  set_time_limit(120s)
  var rng = random.new(luck), realm = generate.kingdom_from(seed)
  wealth = rng.between(1, 9)
  for edit sacks in realm.harvest { sacks *= wealth }
  for edit town in realm.towns { town.winter_need *= wealth }
  var tour = Game.new(realm)
  for _ in 0..rng.below(25) {
    var next = copy tour
    orders: List<Order> = [
      :inspect,
      :chalk(rng.below(3), rng.between(1, 4)),
      :offer(:bury, tour.asking_price(:bury)),
      random_ride(tour, edit rng),
    ]

    for order in orders { try_to(edit next, order) }
    if next.outcome() is none { tour = next }
  }

  for id in 0..realm.towns.size { check_notes(tour, id) }
}

// The next party

test "a party with no mark shows its due day, and is promised nothing at an unseen barn" {
  var player = Player.playing(Game.new(high_street(), [letter_from("Bishop", 1)]))
  screen = player.type_keys("   ")
  expect screen.contains("Day 1: A letter! The Bishop is due on day 6, for a banquet of 8 sacks.")
  expect screen.contains("Bishop's banquet of 8 is due on day 6, and has no mark yet")
  expect player.type_keys("1+\r2\r").contains("at mark 2, Town0, day 6: barn not inspected")
}

test "the main screen shows what the next party lacks, until the mules bring it" {
  var tour = bishop_at_town_9(street_with_barns([27, 20, 20]))
  play(edit tour, [:offer(:buy_grain, 5)])
  var player = Player.playing(tour)
  expect player.screen().contains("Bishop's banquet of 8 at mark 1, Town9, day 7: 1 sack lacking!")

  screen = player.type_keys("u---------1")
  expect screen.contains("day 7: enough is there") and not screen.contains("lacking")

  held = player.type_keys("    ")
  expect held.contains("Day 7: The Bishop enjoys a banquet of 8 sacks, and tips you 5 crowns. +1♥")
  expect not held.contains("at mark")
}

test "the main screen warns when a banquet will leave the wagons short" {
  (sacks, is_warned) = each((27, false), (28, true), (34, false))
  var tour = bishop_at_town_9(street_with_barns([sacks, 20, 20]))
  play(edit tour, [:ride(0), :chalk(1, 1)])
  var player = Player.playing(tour)
  screen = player.screen()
  expect screen.contains("The wagons will run out after a banquet") == is_warned
  expect screen.contains("on the way to mark 2, Town0!") == is_warned
}

// The chronicle

test "the chronicle tells what a court with no marks gets up to" {
  var player = Player.new()
  expect player.screen().contains("Lodged through day 3")
  screen = player.type_keys(" ".repeat(18))
  expect screen.contains("Nowhere to go!") and screen.contains("Day 6: Foragers strip")
}

test "the chronicle tells of a farewell feast" {
  var player = Player.new()
  expect box_lines(player.type_keys("i1-\rwwc"))
    .has("Day 4: The wagons can't take it all, so a farewell feast eats 22 sacks.")
}

test "the chronicle tells of a short mark, and then of each barn that foragers strip" {
  var player = Player.new()
  expect box_lines(player.type_keys("i1++\rwc")).first_items(3) == [
    "Day 4: Fenley's tithe barn is 18 sacks short of your tally. -1♥",
    "Day 4: Foragers strip Fenley's mill of 16 sacks.",
    "Day 4: Foragers strip Fenley's inn of 10 sacks.",
  ]
}

test "the chronicle tells of a snub" {
  var player = Player.playing(bishop_at_town_9(street_with_barns([27, 20, 20])))
  expect player.type_keys("    ")
    .contains("Day 7: The Bishop is snubbed, and leaves with no banquet. -2♥")
}
