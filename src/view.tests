// The screen as a whole. Each part of it is tested beside its own code.
import random
import extra/tui
import ./fixtures { high_street, letter_from }
import ./generate
import ./player { Player }

// Enter comes up most, so that a run gets somewhere.
fn any_key(edit rng: random.Rng) -> tui.Key {
  match rng.below(12) {
    0 => :escape
    1..=3 => :enter
    else => :char(rng.choice("hjklii1234bbu cprwé".char_list()) else panic("there are keys"))
  }
}

// The layout

test "the map shows every town, the court and the officer" {
  var player = Player.new()
  screen = player.screen()
  expect player.app.game.world.kingdom.towns.all(town => screen.contains(town.name))
  expect screen.contains("@♛") and screen.contains("Day 1 of 30, morning")
}

test "the longest random seed fits in the header" {
  var player = Player.new(99_999)
  expect player.type_keys("ib3\r").contains("Seed 99999  ")
}

test "no keys break the game, or push anything off the smallest screen" (seed: Int, luck: u32) {
  set_time_limit(120s)
  var player = Player.new(seed), rng = random.new(luck)
  for _ in 0..8 {
    for _ in 0..30 { player.app.press(any_key(edit rng)) }

    // The row of marks is the only one that may run out of room, apart from a very long seed.
    for line in player.screen().lines() {
      expect not line.contains("…")
        or line.starts_with("   1 ")
        or (line.contains("Favor") and not 0 <= seed < 100_000)
    }
  }
}

// A window that's too small

test "a small window asks for more room" {
  var player = Player.new(size: each((79, 24), (80, 23)))
  expect player.screen().contains("at least 80 by 24")
}

test "no door is chalked while the window is too small to show it" {
  var player = Player.new()
  player.session.resize((70, 20))
  expect player.type_keys("1\r").contains("at least 80 by 24")
  player.session.resize((80, 24))
  expect player.screen().contains("No marks ahead")
  expect player.type_keys("1\r").contains("1 Fenley day 4")
}

test "no key changes anything that a small window hides" (
  luck: u32,
  columns: u8,
  rows: u8,
  is_narrow: Bool,
) {
  var player = Player.new(), rng = random.new(luck)
  for _ in 0..rng.below(30) { player.app.press(any_key(edit rng)) }
  _ = player.type_keys("")
  before = player.app

  player.session.resize(if is_narrow { (columns % 80, rows) } else { (columns, rows % 24) })
  for _ in 0..10 {
    player.session.send_event(:key(any_key(edit rng), :plain))
    _ = player.screen()
    expect player.app == before
  }
}

// Time

test "time passes only while the officer is busy" {
  var player = Player.new()
  player.session.advance(1h)
  expect player.screen().contains("Day 1 of 30, morning")
  expect player.type_keys("i   ").contains("Day 2 of 30, afternoon")
  expect player.type_keys("i").contains("You know these barns")
}

test "w stops when the court moves in, and when a night costs favor" {
  var player = Player.new()
  var screen = player.type_keys("i1\rw")
  expect screen.contains("Day 4 of 30, afternoon") and screen.contains("Favor ♥♥♥♥♥♥·")
  expect screen.contains("At Fenley for 2 nights, 42 sacks on the wagons")

  screen = player.type_keys("w")
  expect screen.contains("Day 7 of 30, morning") and screen.contains("Favor ♥♥♥♥♥·")
  expect screen.contains("10 sacks on the wagons") and screen.contains("Day 6: With no mark")
}

test "w stops for a letter, and Space then waits for only one watch" {
  var player = Player.playing(Game.new(high_street(), [letter_from("Bishop", 2)]))
  expect player.type_keys("w").contains("Day 3 of 30, morning")
  expect player.type_keys(" ").contains("Day 3 of 30, afternoon")
}

// Whole tours

test "the first moves in README.md run as shown" {
  var player = Player.new(7)
  moves: List<(Str, List<Str>)> = [
    ("", ["Day 1 of 30, morning", "Lodged through day 3"]),
    ("i", ["1 tithe barn 22", "Winter: needs 25, keeps 48"]),
    ("1", ["◀ 2 nights ▶", "Due on day 4.", "Winter: needs 25, keeps 26"]),
    ("\r", ["1 Fenley day 4", "Lodged through day 5"]),
    ("I", ["A ride of 3 watches", "★ Has a hedge maze"]),
    ("\r", ["Day 2 of 30, afternoon", "You are here"]),
    ("i1", ["Due on day 7, after 1 night on the road.", "Word will be here first"]),
    ("\r", ["2 Ickton day 7", "Lodged through day 8"]),
    ("w", ["Day 4: The court descends on Fenley's tithe barn, and takes 22 sacks."]),
  ]

  for (typed, parts) in moves {
    screen = player.type_keys(typed)
    for part in parts { expect screen.contains(part) }
  }
}

test "the screen is the same whichever letter is to come, until one does" {
  var tour = Game.new(generate.kingdom_from(7), [letter_from("Bishop", 9)])
  var early = Player.playing(tour)
  var late = Player.playing(Game.new(tour.world.kingdom, [letter_from("Earl", 11)]))
  for key in "i1-\rE\ri1-\rK\ri2---\rA\rib1\r2---\rM\rib1\r1---\r".chars {
    expect early.type_keys("{key}") == late.type_keys("{key}")
  }

  while early.app.game.world.now < 27 {
    for key in ["3", "\x1b", "c", "c", "p", "p"] {
      expect early.type_keys(key) == late.type_keys(key)
    }

    expect (early.type_keys(" ") == late.type_keys(" ")) == (early.app.game.world.now < 27)
  }
}

test "a tour can be won from the keyboard" {
  var player = Player.new()
  _ = player.type_keys(
    "i1---+\rE\ri1---+\rK\ri2---\rA\rib1\r2---\rM\rib1\r1---\rR\rib1\r1---\rU\ri1---\rB\riU\r"
  )
  screen = player.type_keys(
    "P\ri2---+\rG\rib1\r3---\rT\ri1---+\rY\riO\riI\riY\rD\riY\rI\rB\rU\rL\riR\rF\rE\rN\ri1---\r        "
  )
  expect screen.contains("Bread until spring")
    and screen.contains("Every town has enough for winter.")
  expect screen.contains("With 2♥ and 15 crowns, you score 35. She names you Yeoman of the Chalk.")

  // The fourth party's only mark is a day too late for the tour.
  expect screen.contains("The Queen's guests had 2 banquets and 1 snub.")
}
