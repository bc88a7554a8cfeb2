import ./fixtures { high_street, letter_from, play }
import ./player { Player, box_text }

test "the briefing and every key fit on the smallest screen" {
  var player = Player.new()
  expect player.screen().lines().last()
    == " Enter go│i look│1-3 mark│b deal│u unload│Space wait│w skip│p plan│? help│q quit"
  screen = player.type_keys("?")
  expect screen.contains("Four hundred courtiers") and screen.contains("to horse!")
  expect not screen.contains("…")
  for part in ["the snub costs favor.", "p for your plan", "w to wait", "The map needs color."] {
    expect screen.contains(part)
  }

  expect screen.contains("bury the barns. Fear doubles their prices.")
  expect screen.lines()[0].starts_with("╭ Ahead of the Queen")
    and screen.lines()[23].starts_with("╰")
}

test "the last page accounts for every sack, and offers another tour" {
  var player = Player.new()
  screen = player.type_keys(" ".repeat(90))
  grain = player.app.game.world.grain
  expect screen.contains("Dismissed") and screen.contains("Sacks short for winter: Fenley")
  expect screen.contains("Of {grain.harvested} sacks, {grain.stored.sum()} are stored")

  (key, seed) = each(("r", 7), ("n", 8))
  fresh = player.type_keys(key)
  expect fresh.contains("Day 1 of 30, morning") and fresh.contains("Seed {seed}")
}

test "a hungry winter names the towns that are short, and gives no score" {
  var player = Player.lodged_through_day_29()
  screen = player.type_keys("2\r" + "w".repeat(14))
  expect screen.starts_with(" Winter ") and screen.contains("A hungry winter")

  page = box_text(screen)
  expect page.contains(
    "Sacks short for winter: Kelby 51, Yarham 18, Dunwick 22, Thaxwick 36, Upley 2."
  )
  expect page.contains("Of 1163 sacks, 321 are stored, 509 hidden, 10 carried and 323 eaten.")
  expect not page.contains("score")
}

test "the last page counts a party that never came as neither a banquet nor a snub" {
  letters = [letter_from("Bishop", 1), letter_from("Earl", 2)]
  var tour = Game.new(high_street(), letters)
  play(edit tour, [:chalk(0, 2), :chalk(1, 1)])
  var player = Player.playing(tour)
  screen = player.type_keys("w".repeat(20))
  expect screen.contains("Dismissed") and screen.contains("guests had 1 banquet and 0 snubs.")
}

test "the last page counts the sacks on the mules as carried" {
  var player = Player.new()
  screen = player.type_keys("ib3\r" + " ".repeat(90))
  grain = player.app.game.world.grain
  expect screen.contains(
    "{grain.hidden.sum()} hidden, {grain.on_wagons + 10} carried and {grain.eaten} eaten."
  )
}
