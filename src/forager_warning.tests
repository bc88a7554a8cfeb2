// Examples of where and when the screen warns of foragers. foretelling.tests has the random tours.
import ./fixtures { high_street, letter_from, play }
import ./palette
import ./player { Player, box_text }

// Whether the town's notes warn of foragers, and whether the plan does.
fn Player.forager_warnings(edit self) -> (Bool, Bool) {
  plan = @type_keys("p")
  (@type_keys("p").contains("Foragers may take more"), plan.contains("Foragers may go out"))
}

test "a town's winter isn't promised when foragers are coming for it" {
  var player = Player.new()
  expect not player.type_keys("i1").contains("Foragers may take more")
  (dialog, notes) = (player.type_keys("++"), player.type_keys("\r"))
  expect player.type_keys(" ".repeat(10)).contains("Winter: needs 25, keeps 0")
  for screen in [dialog, notes] {
    expect screen.contains("Winter: needs 25, keeps 26")
      and screen.contains("Foragers may take more")
  }
}

test "with no mark, foragers are announced from the morning that the wagons lack a dinner" {
  var player = Player.new(0)
  var screen = player.type_keys("i" + " ".repeat(13))
  expect screen.contains("Day 5 of 30, evening") and screen.contains("10 sacks on the wagons")
  expect player.shows("needs 37, keeps 59", palette.good)
  expect player.forager_warnings() == (false, false)

  for watch in ["morning", "afternoon", "evening"] {
    screen = player.type_keys(" ")
    expect screen.contains("Day 6 of 30, {watch}") and screen.contains(" 0 sacks on the wagons")
    expect player.forager_warnings() == (true, true)
  }

  expect player.type_keys(" ").contains("needs 37, keeps 25")
}

test "a mark that feeds the court in time takes the warning of foragers away" {
  var player = Player.new(0)
  screen = player.type_keys("i" + " ".repeat(16) + "2")
  dialog = box_text(screen)
  expect screen.contains("2 mill       16")
  expect dialog.contains("Due on day 6.") and dialog.contains("needs 37, keeps 43")
  expect not dialog.lower_ascii().contains("forage")

  _ = player.type_keys("\r")
  expect player.forager_warnings() == (false, false)

  morning = player.type_keys(" ")
  expect not player.app.game.chronicle.any(entry => entry.event is :foraged(_))
  for part in ["Day 7 of 30, morning", "No marks ahead", " 6 sacks on the wagons"] {
    expect morning.contains(part)
  }

  expect player.forager_warnings() == (true, true)
}

test "a town that wasn't inspected warns of foragers too, on the day" {
  var player = Player.new(0)
  expect not player.type_keys(" ".repeat(14)).contains("Foragers")
  expect player.type_keys(" ").contains("Not inspected yet")
  expect player.forager_warnings() == (true, true)
}

test "a banquet isn't promised when foragers will go out first" {
  var tour = Game.new(high_street(), [letter_from("Bishop", 1)])
  play(edit tour, [:inspect, :chalk(0, 3), :chalk(1, 1), :wait, :wait])
  var player = Player.playing(tour)
  expect player.screen().contains("at mark 2, Town0, day 7: foragers may upset it")
}
