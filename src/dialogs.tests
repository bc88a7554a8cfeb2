import ./fixtures { high_street, in_warned_town, letter_from, play, wait_until }
import ./player { Player, box_lines, box_text, chalking_text }

// Chalking a door

test "chalking shows what a mark will lead to, and only Enter makes it" {
  var player = Player.new()
  var screen = player.type_keys("i1")
  expect screen.contains("Chalk Fenley's tithe barn") and screen.contains("◀ 2 nights ▶")
  expect screen.contains("Due on day 4.") and screen.contains("Winter: needs 25, keeps 26")
  expect player.type_keys("+++").contains("It's 18 sacks short")
  expect player.type_keys("2").contains("Chalk Fenley's mill")
  player.session.send_event(:key(:escape, :plain))
  expect player.screen().contains("No marks ahead")

  screen = player.type_keys("1-\r")
  expect screen.contains("1 Fenley day 4") and screen.contains("✗ 1 night")
  expect player.type_keys("1").contains("That door has your mark on it already.")
}

test "the box stays with its door when the one that's asked for has a mark" {
  var player = Player.new()
  screen = player.type_keys("i1\r21")
  expect screen.contains("Chalk Fenley's mill")
  expect screen.lines().last() == " That door has your mark on it already."
}

test "chalking allows for the nights on the road, and for word that gets there first" {
  var player = Player.new()
  dialog = box_text(player.type_keys("i1\rwR\ri1"))
  for part in [
    "◀ 3 nights ▶",
    "Due on day 7, after 1 night on the road.",
    "Word will be here first: 3 sacks will go into the pit, leaving 31.",
    "It leaves with 11 sacks for the next road.",
    "Winter: needs 32, keeps 39",
  ] {
    expect dialog.contains(part)
  }
}

test "chalking says when the court will leave with less than a dinner" {
  var player = Player.new(0)
  expect box_text(player.type_keys("i" + " ".repeat(16) + "2"))
    .contains("It leaves with 6 sacks: too few for a night on the road.")
}

test "a mark for the tour's last night can still fall short" {
  var player = Player.lodged_through_day_29()
  dialog = box_text(player.type_keys("2"))
  expect dialog.contains("Due on day 30.")
  expect dialog.contains("It's 5 sacks short, so the court will forage!")
  expect player.type_keys("\r").contains("Lodged until winter")
}

test "with an oath, that mark lasts until winter" {
  var player = Player.lodged_through_day_29()
  dialog = box_text(player.type_keys("b1\r2"))
  expect dialog.contains("Due on day 30.") and dialog.contains("It stays until winter.")
  expect not dialog.contains("pit") and not dialog.lower_ascii().contains("forage")
}

test "a door can be chalked unseen" {
  var player = Player.new()
  expect player.type_keys("3").contains("You haven't looked behind this door.")
}

test "chalking warns of bare wagons on the way to a mark that winter will overtake" {
  var realm = high_street()
  for edit sacks in realm.harvest { sacks = 120 }
  var tour = Game.new(realm)

  // These stays end on day 27, and town 5 is three nights farther on.
  play(edit tour, [:chalk(0, 4), :chalk(1, 4), :chalk(2, 4), :ride(1)])
  play(edit tour, [:chalk(0, 4), :chalk(1, 4), :chalk(2, 4)])
  play(edit tour, [:ride(2), :ride(3), :ride(4), :ride(5), :inspect])
  text = chalking_text(tour, 0, 1)

  play(edit tour, [:chalk(0, 1)])
  while tour.outcome() is none { play(edit tour, [:wait]) }
  expect tour.chronicle.any(entry => entry.event is :wagons_ran_out)
  expect text.contains("Winter will come before the court does.")
  expect text.contains("The wagons will run out on the way!")
}

test "chalking says what a mark means for each party that has none" {
  var tour = Game.new(high_street(), [letter_from("Bishop", 1), letter_from("Earl", 2)])
  wait_until(edit tour, 6)
  expect chalking_text(tour, 0, 2).contains("The Bishop (day 6) waits for a later mark.")

  play(edit tour, [:chalk(0, 2)])
  unseen = chalking_text(tour, 1, 1)
  expect unseen.contains("The Bishop joins it: 18 sacks are needed.")
  expect unseen.contains("Inspect the barn, or risk a snub.") and not unseen.contains("enough for")
  expect unseen.contains("The Earl (day 7) waits for a later mark.")

  play(edit tour, [:inspect])
  expect chalking_text(tour, 1, 1).contains("There's enough for the banquet of 8.")
  expect chalking_text(tour, 1, 2).contains("With 8 sacks lacking, that's a snub!")

  play(edit tour, [:chalk(1, 1), :chalk(2, 1), :ride(1)])
  expect chalking_text(tour, 0, 1).contains("Every party joins an earlier mark.")
}

test "chalking says when a mark leaves a party no way to come" {
  var realm = high_street()
  for edit sacks in realm.harvest { sacks = 120 }
  var tour = Game.new(realm, [letter_from("Abbess", 23)])

  // These stays end on day 26.
  play(edit tour, [:chalk(0, 4), :chalk(1, 4), :chalk(2, 4), :ride(1)])
  play(edit tour, [:chalk(0, 4), :chalk(1, 4), :chalk(2, 3)])
  wait_until(edit tour, 69)
  expect chalking_text(tour, 0, 3).contains("The Abbess (day 28) waits for a later mark.")
  expect chalking_text(tour, 0, 4).contains("The Abbess (day 28) will never come.")

  play(edit tour, [:chalk(0, 4)])
  expect panels.guest_rows(tour, outlook.forecast(tour))[0].text
    .ends_with("is due on day 28, and won't come before winter")
}

// Dealing with a reeve

test "bargaining with a reeve" {
  var player = Player.new()
  expect player.type_keys("b").contains("Inspect them first.")
  expect player.type_keys("ib").contains("2 Nothing is hidden here.")
  expect player.type_keys("21+").contains("◀ Offer 5 crowns ▶")
  expect player.type_keys("------\r").contains("takes offense")

  screen = player.type_keys("b1\r")
  expect screen.contains("pockets 5 crowns") and screen.contains(", sworn")
}

test "an offended reeve says that he won't haggle, and asks no more than before" {
  var player = Player.new()
  lines = box_lines(player.type_keys("ib1-----\rb"))
  expect lines.has("He's offended, and won't haggle any more.")
  expect lines.has("1 Swear to keep chalked barns full 5 crowns")
}

test "a frightened reeve says that he asks double" {
  var player = Player.new()
  lines = box_lines(player.type_keys("i1\rwwR\rib"))
  expect lines.has("He has heard the news, so he asks double.")
  expect lines.has("1 Swear to keep chalked barns full 10 crowns")
}

test "the list of deals prices a burial, and then says that there's nothing to bury" {
  var player = Player.playing(in_warned_town())
  list = player.type_keys("b")
  expect box_lines(list).has("4 Bury 25 sacks 6 crowns")
  expect list.contains("1-4 ask")
  expect player.type_keys("4").contains("Bury 25 sacks? He asks 6.")
  expect player.type_keys("\r").contains("Odo pockets 6 crowns")

  buried = player.app.game
  expect player.type_keys("b").contains("4 There's nothing to bury in unchalked barns.")
  _ = player.type_keys("4\r")
  expect player.app.game == buried and player.app.dialog == :choosing_deal
}

test "the list of deals says why a town that was never warned won't bury" {
  var player = Player.new()
  expect player.type_keys("ib").contains("4 He'll bury nothing until word has come.")
  before = player.app.game
  _ = player.type_keys("4\r")
  expect player.app.game == before
}

test "a reeve says so when his spare grain is all in the pit, and still sells none" {
  var player = Player.new()
  list = player.type_keys("i1\rwwR\rib4\rb")
  expect list.contains("hidden     70") and list.contains("needs 32")
  expect box_text(list).contains("3 His spare grain is all in the pit.")

  before = player.app.game
  expect player.type_keys("3").lines().last() == " His spare grain is all in the pit."
  expect player.app.game == before
}

test "a reeve with empty barns has spare grain only if his pit holds more than the town needs" {
  (in_pit, has_full_mules, reason) = each(
    (33, false, "His spare grain is all in the pit."),
    (32, false, "He has no grain to spare."),
    (33, true, "Your mules can carry no more."),
  )

  behind_chalk = each(0, 50)
  var realm = high_street()
  realm.towns[2].winter_need = 32
  for door, sacks in [behind_chalk, 20, in_pit - 20] { realm.harvest[3 * 2 + door] = sacks }
  var tour = Game.new(realm)
  if has_full_mules { play(edit tour, [:inspect, :offer(:buy_grain, 5)]) }
  play(edit tour, [:ride(1), :chalk(0, 2), :ride(2), :inspect, :offer(:oath, 5), :chalk(0, 1)])
  wait_until(edit tour, 16)
  play(edit tour, [:offer(:bury, 8)])
  expect tour.world.grain.stored[6..9] == [behind_chalk, 0, 0]
  expect tour.world.grain.hidden_in(2) == in_pit

  var player = Player.playing(tour)
  expect player.type_keys("b").contains("3 {reason}")
}

// Ryeton is warned, and the officer has chalked two of its doors.
const at_ryeton_on_day_5 = "i1\rwR\ri1\r2\r"
const at_ryeton_on_day_8 = "i1\rwwR\ri1\r2\r"

test "an oath shows that it will leave the town short, whatever is offered for it" {
  var player = Player.new()
  expect player.type_keys(at_ryeton_on_day_5).contains("Winter: needs 32, keeps 33")
  before = player.app.game
  for typed in ["b1", "-", "-----"] {
    expect player.type_keys(typed).contains("Winter: needs 32, keeps 33")
    expect player.shows("Winter after this: needs 32, keeps 18", palette.bad)
  }

  left = player.type_keys("\x1b")
  expect left.contains("Day 5 of 30, evening") and left.contains("30 crowns")
  expect not left.contains("sworn") and player.app.game == before

  struck = player.type_keys("b1\r")
  expect struck.contains("25 crowns") and struck.contains("Winter: needs 32, keeps 18")
}

test "digging up, selling and burying each show the winter that they'll leave" {
  (key, request, kept) =
    each(("2", "Dig up 36 sacks", 28), ("3", "Sell you 6 sacks", 46), ("4", "Bury 6 sacks", 52))
  var player = Player.new()
  expect player.type_keys(at_ryeton_on_day_8).contains("Winter: needs 32, keeps 52")

  (offer, figures) = (player.type_keys("b{key}"), "needs 32, keeps {kept}")
  expect offer.contains(request) and offer.contains("Winter after this: {figures}")
  expect player.shows("Winter after this: {figures}", palette.bad) == (kept == 28)
  expect player.type_keys("\r").contains("Winter: {figures}")
}

test "an offer shows the winter even if the purse can't meet the price" {
  var tour = Game.new(high_street())
  play(edit tour, [:inspect, :offer(:oath, 30)])
  var player = Player.playing(tour)
  offer = player.type_keys("b3")
  expect offer.contains("Offer 0 crowns")
    and offer.contains("Winter after this: needs 30, keeps 50")
}

// The other boxes

test "grain can be bought, and unloaded into another barn" {
  var player = Player.new()
  expect player.type_keys("u").contains("There isn't enough on your mules.")
  expect player.type_keys("ib3\r").contains("Mules 10/10")
  screen = player.type_keys("u---3")
  expect screen.contains("Mules 3/10") and screen.contains("3 inn        17")
}

test "c says so when the chronicle is empty" {
  var player = Player.new()
  expect box_lines(player.type_keys("c")).has("Nothing has happened yet.")
}

test "c shows what has scrolled out of the chronicle" {
  var player = Player.new()
  expect not player.type_keys(" ".repeat(18)).contains("Day 4: With no mark")
  expect player.type_keys("c").contains("Day 4: With no mark")
}

test "quitting in the middle of a tour asks first" {
  var player = Player.new()
  expect player.type_keys("q").contains("Resign your post?")
  expect not player.type_keys("n").contains("Resign") and not player.session.has_quit()
  _ = player.type_keys("qy")
  expect player.session.has_quit()
}
