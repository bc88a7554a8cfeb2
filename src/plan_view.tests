import ./fixtures { bishop_at_town_9, high_street, letter_from, play, street_with_barns }
import ./guests
import ./player { Player, box_lines }

test "the plan shows what a party's mark has and needs, and takes no time" {
  var player = Player.playing(bishop_at_town_9(street_with_barns([27, 20, 20])))
  before = player.app
  expect box_lines(player.type_keys("p")).first_items(2) == [
    "Town Door Day Nights Party Expect Need Wagons",
    "1 Town9 tithe barn 7 2 Bishop 8 27 28 leave with 11",
  ]
  expect not player.type_keys(" ").contains("Your plan") and player.app == before
}

test "the plan says what the wagons will lack after a banquet" {
  var tour = bishop_at_town_9(street_with_barns([28, 20, 20]))
  play(edit tour, [:ride(0), :chalk(1, 1)])
  var player = Player.playing(tour)
  expect box_lines(player.type_keys("p")).first_items(5) == [
    "Foragers may go out, and upset these figures.",
    "A barn with a ? isn't inspected, and is taken to hold just its tally.",
    "Town Door Day Nights Party Expect Need Wagons",
    "1 Town9 tithe barn 7 2 Bishop 8 28 28 leave with 4",
    "2 Town0 mill 10 1 ? 10 lack 6 on the way",
  ]
}

test "the plan lists the parties that have no mark" {
  var player =
    Player.playing(Game.new(high_street(), [letter_from("Bishop", 1), letter_from("Earl", 2)]))
  expect box_lines(player.type_keys("wwp")).first_items(5) == [
    "No marks ahead.",
    "",
    "Parties with no mark",
    "Bishop's banquet of 8 is due on day 6, and has no mark yet.",
    "Earl's banquet of 8 is due on day 7, and has no mark yet.",
  ]
}

test "the plan ends with the towns that could sell grain" {
  var player = Player.new()
  expect player.type_keys("p").contains("None that you know of.")
  expect box_lines(player.type_keys("piE\rip")).first_items(5) == [
    "No marks ahead.",
    "",
    "Grain on offer to empty mules, by your last counts",
    "Elmby here 10 sacks",
    "Fenley a ride of 3 watches 10 sacks",
  ]
}

// The officer has inspected the first towns of the high street, and chalked so many of their doors.
fn with_marks(count: Int, nights: Int) -> Game {
  var realm = high_street()
  for edit sacks in realm.harvest { sacks = 150 }
  for edit town in realm.towns { town.name = "Thaxmere" }
  var tour = Game.new(realm, [guests.Letter { day: 1, party: "Duchess", banquet: 10 }])
  for barn in 0..count {
    if barn % 3 == 0 and barn > 0 { play(edit tour, [:ride(barn / 3)]) }
    if barn % 3 == 0 { play(edit tour, [:inspect]) }
    play(edit tour, [:chalk(barn % 3, nights)])
  }

  tour
}

test "the plan's figures stop at winter" {
  var player = Player.playing(with_marks(8, 4))
  rows = box_lines(player.type_keys("p"))
  expect rows[6].ends_with("leave with 20") and rows[7].ends_with("40 stay until winter")
  expect rows[8] == "8 Thaxmere mill 32 4 - - come after winter"
}

test "every one of a long list of marks can be read on the smallest screen" {
  set_time_limit(120s)
  var player = Player.playing(with_marks(each(21, 54), 4))
  waiting = player.app.game.world.court.marks_ahead().size
  expect waiting >= 20

  first = player.type_keys("p")
  expect player.type_keys("j") != first and player.type_keys("k") == first

  var seen = Set<Int>()
  for _ in 0..5 {
    for row in box_lines(player.screen()) {
      expect not row.contains("…")
      if row.cut(' ').0.to_int() is some(place) { _ = seen.add(place) }
    }

    player.session.send_event(:key(:page_down, :plain))
  }

  expect seen.keys() == List.filled_by(waiting, place => place + 1)
  for _ in 0..5 { player.session.send_event(:key(:page_up, :plain)) }
  expect player.screen() == first
}

test "a tall window shows the whole plan at once" {
  var player = Player.playing(with_marks(21, 4))
  player.session.resize((80, 50))
  expect box_lines(player.type_keys("p")).count(row => row.cut(' ').0.to_int() is not none) == 20
}
