import ./fixtures { high_street, letter_from, play, wait_until }
import ./player { chalking_text, winter_text }

test "chalking warns of bare wagons on the way to a mark that winter will overtake" {
  var realm = high_street()
  for edit sacks in realm.harvest { sacks = 120 }
  var tour = Game.new(realm)

  // These stays end on day 27, and town 5 is three nights farther on.
  play(edit tour, [:chalk(0, 4), :chalk(1, 4), :chalk(2, 4), :ride(1)])
  play(edit tour, [:chalk(0, 4), :chalk(1, 4), :chalk(2, 4)])
  play(edit tour, [:ride(2), :ride(3), :ride(4), :ride(5), :inspect])
  text = chalking_text(tour, 0, 1)

  play(edit tour, [:chalk(0, 1)])
  while tour.outcome() is none { play(edit tour, [:wait]) }
  expect tour.chronicle.any(entry => entry.event is :wagons_ran_out)
  expect text.contains("Winter will come before the court does.")
  expect text.contains("The wagons will run out on the way!")
}

test "a town that's short and was never inspected shows what it has now" {
  var realm = high_street()
  realm.towns[0].winter_need = 61
  var tour = Game.new(realm)
  play(edit tour, [:chalk(0, 1)])
  expect winter_text(tour, 0).trim_end() == "Winter: needs 61, has 60"
}

test "chalking says what a mark means for each party that has none" {
  var tour = Game.new(high_street(), [letter_from("Bishop", 1), letter_from("Earl", 2)])
  wait_until(edit tour, 6)
  expect chalking_text(tour, 0, 2).contains("The Bishop (day 6) waits for a later mark.")

  play(edit tour, [:chalk(0, 2)])
  unseen = chalking_text(tour, 1, 1)
  expect unseen.contains("The Bishop joins it: 18 sacks are needed.")
  expect unseen.contains("Inspect the barn, or risk a snub.") and not unseen.contains("enough for")
  expect unseen.contains("The Earl (day 7) waits for a later mark.")

  play(edit tour, [:inspect])
  expect chalking_text(tour, 1, 1).contains("There's enough for the banquet of 8.")
  expect chalking_text(tour, 1, 2).contains("With 8 sacks lacking, that's a snub!")

  play(edit tour, [:chalk(1, 1), :chalk(2, 1), :ride(1)])
  expect chalking_text(tour, 0, 1).contains("Every party joins an earlier mark.")
}

test "chalking says when a mark leaves a party no way to come" {
  var realm = high_street()
  for edit sacks in realm.harvest { sacks = 120 }
  var tour = Game.new(realm, [letter_from("Abbess", 23)])

  // These stays end on day 26.
  play(edit tour, [:chalk(0, 4), :chalk(1, 4), :chalk(2, 4), :ride(1)])
  play(edit tour, [:chalk(0, 4), :chalk(1, 4), :chalk(2, 3)])
  wait_until(edit tour, 69)
  expect chalking_text(tour, 0, 3).contains("The Abbess (day 28) waits for a later mark.")
  expect chalking_text(tour, 0, 4).contains("The Abbess (day 28) will never come.")

  play(edit tour, [:chalk(0, 4)])
  expect panels.guest_rows(tour)[0].text.ends_with("is due on day 28, and won't come before winter")
}
