// Compares what the screen foretells with what then happens.
import ./fixtures { high_street, play }

fn chalking_text(tour: Game, door: Door, nights: Nights) -> Text {
  var session = ui.Session.new((80, 24))
  session
    .render((edit provider) => with ui.View = edit provider { chalking(tour, door, nights) })
    .text()
}

test "chalking warns of bare wagons on the way to a mark that winter will overtake" {
  var realm = high_street()
  for edit sacks in realm.harvest { sacks = 120 }
  var tour = Game.new(realm)

  // These stays end on day 27, and town 5 is three nights farther on.
  play(edit tour, [:chalk(0, 4), :chalk(1, 4), :chalk(2, 4), :ride(1)])
  play(edit tour, [:chalk(0, 4), :chalk(1, 4), :chalk(2, 4)])
  play(edit tour, [:ride(2), :ride(3), :ride(4), :ride(5), :inspect])
  text = chalking_text(tour, 0, 1)

  play(edit tour, [:chalk(0, 1)])
  while tour.outcome() is none { play(edit tour, [:wait]) }
  expect tour.chronicle.any(entry => entry.event is :wagons_ran_out)
  expect text.contains("Winter will come before the court does.")
  expect text.contains("The wagons will run out on the way!")
}
