import ./fixtures { high_street }
import ./kingdom { barn_at }

fn World.run_until(edit self, time: Time) -> List<Event> {
  var events = List<Event>()
  while @now < time { events.append(@pass_watch()) }
  events
}

// The court strips a barn in town 1 at time 12, so word reaches town 2 at 16 and town 3 at 20.
fn with_first_stop() -> World {
  var world = World.new(high_street())
  world.chalk(Mark { barn: barn_at(1, 0), nights: 2 })
  world
}

test "nothing is hidden until the warning arrives" {
  var world = with_first_stop()
  expect world.run_until(15) == [:moved_in(world.court.marks[0], 20, 0)]
  expect world.run_until(16) == [:warned(0, 1), :warned(2, 1)]
  expect world.grain.hidden.sum() == 0

  _ = world.run_until(17)
  expect world.grain.hidden_in(2) == 6 and world.grain.hidden_in(3) == 0
  expect world.grain.hidden_in(1) == 0
}

test "a mark that was full when it was chalked falls short once the word is out" {
  var world = with_first_stop()
  mark = Mark { barn: barn_at(2, 0), nights: 2 }
  world.chalk(mark)
  _ = world.run_until(17)
  expect world.run_until(18)
    == [:moved_in(mark, 18, 2), :foraged(Haul { barn: barn_at(2, 1), sacks: 16 })]
}

test "an oath protects the chalked door, and only that" {
  var world = with_first_stop()
  mark = Mark { barn: barn_at(2, 0), nights: 2 }
  world.chalk(mark)
  world.swear_in(2)
  expect world.run_until(18).has(:moved_in(mark, 20, 0))
  expect world.grain.hidden_in(2) == 8
}

test "calm villagers bring their grain back, but not to a chalked door" {
  var world = with_first_stop()
  for door in 0..3 { world.chalk(Mark { barn: barn_at(9, door), nights: 2 }) }
  _ = world.run_until(31)
  expect world.grain.hidden_in(2) == 60 and not world.is_afraid(2)

  world.chalk(Mark { barn: barn_at(2, 0), nights: 1 })
  _ = world.run_until(34)
  expect world.grain.stored[barn_at(2, 0)] == 0 and world.grain.stored_in(2) == 6
}

test "word sets out from the town that was raided, and not from barns that were empty anyway" {
  var realm = high_street()
  for barn in barns_of(0) { realm.harvest[barn] = 0 }
  for barn in barns_of(2) { realm.harvest[barn] = 2 }
  var world = World.new(realm)
  world.chalk(Mark { barn: barn_at(0, 0), nights: 2 })
  _ = world.run_until(20)
  expect world.grain.stored_in(2) == 0 and world.grain.hidden_in(2) == 6
  expect world.news.emptyings == [Emptying { town: 1, at: 10 }]
}

test "a court with no marks eats its wagons empty, and then forages" {
  var world = World.new(high_street())
  expect world.run_until(15) == [:slept_unlodged, :slept_unlodged]
  expect world.run_until(18)
    == [:slept_unlodged, :wagons_ran_out, :foraged(Haul { barn: 0, sacks: 20 })]
  expect world.news.emptyings.map(emptying => emptying.town) == [0]
}
