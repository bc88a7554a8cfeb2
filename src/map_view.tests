import ./fixtures { high_street, play }
import ./generate

// What an 80 by 24 window leaves for the map.
const smallest = (50, 17)

fn map_of(tour: Game, size: (Int, Int) = (120, 30)) -> Frame {
  var frame = Frame.new(size)
  draw(edit frame, tour, 17)
  frame
}

fn has_ink(frame: Frame, name: Str, style: Style) -> Bool {
  frame.runs().any(
    row => row
      .filter(run => run.style.color == style.color)
      .map(run => run.text)
      .join("")
      .contains(name)
  )
}

// The court strips a barn in town 2 at time 15, and word reaches towns 1 and 3 at 19.
fn after_raid(now: Int) -> Game {
  var realm = high_street()
  realm.towns[2].winter_need = 41
  var tour = Game.new(realm)
  play(edit tour, [:ride(1), :ride(2), :chalk(0, 2)])
  while tour.world.now < now { play(edit tour, [:wait]) }
  tour
}

test "the map shows each warning that's on the road, and the court" {
  (now, warnings) = each((14, 0), (16, 2))
  map = map_of(after_raid(now)).text()
  expect map.count("!") == warnings and map.count("♛") == 1
}

test "the map shows which towns are short and which are warned, though none was inspected" {
  calm = map_of(after_raid(14))
  expect has_ink(calm, "Town2", palette.unknown) and has_ink(calm, "Town3", palette.unknown)

  map = map_of(after_raid(19))
  expect has_ink(map, "Town2", palette.bad) and has_ink(map, "Town3", palette.warning)
  expect has_ink(map, "Town4", palette.unknown)
}

test "word that passes a town leaves its name readable" {
  var tour = Game.new(generate.kingdom_from(7))
  play(edit tour, [:chalk(0, 1)])
  while tour.world.now < 14 { play(edit tour, [:wait]) }
  map = map_of(tour, smallest).text()
  expect tour.world.kingdom.towns.all(town => map.contains(town.name))
}
