import random
import ./fixtures { high_street, play, random_ride, wait_until }
import ./game { Order }
import ./generate
import ./kingdom { Point }

// What an 80 by 24 window leaves for the map.
const smallest = (50, 16)

fn map_of(tour: Game, size: (Int, Int) = (120, 30)) -> Frame {
  var frame = Frame.new(size)
  draw(edit frame, tour, outlook.forecast(tour), 17, :true_color)
  frame
}

fn has_ink(frame: Frame, name: Str, style: Style) -> Bool {
  frame.runs().any(
    row => row
      .filter(run => run.style.color == style.color)
      .map(run => run.text)
      .join("")
      .contains(name)
  )
}

// The court strips a barn in town 2 at time 15, and word reaches towns 1 and 3 at 19.
fn after_raid(now: Int) -> Game {
  var realm = high_street()
  realm.towns[2].winter_need = 41
  var tour = Game.new(realm)
  play(edit tour, [:ride(1), :ride(2), :chalk(0, 2)])
  wait_until(edit tour, now)
  tour
}

test "the map shows each warning that's on the road, and the court" {
  (now, warnings) = each((14, 0), (16, 2))
  map = map_of(after_raid(now)).text()
  expect map.count("!") == warnings and map.count("♛") == 1
}

test "the map shows which towns are short and which are warned, though none was inspected" {
  calm = map_of(after_raid(14))
  expect has_ink(calm, "Town2", palette.unknown) and has_ink(calm, "Town3", palette.unknown)

  map = map_of(after_raid(19))
  expect has_ink(map, "Town2", palette.bad) and has_ink(map, "Town3", palette.warning)
  expect has_ink(map, "Town4", palette.unknown)
}

test "word that passes a town leaves its name readable" {
  var tour = Game.new(generate.kingdom_from(7))
  play(edit tour, [:chalk(0, 1)])
  wait_until(edit tour, 14)
  map = map_of(tour, smallest).text()
  expect tour.world.kingdom.towns.all(town => map.contains(town.name))
}

// A drawn map, to be read by position.
type Cells { rows: List<List<Char>>, size: (Int, Int) }

fn Cells.of_point(self, at: Point) -> (Int, Int) {
  (
    (at.x * F64(@size.0)).to_int_clamped(0, @size.0),
    (at.y * F64(@size.1)).to_int_clamped(0, @size.1),
  )
}

fn Cells.shows(self, symbol: Char, column: Int, row: Int) -> Bool {
  @rows.get(row)?.get(column) == symbol
}

// Within two columns and one row, which look about as far as each other.
fn Cells.shows_near(self, symbol: Char, at: Point) -> Bool {
  (column, row) = @of_point(at)
  [-2, -1, 0, 1, 2].any(right => [-1, 0, 1].any(down => @shows(symbol, column + right, row + down)))
}

fn check_map(tour: Game, size: (Int, Int)) {
  (state, realm, text) = (tour.world, tour.world.kingdom, map_of(tour, size).text())
  cells = Cells { rows: text.lines().map(line => line.char_list()), size }
  for id, town in realm.towns {
    (column, row) = cells.of_point(town.at)
    symbol: Char = if state.court.town == id and state.court.march is none {
      '♛'
    } else if state.unseen_sight(id) is none {
      '⌂'
    } else {
      '★'
    }

    expect text.contains(town.name) and cells.shows(symbol, column, row)
    if state.court.marks_ahead().find_where(mark => mark.barn / 3 == id) is some(place) {
      for offset, digit in "{place + 1}".char_list() {
        expect cells.shows(digit, column + 1 + offset, row)
      }
    }
  }

  expect text.count("♛") == 1 and text.count("@") == 1
  if state.court.march is some(march) {
    expect cells.shows_near(
      '♛',
      along(realm, march.road, march.watches_done, court.march_time(march.road)),
    )
  }

  expect cells.shows_near('@', match tour.activity {
    some(:riding(road, done)) => along(realm, road, done, road.leagues)
    else => realm.towns[tour.town].at
  })

  journeys = state.news.under_way(state.now)
  expect text.count("!") <= journeys.size
  for journey in journeys {
    expect cells.shows_near(
      '!',
      along(
        realm,
        journey.road,
        state.now - journey.sets_out + 1,
        journey.arrives - journey.sets_out + 1,
      ),
    )
  }
}

test "nothing on the map hides anything else" (seed: Int, luck: u32) {
  set_time_limit(120s)
  var tour = Game.new(generate.kingdom_from(seed)), rng = random.new(luck)
  size = if rng.below(2) == 0 {
    smallest
  } else {
    (smallest.0 + rng.below(20), smallest.1 + rng.below(8))
  }

  while tour.outcome() is none {
    order: Order = match rng.below(4) {
      0 => random_ride(tour, edit rng)
      1 => :chalk(rng.below(3), 1)
      else => :wait
    }

    tour.begin(order) catch _ { continue }
    while tour.is_busy() {
      tour.pass_watch()
      check_map(tour, size)
    }
  }
}
