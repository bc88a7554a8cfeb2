// Makes a kingdom, and the letters of its tour, from a seed.
import graph
import random { Rng }
import ./guests { Letter }
import ./kingdom { Kingdom, Land, Leagues, Point, Road, RoadKind, Sight, Town, TownId, town_count }
import ./reeve { Reeve, Temper }

// Towns lie near the points of a staggered grid, so that no two roads cross and no names overlap.
const towns_in_row = [5, 4, 5, 4]
const grid_columns = 5.0
const grid_rows = 4.0

// The market roads are a tree that joins every town, and this many more, which make loops.
const market_loops = 2
const lane_count = 12

// The least and the most that each of a town's barns holds after an ordinary harvest.
const barn_sizes = [(22, 38), (16, 28), (10, 20)]

// How much of its harvest a town needs for the winter.
const least_need_percent = 45
const most_need_percent = 65

const name_starts = [
  "Ash", "Bar", "Cold", "Dun", "Elm", "Fen", "Glas", "Hay", "Ick", "Kel", "Lud", "Mal", "Nor",
  "Oak", "Pen", "Rye", "Sal", "Thax", "Up", "Wen", "Yar",
]

const name_ends = ["by", "ton", "ford", "wick", "ham", "ley", "well", "mere", "stow", "cote", "den"]

const reeve_names = [
  "Odo", "Wat", "Hamo", "Giles", "Osric", "Drogo", "Piers", "Col", "Ralf", "Simkin", "Hob", "Jory",
  "Edric", "Baldwin", "Fulk", "Ivo", "Noll", "Tibalt",
]

// The first and the last day on which each letter may come.
const letter_days = [(9, 11), (13, 15), (17, 19), (21, 23)]
const least_banquet = 6
const most_banquet = 10

const parties = ["Abbess", "Admiral", "Bishop", "Dowager", "Duchess", "Earl", "Envoy", "Legate"]

// A place on the grid. Columns count in halves, since every other row is shifted by half a column.
data Plot { half_column: Int, row: Int }

// Whether a town starts with more than it needs for the winter.
spec fn has_spare_grain(towns: [Town], harvest: [Size], town: Int) -> Bool {
  0 <= town < towns.size
    and 3 * town + 2 < harvest.size
    and harvest[3 * town] + harvest[3 * town + 1] + harvest[3 * town + 2] > towns[town].winter_need
}

pub fn kingdom_from(seed: Int) -> Kingdom {
  claim every town in 0..town_count { has_spare_grain(result.towns, result.harvest, town) }

  var rng = random.new(seed), towns = List<Town>(), harvest = List<Size>()
  plots = grid()
  names = town_names(edit rng)
  reeves = appoint_reeves(seed)
  for id, plot in plots {
    invariant towns.size == id and harvest.size == 3 * id
    invariant every town in 0..id { has_spare_grain(towns, harvest, town) }

    land = rng.choice(Land.all) else panic("there are kinds of land")
    barns = fill_barns(land, edit rng)
    winter_need = barns.sum() * rng.between(least_need_percent, most_need_percent) / 100
    towns.push(Town {
      name: names[id],
      at: place_near(plot, edit rng),
      land,
      winter_need,
      reeve: reeves[id],
    })

    harvest.append(barns)
  }

  roads = lay_roads(plots, towns, edit rng)
  capital = rng.below(town_count)
  elsewhere = List.filled_by(town_count, id => id).filter(id => id != capital)
  for index, id in rng.sample(elsewhere, Sight.all.size) { towns[id].sight = Sight.all[index] }
  Kingdom { towns, roads, capital, harvest }
}

// These have a stream of random numbers to themselves, so they change nothing in the kingdom.
pub fn letters_from(seed: Int) -> List<Letter> {
  claim result.size == 4
  claim every place, letter in result {
    9 + 4 * place <= letter.day <= 11 + 4 * place and 6 <= letter.banquet <= 10
  }

  var rng = random.stream(seed, 2), letters = List<Letter>()
  names = rng.sample(parties, letter_days.size)
  for place, (first, last) in letter_days {
    letters.push(Letter {
      day: rng.between(first, last),
      party: names[place],
      banquet: rng.between(least_banquet, most_banquet),
    })
  }

  letters
}

fn fill_barns(land: Land, edit rng: Rng) -> List<Size> {
  claim result.size == 3 and result.all(sacks => sacks > 0)

  var barns = List<Size>()
  for (least, most) in barn_sizes {
    barns.push(rng.between(least, most) * land.harvest_percent / 100)
  }

  barns
}

fn grid() -> List<Plot> {
  var plots = List<Plot>()
  for row, count in towns_in_row {
    for column in 0..count { plots.push(Plot { half_column: 2 * column + row % 2, row }) }
  }

  plots
}

// No two names begin with the same letter, so they're easy to tell apart.
fn town_names(edit rng: Rng) -> List<Text> {
  starts = rng.sample(name_starts, town_count)
  starts.map(start => "{start}{name_ends[rng.below(name_ends.size)]}")
}

fn appoint_reeves(seed: Int) -> List<Reeve> {
  var rng = random.stream(seed, 1)
  names = rng.sample(reeve_names, town_count)
  names.map(name => {
    temper = rng.choice(Temper.all) else panic("there are tempers")
    Reeve { name, temper, lowest_percent: rng.between(temper.least_percent, temper.most_percent) }
  })
}

fn place_near(plot: Plot, edit rng: Rng) -> Point {
  Point {
    x: (F64(plot.half_column + 1) / 2.0 + (rng.float() - 0.5) * 0.2) / grid_columns,
    y: (F64(plot.row) + 0.5 + (rng.float() - 0.5) * 0.36) / grid_rows,
  }
}

fn are_adjacent(a: Plot, b: Plot) -> Bool {
  ((a.row - b.row).abs(), (a.half_column - b.half_column).abs()) is (0, 2) | (1, 1)
}

// Roads are slow where they climb into the hills, or run through woods from end to end.
table leagues_between(a: Land, b: Land) -> Leagues {
  :hills | _      => 3
  _      | :hills => 3
  :woods | :woods => 3
  _      | _      => 2
}

fn lay_roads(plots: [Plot], towns: [Town], edit rng: Rng) -> List<Road> {
  var pairs = List<(TownId, TownId)>()
  for a in 0..town_count {
    for b in a + 1..town_count {
      if are_adjacent(plots[a], plots[b]) { pairs.push((a, b)) }
    }
  }

  rng.shuffle(edit pairs)
  var joined = graph.UnionFind.new(), roads = List<Road>(), spare_count = 0
  for (a, b) in pairs {
    is_spare = joined.find(a) == joined.find(b)
    _ = joined.union(a, b)
    if is_spare { spare_count += 1 }
    if is_spare and spare_count > market_loops + lane_count { continue }

    kind: RoadKind = if is_spare and spare_count > market_loops { :lane } else { :market }
    leagues = leagues_between(towns[a].land, towns[b].land)
    roads.push(Road { from: a, to: b, leagues, kind })
    roads.push(Road { from: b, to: a, leagues, kind })
  }

  roads
}
