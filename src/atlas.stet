// Draws the land and the roads at any size, and places things on them.
import colors { ColorSupport }
import shading
import vectors { vec2 }
import extra/tui { Color, Frame, Style, display_width }
import ./kingdom { Kingdom, Land, Point, Road, RoadKind }
import ./palette

data Scenery { ground: Color, ink: Color, glyphs: [Str; 2], density: F32 }

table scenery(land: Land) -> Scenery {
  :fields  => Scenery { ground: :rgb(58, 50, 18), ink: :rgb(120, 104, 40), glyphs: ["\"", "\""], density: 0.2 }
  :pasture => Scenery { ground: :rgb(30, 54, 28), ink: :rgb(66, 108, 58), glyphs: [",", "'"], density: 0.15 }
  :woods   => Scenery { ground: :rgb(14, 38, 28), ink: :rgb(38, 92, 60), glyphs: ["♠", "♣"], density: 0.3 }
  :hills   => Scenery { ground: :rgb(46, 40, 40), ink: :rgb(100, 88, 84), glyphs: ["^", "∩"], density: 0.22 }
}

// Roads are drawn in Braille, whose characters have two columns of four dots.
const braille_blank: u32 = 0x2800
const braille_dots: [[u32; 2]; 4] = [[0x01, 0x08], [0x02, 0x10], [0x04, 0x20], [0x40, 0x80]]

// A frame that remembers the color of the ground, so that what's put on it needn't hide that.
pub type Atlas {
  pub readonly frame: Frame,
  ground: Map<(Int, Int), Color> = Map(),
  // The cells that show more than land or a road.
  taken: Set<(Int, Int)> = Set(),
}

pub fn Atlas.new(realm: Kingdom, size: (Int, Int), color_support: ColorSupport) -> Atlas {
  var atlas = Atlas { frame: Frame.new(size) }
  atlas.draw_land(realm, color_support)
  atlas.draw_roads(realm)
  atlas
}

// Returns the column and row of a point.
pub fn Atlas.cell(self, at: Point) -> (Int, Int) {
  (
    (at.x * F64(@frame.columns)).to_int_clamped(0, @frame.columns),
    (at.y * F64(@frame.rows)).to_int_clamped(0, @frame.rows),
  )
}

fn Atlas.paint(edit self, column: Int, row: Int, text: Str, style: Style) {
  for offset, char in text.char_list() {
    background = @ground.get((column + offset, row)) else continue  // It's off the map.
    @frame.put(column + offset, row, "{char}", Style { ..style, background })
  }
}

pub fn Atlas.put(edit self, column: Int, row: Int, text: Str, style: Style) {
  @paint(column, row, text, style)
  for offset in 0..text.char_count() { _ = @taken.add((column + offset, row)) }
}

// Puts a symbol as near to a cell as it can go without covering anything, and to the left in a tie.
pub fn Atlas.put_near(edit self, cell: (Int, Int), symbol: Char, style: Style) {
  for reach in 1..=max(@frame.columns, @frame.rows) {
    var free = List<(Int, Int)>()
    for column in cell.0 - 2 * reach..=cell.0 + 2 * reach {
      for row in cell.1 - reach..=cell.1 + reach {
        if @ground.has((column, row)) and not @taken.has((column, row)) { free.push((column, row)) }
      }
    }

    // A cell is about twice as tall as it's wide.
    nearest = free.min_by(((column, row)) => (column - cell.0).pow(2) + (2 * (row - cell.1)).pow(2))
      else continue
    return @put(nearest.0, nearest.1, "{symbol}", style)
  }
}

pub fn Atlas.put_at(edit self, at: Point, text: Str, style: Style) {
  (column, row) = @cell(at)
  @put(column, row, text, style)
}

// Centers a name below a point, and keeps it inside the map.
pub fn Atlas.put_label(edit self, at: Point, name: Str, style: Style) {
  (column, row) = @cell(at)
  width = display_width(name)
  @put(max(min(column - (width - 1) / 2, @frame.columns - width), 0), row + 1, name, style)
}

// Returns the point that's `done` parts in `total` along a road.
pub fn along(realm: Kingdom, road: Road, done: Int, total: Int) -> Point {
  (from, to) = (realm.towns[road.from].at, realm.towns[road.to].at)
  share = F64(done) / F64(total)
  Point { x: from.x + (to.x - from.x) * share, y: from.y + (to.y - from.y) * share }
}

// Each cell takes the land of the nearest town, with noise to make the borders ragged.
fn Atlas.draw_land(edit self, realm: Kingdom, color_support: ColorSupport) {
  for row in 0..@frame.rows {
    for column in 0..@frame.columns {
      x = (F64(column) + 0.5) / F64(@frame.columns)
      y = (F64(row) + 0.5) / F64(@frame.rows)
      at = Point { x: x + ripple(x, y) * 0.12, y: y + ripple(y + 3.0, x) * 0.12 }
      nearest = realm.towns.min_by(town => (town.at.x - at.x).hypot(town.at.y - at.y))
        else panic("a kingdom has towns")

      look = scenery(nearest.land)
      roll = shading.noise(vec2(F32(column), F32(row)))
      glyph = if roll < look.density { look.glyphs[(column + row) % 2] } else { " " }

      // Sixteen colors have no dark shades, and would make the ground as bright as what's on it.
      @ground[(column, row)] = if color_support is :ansi16 { :black } else { look.ground }
      @paint(column, row, glyph, Style { color: look.ink })
    }
  }
}

fn ripple(x: F64, y: F64) -> F64 { F64(shading.noise(vec2(F32(x * 9.0), F32(y * 9.0)))) - 0.5 }

// Market roads are solid, and lanes are dotted.
fn Atlas.draw_roads(edit self, realm: Kingdom) {
  for (kind, style, spacing) in [
    (RoadKind.lane, palette.lane, 2),
    (RoadKind.market, palette.market_road, 1),
  ] {
    var cells = Map<(Int, Int), u32>()
    for road in realm.roads.filter(road => road.kind == kind and road.from < road.to) {
      for (x, y) in @dots_between(realm.towns[road.from].at, realm.towns[road.to].at, spacing) {
        cells.get_or_insert((x / 2, y / 4), braille_blank) |= braille_dots[y % 4][x % 2]
      }
    }

    for (column, row), code in cells {
      @paint(column, row, "{Char.of(code) else panic("Braille has every pattern of dots")}", style)
    }
  }
}

// Returns the dots on a line from the middle of one point's cell to the middle of another's.
fn Atlas.dots_between(self, from: Point, to: Point, spacing: Int) -> List<(Int, Int)> {
  (start, end) = (@cell(from), @cell(to))
  (width, height) = ((end.0 - start.0) * 2, (end.1 - start.1) * 4)
  steps = max(width.abs(), height.abs())
  var dots = List<(Int, Int)>()
  for step in 1..steps {
    if step % spacing == 0 {
      dots.push((start.0 * 2 + 1 + width * step / steps, start.1 * 4 + 2 + height * step / steps))
    }
  }

  dots
}
