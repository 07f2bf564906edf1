// Draws the survey in characters, north up, to show the ground that's left unseen.
import ./chart { Zone }
import ./coverage { Gaps, Strip }
import ./geometry { Point, Polygon, point }
import ./patches { Patchwork, Region }
import ./shapes { Shape }
import ./spans { Span }
import ./survey { Survey }

// A character is about twice as tall as it's wide, and so is the ground that it stands for.
const most_columns = 96
const most_rows = 36

data Grid { west: F64, north: F64, cell_width: F64, columns: Int, rows: Int }

fn whole(value: F64) -> Int {
  value.floor().to_int() else panic("the survey's ranges bound the map")
}

// The grid holds the points, with a cell or more to spare on each side.
fn Grid.around(points: [Point]) -> Grid {
  (across, up) = (spans.hull(points.map(at => at.x)), spans.hull(points.map(at => at.y)))
  cell_width = max(across.length() / F64(most_columns - 3), up.length() / F64(most_rows - 3) / 2.0)
  columns = whole(across.length() / cell_width) + 3
  rows = whole(up.length() / cell_width / 2.0) + 3
  west = across.middle() - F64(columns) * cell_width / 2.0
  Grid { west, north: up.middle() + F64(rows) * cell_width, cell_width, columns, rows }
}

fn Grid.size(self) -> Int { @columns * @rows }

// Cells are numbered in reading order.
fn Grid.cell_at(self, at: Point) -> Int? {
  column = whole((at.x - @west) / @cell_width)
  row = whole((@north - at.y) / @cell_width / 2.0)
  if 0 <= column < @columns and 0 <= row < @rows { row * @columns + column } else { none }
}

fn Grid.cell_outline(self, cell: Int) -> Polygon {
  size = point(@cell_width, -2.0 * @cell_width)
  corner = point(@west, @north) + size.times(point(F64(cell % @columns), F64(cell / @columns)))
  patches.box_around([corner, corner + size])
}

// A *mask* says of each cell whether something reaches into it, however slightly.
//
// The survey's few shapes are tried on every cell. There may be many thousands of gaps, so each of
// those goes straight to its own cells. The two agree, except on a shape that ends exactly on a
// cell's border. Round-numbered surveys often do, so using either for both would redraw their maps.
type Mask = List<Bool>

fn Grid.shape_mask(self, shape: Shape) -> Mask {
  claim result.size == @size()

  var mask = List.filled(@size(), false)
  for corner in shape.core().corners { mask[@cell_at(corner) else continue] = true }
  for row in 0..@rows {
    north = @north - F64(row) * 2.0 * @cell_width
    band = Span { low: north - 2.0 * @cell_width, high: north }
    found = match shape {
      :polygon(polygon) => spans.shadow(polygon, band)

      // Within a row, a circle is widest on the line that's nearest to its center.
      :circle(disk) => spans.inside_shape(shape, disk.center.y.clamp(band.low, band.high))
    }

    for column in 0..@columns {
      west = @west + F64(column) * @cell_width
      if found.any(span => span.low < west + @cell_width and west < span.high) {
        mask[row * @columns + column] = true
      }
    }
  }

  mask
}

fn Grid.gap_mask(self, outlines: [Polygon]) -> Mask {
  var mask = List.filled(@size(), false)
  for outline in outlines {
    // Here x counts columns, and y counts rows.
    scaled = outline.corners.map(at => point(at.x - @west, (@north - at.y) / 2.0))
    shape = Polygon { corners: scaled.map(at => at / @cell_width) }
    down = spans.hull(shape.corners.map(at => at.y))
    for row in max(whole(down.low), 0)..=min(whole(down.high), @rows - 1) {
      for span in spans.shadow(shape, Span { low: F64(row), high: F64(row + 1) }) {
        for column in max(whole(span.low), 0)..=min(whole(span.high), @columns - 1) {
          mask[row * @columns + column] = true
        }
      }
    }
  }

  mask
}

// Returns roughly how many square meters of each cell are unseen.
fn Grid.unseen_areas(self, gaps: Gaps) -> List<F64> {
  match gaps {
    :strips(strips) => @spread(strips)
    :patches(found) => {
      unseen = Patchwork(found)
      List.filled_by(@size(), cell => patches.area(unseen.within(Region.of(@cell_outline(cell)))))
    }
  }
}

// Shares out the area of each strip among the cells that it runs through.
fn Grid.spread(self, strips: [Strip]) -> List<F64> {
  var areas = List.filled(@size(), 0.0)
  for strip in strips {
    pieces = whole(16.0 * strip.line.length() / @cell_width) + 1
    for piece in 0..pieces {
      at = strip.line.from.mix(strip.line.to, (F64(piece) + 0.5) / F64(pieces))
      if @cell_at(at) is some(cell) { areas[cell] += strip.area / F64(pieces) }
    }
  }

  areas
}

// The map takes in the sites, except for those that are so far off that they'd shrink the outline.
fn points_shown(survey: Survey) -> List<Point> {
  close = Grid.around(survey.outline.corners)
  reach = close.cell_width * F64(max(close.columns, 2 * close.rows)) / 4.0
  sites = (survey.launch_points + survey.recovery_points).map(site => site.at)
  edges = survey.outline.edges()
  survey.outline.corners + sites.filter(at => edges.any(edge => edge.distance_to(at) <= reach))
}

fn Grid.forbidden_mask(self, zones: [Zone]) -> Mask {
  claim result.size == @size()
  claim every zone in zones {
    every cell, is_in_zone in @shape_mask(zone.shape) {
      if is_in_zone { result[cell] }
    }
  }

  var mask = List.filled(@size(), false)
  for zone in zones {
    of_zone = @shape_mask(zone.shape)
    mask = List.filled_by(@size(), cell => mask[cell] or of_zone[cell])
  }

  mask
}

// Draws the outline, the areas over it, and the sites over them.
fn landmarks(survey: Survey, grid: Grid) -> List<Char> {
  claim result.size == grid.size()
  claim every mark in result { mark is ' ' | '.' | '#' | 'L' | 'R' }
  claim every cell, is_inside in grid.shape_mask(:polygon(survey.outline)) {
    if is_inside { result[cell] != ' ' }
  }

  claim every cell, is_forbidden in grid.forbidden_mask(survey.chart.zones) {
    if is_forbidden { result[cell] is '#' | 'L' | 'R' }
  }

  inside = grid.shape_mask(:polygon(survey.outline))
  forbidden = grid.forbidden_mask(survey.chart.zones)
  var cells = List.filled_by(grid.size(), cell => {
    if forbidden[cell] { Char('#') } else if inside[cell] { '.' } else { ' ' }
  })

  for site in survey.recovery_points { cells[grid.cell_at(site.at) else continue] = 'R' }
  for site in survey.launch_points { cells[grid.cell_at(site.at) else continue] = 'L' }
  cells
}

// Turns each `.` into an `o`, unless its cell has unflown ground.
fn with_flown(cells: [Char], is_unflown: Mask) -> List<Char> {
  claim result.size == cells.size
  claim every cell, mark in result {
    mark == if cells[cell] == '.' and not is_unflown[cell] { 'o' } else { cells[cell] }
  }

  List.filled_by(cells.size, cell => if cells[cell] == '.' and not is_unflown[cell] {
    Char('o')
  } else {
    cells[cell]
  })
}

// Marks each cell that a gap reaches into. A forbidden one gets a `%`, so that neither is hidden.
fn with_unseen(cells: [Char], grid: Grid, gaps: Gaps, is_forbidden: Mask) -> List<Char> {
  claim result.size == cells.size
  claim every cell, mark in result {
    if not grid.gap_mask(gaps.outlines())[cell] {
      mark == cells[cell]
    } else if is_forbidden[cell] {
      mark == '%'
    } else {
      mark is 'x' | 'X'
    }
  }

  (is_unseen, areas) = (grid.gap_mask(gaps.outlines()), grid.unseen_areas(gaps))
  List.filled_by(cells.size, cell => {
    if not is_unseen[cell] { return cells[cell] }
    if is_forbidden[cell] { return '%' }
    if areas[cell] >= grid.cell_width * grid.cell_width { 'X' } else { 'x' }
  })
}

fn marks(survey: Survey, grid: Grid, gaps: Gaps, unflown: List<Polygon>? = none) -> List<Char> {
  // A cell is marked as unseen just when a gap reaches into it, whatever else is there.
  claim every cell, is_unseen in grid.gap_mask(gaps.outlines()) {
    is_unseen == (result[cell] is 'x' | 'X' | '%')
  }

  // Only a site's letter hides an area, and the outline is never left blank.
  claim every cell, is_forbidden in grid.forbidden_mask(survey.chart.zones) {
    if is_forbidden { result[cell] is '#' | '%' | 'L' | 'R' }
  }

  claim every cell, is_inside in grid.shape_mask(:polygon(survey.outline)) {
    if is_inside { result[cell] != ' ' }
  }

  // A cell is marked as already seen only in a resumed survey, and never if it has unflown ground.
  claim if unflown is none { not result.has('o') }
  claim if unflown is some(left) {
    every cell, is_unflown in grid.gap_mask(left) { not (is_unflown and result[cell] == 'o') }
  }

  // Each kind of mark is drawn over those before it, so that nothing hides unseen ground.
  var cells = landmarks(survey, grid)
  if unflown is some(left) { cells = with_flown(cells, grid.gap_mask(left)) }
  with_unseen(cells, grid, gaps, grid.forbidden_mask(survey.chart.zones))
}

// In a resumed survey, `unflown` has the ground that no flown stretch has seen.
pub fn draw(survey: Survey, gaps: Gaps, unflown: List<Polygon>? = none) -> Text {
  grid = Grid.around(points_shown(survey))
  (width, height) = (grid.cell_width.to_fixed(2), (2.0 * grid.cell_width).to_fixed(2))
  border = "+{"-".repeat(grid.columns)}+\n"
  var text = "Map, north up. A character is {width} m wide and {height} m tall, and the top left "
    + "corner is ({grid.west.to_fixed(2)}, {grid.north.to_fixed(2)}).\n"
    + border
  cells = marks(survey, grid, gaps, unflown)
  for row in cells.chunks(grid.columns) {
    text.push('|')
    for mark in row { text.push_char(mark) }
    text.add("|\n")
  }

  text
    + border
    + ". seen   x partly unseen   X mostly unseen   # forbidden   L launch   R recovery"
    + (if unflown is none { "" } else { "   o already seen" })
    + (if cells.has('%') { "   % forbidden and unseen" } else { "" })
    + "\n"
}
