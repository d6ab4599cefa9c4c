// Ways to name a tile: by its row and column, along an axis, or from one of the scan's sides.

import ./tiling { Grid, tile_size }
import ./verdicts { Edge }

// A tile's place in the grid, counted from 0 at the top left.
pub data Place { row: Int, column: Int }

pub spec fn Place.is_in(self, grid: Grid) -> Bool {
  0 <= @row < grid.rows() and 0 <= @column < grid.columns()
}

// The way that a line of tiles runs.
pub type Axis = across | down

// Returns how many lines of tiles run this way, and how long each is.
pub fn Axis.lines_in(self, grid: Grid) -> (Int, Int) {
  if self is :across { (grid.rows(), grid.columns()) } else { (grid.columns(), grid.rows()) }
}

// Returns how many pixels long the scan is this way, and how many the other way.
pub fn Axis.pixels_in(self, grid: Grid) -> (Int, Int) {
  if self is :across { (grid.width, grid.height) } else { (grid.height, grid.width) }
}

// The edge that runs this way.
pub fn Axis.edge(self) -> Edge {
  if self is :across { :level } else { :upright }
}

// The tile that's on this line, and this many along it.
pub fn Axis.place(self, line: Int, step: Int) -> Place {
  if self is :across {
    Place { row: line, column: step }
  } else {
    Place { row: step, column: line }
  }
}

// Which of the lines that run this way a tile is on.
pub fn Axis.line_of(self, place: Place) -> Int {
  if self is :across { place.row } else { place.column }
}

// How far along that line it is.
pub fn Axis.step_of(self, place: Place) -> Int {
  if self is :across { place.column } else { place.row }
}

// How many lines of pixels run this way through a tile.
pub fn Axis.thickness(self, grid: Grid, place: Place) -> Int {
  tile = grid.tile(place.column, place.row)
  if self is :across { tile.height() } else { tile.width() }
}

// One of the scan's four sides. `axis` is the way that it runs.
pub table Side | axis: Axis | is_first: Bool {
  top          | :across    | true
  bottom       | :across    | false
  left         | :down      | true
  right        | :down      | false
}

// The tile that's this many in from the side, and this many along it.
pub fn Side.place(self, grid: Grid, depth: Int, step: Int) -> Place {
  (line_count, _) = @axis.lines_in(grid)
  @axis.place(if @is_first { depth } else { line_count - 1 - depth }, step)
}

// The reverse of `place`.
pub fn Side.depth_and_step(self, grid: Grid, place: Place) -> (Int, Int) {
  (line_count, _) = @axis.lines_in(grid)
  line = @axis.line_of(place)
  (if @is_first { line } else { line_count - 1 - line }, @axis.step_of(place))
}

// How many lines of pixels there are between this side and a tile.
pub spec fn Side.distance(self, grid: Grid, place: Place) -> Int {
  match self {
    :top => tile_size * place.row
    :bottom => max(grid.height - tile_size * (place.row + 1), 0)
    :left => tile_size * place.column
    :right => max(grid.width - tile_size * (place.column + 1), 0)
  }
}
