// A check's findings, from its tiles' verdicts. No statistic reaches this module, so a review that
// gets the same verdicts gets the same findings.

part outline

import ./tiling { Corner, Grid, tile_size }
import ./verdicts { Edge, Thresholds, Verdict }

pub data JudgedCheck { grid: Grid, thresholds: Thresholds, verdicts: List<Verdict> }
  where verdicts.size == grid.tile_count()

// The way that a line of tiles runs.
pub type Axis = across | down

pub type Turn = counterclockwise | clockwise

pub type Flaw = too_dark | streaked(Axis) | skewed(Turn) | torn(Corner)

// A tile's place in the grid, counted from 0 at the top left.
pub data Place { row: Int, column: Int }

spec fn Place.is_in(self, grid: Grid) -> Bool {
  0 <= @row < grid.rows() and 0 <= @column < grid.columns()
}

// `tiles` are the ones behind the finding, in rows from the top left.
pub data Finding { flaw: Flaw, tiles: List<Place> }

pub fn JudgedCheck.findings(self) -> List<Finding> {
  // A panic here would cost the clerk the whole batch's report.
  claim never panics
  claim terminates

  var findings = List<Finding>()
  darkness = @darkness()
  if darkness is some(finding) { findings.push(finding) }
  var in_streaks = Set<Place>()
  for axis in Axis.all {
    tiles = @streak_tiles(axis)
    in_streaks.extend(tiles)
    if not tiles.is_empty() { findings.push(Finding { flaw: :streaked(axis), tiles }) }
  }

  // A streak is square to the sensor however the paper lies, so it has no say in the skew.
  printed = @tiles_where(place => not @at(place).is_flat and not in_streaks.has(place))
  prove every place in printed { place.is_in(@grid) }
  if @skew(printed) is some(finding) { findings.push(finding) }

  // In a check that's too dark, paper can't be told from the backdrop.
  if darkness is none { findings.append(@tears()) }

  findings
}

fn JudgedCheck.at(self, place: Place) -> Verdict {
  @verdicts[place.row * @grid.columns() + place.column]
}

fn JudgedCheck.tiles_where(self, is_wanted: fn(Place) -> Bool) -> List<Place> {
  claim every place in result { place.is_in(@grid) }
  claim result.size <= @grid.tile_count()

  var tiles = List<Place>()
  for row in 0..@grid.rows() {
    invariant tiles.size <= row * @grid.columns()

    for column in 0..@grid.columns() {
      invariant tiles.size <= row * @grid.columns() + column

      place = Place { row, column }
      if is_wanted(place) { tiles.push(place) }
    }
  }

  tiles
}

// A check is too dark if dark tiles cover at least half of it.
fn JudgedCheck.darkness(self) -> Finding? {
  claim never panics

  tiles = @tiles_where(place => @at(place).is_dark)
  var area = 0
  for index, place in tiles {
    invariant 0 <= area <= index * tile_size * tile_size

    area += @grid.tile(place.column, place.row).area()
  }

  if 2 * area >= @grid.width * @grid.height { Finding { flaw: :too_dark, tiles } } else { none }
}

// Returns how many lines of tiles run this way, and how long each is.
fn Axis.lines_in(self, grid: Grid) -> (Int, Int) {
  if self is :across { (grid.rows(), grid.columns()) } else { (grid.columns(), grid.rows()) }
}

// Returns how many pixels long the scan is this way, and how many the other way.
fn Axis.pixels_in(self, grid: Grid) -> (Int, Int) {
  if self is :across { (grid.width, grid.height) } else { (grid.height, grid.width) }
}

fn Axis.place(self, line: Int, step: Int) -> Place {
  if self is :across {
    Place { row: line, column: step }
  } else {
    Place { row: step, column: line }
  }
}

// How many lines of pixels run this way through a tile.
fn Axis.thickness(self, grid: Grid, place: Place) -> Int {
  tile = grid.tile(place.column, place.row)
  if self is :across { tile.height() } else { tile.width() }
}

fn JudgedCheck.streak_tiles(self, axis: Axis) -> List<Place> {
  (line_count, length) = axis.lines_in(@grid)
  interiors = List.filled_by(length, step => @interior(axis, step))
  is_streaked = List.filled_by(line_count, line => {
    @is_streak(axis, line, interiors)
      or @is_seam(axis, line - 1, interiors)
      or @is_seam(axis, line, interiors)
  })

  @tiles_where(place => is_streaked[if axis is :across { place.row } else { place.column }])
}

// The lines that are strictly between `first` and `last` are clear of the paper's own edges, which
// would look like streaks.
data Interior { first: Int, last: Int }

fn JudgedCheck.interior(self, axis: Axis, step: Int) -> Interior {
  (line_count, _) = axis.lines_in(@grid)
  var first = 0, last = line_count - 1
  while first < last and @at(axis.place(first, step)).is_backdrop { first += 1 }
  if first < last and @is_fringe(axis, last, step) { last -= 1 }
  while first < last and @at(axis.place(last, step)).is_backdrop { last -= 1 }
  Interior { first, last }
}

// A partial tile can hold so little paper that a soft edge spills into the tile before it. Such a
// tile is darker than that one, and would be backdrop if it were filled out with black.
fn JudgedCheck.is_fringe(self, axis: Axis, line: Int, step: Int) -> Bool {
  place = axis.place(line, step)
  gray = @at(place).gray
  gray < @at(axis.place(line - 1, step)).gray
    and @thresholds.is_backdrop_if_filled_out(gray, axis.thickness(@grid, place))
}

// Dirt on the sensor marks a line from one side of the scan to the other, while print stops at the
// margins. So one tile of blank paper clears a line. Print hides a streak's direction where they
// cross, so only a quarter of the tiles have to show that.
fn JudgedCheck.is_streak(self, axis: Axis, line: Int, interiors: [Interior]) -> Bool {
  along: Edge = if axis is :across { :level } else { :upright }
  var on_paper = 0, aligned = 0
  for step, interior in interiors {
    if not (interior.first < line < interior.last) { continue }
    tile = @at(axis.place(line, step))
    if tile.is_flat and not tile.is_backdrop { return false }
    on_paper += 1

    // A flat tile here is inside a streak that's thicker than a tile.
    if tile.standard_edge == along or tile.is_flat { aligned += 1 }
  }

  2 * on_paper >= interiors.size and 4 * aligned >= interiors.size
}

// The side of a wide streak marks no tile if it falls between this line and the next. It shows as a
// change of gray from one flat tile to the other, which is held to the same rule as a mark.
fn JudgedCheck.is_seam(self, axis: Axis, line: Int, interiors: [Interior]) -> Bool {
  require interiors.size == axis.lines_in(@grid).1
  require every interior in interiors {
    0 <= interior.first <= interior.last < axis.lines_in(@grid).0
  }

  claim never panics

  var on_paper = 0, changed = 0
  for step, interior in interiors {
    if not (interior.first < line < interior.last - 1) { continue }
    on_paper += 1
    (tile, next) = (@at(axis.place(line, step)), @at(axis.place(line + 1, step)))
    if not (tile.is_flat and next.is_flat) { continue }
    if not @thresholds.tells_apart(tile.gray, next.gray) { return false }
    changed += 1
  }

  2 * on_paper >= interiors.size and 4 * changed >= interiors.size
}

// A check is skewed if most of its straight edges are turned the same way, and there are enough of
// those to reach halfway along it, so that one stroke of a pen can't decide.
inline fn JudgedCheck.skew(self, printed: [Place]) -> Finding? {
  straight = printed.filter(place => @at(place).edge != :no_edge)
  for turn in Turn.all {
    turned: Edge = if turn is :clockwise { :clockwise } else { :counterclockwise }
    tiles = straight.filter(place => @at(place).edge == turned)
    if 2 * tiles.size > straight.size and 2 * tiles.size >= max(@grid.columns(), @grid.rows()) {
      return Finding { flaw: :skewed(turn), tiles }
    }
  }

  none
}

// A tear has to be this fraction of the check's length deep, which is 6 mm in a personal check.
const tear_divisor = 25

fn JudgedCheck.tears(self) -> List<Finding> {
  corners = Corner.all.filter(corner => @gap(corner).tiles > 0)
  if corners.is_empty() { return [] }
  paper = @outline() else return []
  corners.filter_map(corner => @tear(corner, paper))
}

fn JudgedCheck.tear(self, corner: Corner, paper: Outline) -> Finding? {
  gap = @gap(corner)
  is_deep = if paper.is_straight() {
    gap.pixels * tear_divisor >= max(@grid.width, @grid.height)
  } else {
    @lacks_turned_corner(corner, paper)
  }

  if not is_deep { return none }
  tiles = @tiles_where(place => {
    offset = @mirrored(place, corner)
    @at(place).is_backdrop and offset.row + offset.column <= 2 * gap.tiles
  })

  Finding { flaw: :torn(corner), tiles }
}

// A whole corner that falls badly among the tiles can seem to lack nearly this many pixels. That's
// only more than the usual limit in a check that's under 500 pixels long.
const min_turned_depth = 20.0

// On average, the middle of the first light tile is this many pixels past a tear's edge.
const overshoot = 2.0

// Walks in from the paper's own corner, along its diagonal, to the first tile of paper.
fn JudgedCheck.lacks_turned_corner(self, corner: Corner, paper: Outline) -> Bool {
  limit = max(paper.length() / F64(tear_divisor), min_turned_depth)
  for pixels in 0..min(@grid.width, @grid.height) {
    // A scan that was cropped after the tear doesn't reach to where the corner was.
    place = @place_at(paper.point(corner, F64(pixels), F64(pixels))) else continue
    if @at(place).is_backdrop or @is_cut_off(corner, @mirrored(place, corner)) { continue }
    return paper.depth(corner, @middle(place)) - overshoot >= limit
  }

  true
}

// Returns none if the point is outside the scan.
fn JudgedCheck.place_at(self, point: Point) -> Place? {
  x = try point.x.floor().to_int(0, @grid.width - 1)
  y = try point.y.floor().to_int(0, @grid.height - 1)
  Place { row: y / tile_size, column: x / tile_size }
}

fn JudgedCheck.middle(self, place: Place) -> Point {
  tile = @grid.tile(place.column, place.row)
  Point { x: F64(tile.left) + F64(tile.width()) / 2.0, y: F64(tile.top) + F64(tile.height()) / 2.0 }
}

// How far the backdrop reaches in from a corner of the scan, along the diagonal.
data Gap { tiles: Int, pixels: Int }

fn JudgedCheck.gap(self, corner: Corner) -> Gap {
  var tiles = 0, across = 0, down = 0
  while tiles < min(@grid.columns(), @grid.rows()) {
    place = @mirrored(Place { row: tiles, column: tiles }, corner)
    if not (@at(place).is_backdrop or @is_speck(corner, tiles)) { break }
    tile = @grid.tile(place.column, place.row)
    (tiles, across, down) = (tiles + 1, across + tile.width(), down + tile.height())
  }

  Gap { tiles, pixels: min(across, down) }
}

fn JudgedCheck.is_speck(self, corner: Corner, depth: Int) -> Bool {
  @is_cut_off(corner, Place { row: depth, column: depth })
}

// A tile isn't part of the check if there's backdrop next to it on both of its inner sides. One
// pixel of dust can be enough to lighten a partial tile. `offset` is counted from the corner.
fn JudgedCheck.is_cut_off(self, corner: Corner, offset: Place) -> Bool {
  Place { row, column } = offset
  row + 1 < @grid.rows()
    and column + 1 < @grid.columns()
    and @at(@mirrored(Place { row, column: column + 1 }, corner)).is_backdrop
    and @at(@mirrored(Place { row: row + 1, column }, corner)).is_backdrop
}

// Converts between counting from the top left and counting from the given corner.
fn JudgedCheck.mirrored(self, place: Place, corner: Corner) -> Place {
  Place {
    row: if corner.is_top { place.row } else { @grid.rows() - 1 - place.row },
    column: if corner.is_left { place.column } else { @grid.columns() - 1 - place.column },
  }
}
