// A check's findings, from its tiles' verdicts. No statistic reaches this module, so a review that
// gets the same verdicts gets the same findings.

part fields, outline, ruled_lines

import ./layouts { Field, Layout, Name, Percent }
import ./places { Axis, Place, Side }
import ./tiling { Corner, Grid, tile_size }
import ./verdicts { Edge, Thresholds, Verdict }

pub data JudgedCheck { grid: Grid, thresholds: Thresholds, verdicts: List<Verdict> }
  where verdicts.size == grid.tile_count()

pub type Turn = counterclockwise | clockwise

pub type Flaw =
  | too_dark
  | streaked(Axis)
  | skewed(Turn)
  | torn(Corner)
  | obscured(Name)
  | blank(Name)
  | upside_down

// `tiles` are the ones behind the finding, in rows from the top left.
pub data Finding { flaw: Flaw, tiles: List<Place> }

pub fn JudgedCheck.findings(self) -> List<Finding> {
  // A panic here would cost the clerk the whole batch's report.
  claim never panics
  claim terminates
  claim tears_in(result)
    == if @without_skew().darkness() is none { @without_skew().tears() } else { [] }
  claim every finding in result { not finding.is_about_fields() }
  claim if @is_too_dark() { not result.is_empty() }
  claim every side: Side {
    if @is_black_along(side) { not result.is_empty() }
  }

  var findings = List<Finding>()
  standard = @without_skew()
  darkness = standard.darkness()
  if darkness is some(finding) { findings.push(finding) }

  // In a check that's too dark, paper can't be told from the backdrop.
  tears = if darkness is none { standard.tears() } else { [] }
  counts_bands = darkness is none and tears.is_empty()
  var in_streaks = Set<Place>()
  for index, axis in Axis.all {
    invariant tears_in(findings) == []
    invariant every side: Side {
      if counts_bands and Int(side.axis) < index and @is_black_along(side) {
        not findings.is_empty()
      }
    }

    tiles = @streak_tiles(axis, counts_bands)
    in_streaks.extend(tiles)
    if not tiles.is_empty() { findings.push(Finding { flaw: :streaked(axis), tiles }) }
  }

  // A streak is square to the sensor however the paper lies, so it has no say in the skew.
  printed = @tiles_where(place => not @at(place).is_flat and not in_streaks.has(place))
  prove every place in printed { place.is_in(@grid) }
  if @skew(printed) is some(finding) { findings.push(finding) }

  prove tears_in(findings) == []

  findings + tears
}

pub spec fn tears_in(findings: [Finding]) -> [Finding] {
  findings.filter(finding => finding.flaw is :torn(_))
}

// Whether the scan has 24 lines of pixels along this side, and each tile that they touch is
// backdrop.
spec fn JudgedCheck.is_black_along(self, side: Side) -> Bool {
  side.axis.pixels_in(@grid).1 >= 24 and every place: Place {
    if place.is_in(@grid) and side.distance(@grid, place) < 24 { @at(place).is_backdrop }
  }
}

// The same check as the default threshold for skew would have judged it. What's worked out from
// this can't depend on the threshold that was given.
pub fn JudgedCheck.without_skew(self) -> JudgedCheck {
  JudgedCheck {
    grid: @grid,
    thresholds: Thresholds { ..@thresholds, skew: verdicts.defaults.skew },
    verdicts: @verdicts.map(tile => Verdict { ..tile, edge: tile.standard_edge }),
  }
}

fn JudgedCheck.at(self, place: Place) -> Verdict {
  @verdicts[place.row * @grid.columns() + place.column]
}

fn JudgedCheck.tiles_where(self, is_wanted: fn(Place) -> Bool) -> List<Place> {
  claim every place in result { place.is_in(@grid) }
  claim result.size <= @grid.tile_count()
  claim every place: Place {
    if place.is_in(@grid) and is_wanted(place) { not result.is_empty() }
  }

  var tiles = List<Place>()
  for row in 0..@grid.rows() {
    invariant tiles.size <= row * @grid.columns()
    invariant every seen: Place {
      if seen.is_in(@grid) and seen.row < row and is_wanted(seen) { not tiles.is_empty() }
    }

    for column in 0..@grid.columns() {
      invariant tiles.size <= row * @grid.columns() + column
      invariant every seen: Place {
        if seen.is_in(@grid) and (seen.row, seen.column) < (row, column) and is_wanted(seen) {
          not tiles.is_empty()
        }
      }

      place = Place { row, column }
      if is_wanted(place) { tiles.push(place) }
    }
  }

  tiles
}

// A check is too dark if dark tiles cover at least half of it.
fn JudgedCheck.darkness(self) -> Finding? {
  claim never panics

  tiles = @tiles_where(place => @at(place).is_dark)
  var area = 0
  for index, place in tiles {
    invariant 0 <= area <= index * tile_size * tile_size

    area += @grid.tile(place.column, place.row).area()
  }

  if 2 * area >= @grid.width * @grid.height { Finding { flaw: :too_dark, tiles } } else { none }
}

fn JudgedCheck.streak_tiles(self, axis: Axis, counts_bands: Bool = true) -> List<Place> {
  claim every side: Side {
    if counts_bands and side.axis == axis and @is_black_along(side) { not result.is_empty() }
  }

  (line_count, length) = axis.lines_in(@grid)
  interiors = List.filled_by(length, step => @interior(axis, step))
  var is_streaked = List.filled_by(line_count, line => {
    @is_streak(axis, line, interiors)
      or @is_seam(axis, line - 1, interiors)
      or @is_seam(axis, line, interiors)
      or @holds_side(axis, line, interiors)
  })

  if counts_bands {
    (first, last) = if axis is :across { (Side.top, Side.bottom) } else { (Side.left, Side.right) }
    is_streaked[..@band_lines(first)].fill(true)
    is_streaked[line_count - @band_lines(last)..].fill(true)
  }

  prove every side: Side {
    if counts_bands and side.axis == axis and @is_black_along(side) {
      place = side.place(@grid, 0, 0)
      place.is_in(@grid) and is_streaked[axis.line_of(place)]
    }
  }

  @tiles_where(place => is_streaked[axis.line_of(place)])
}

// Backdrop that's this many pixels deep along a whole side is a band. It may only be a margin, but
// the two look the same, and scans are meant to be cropped.
const min_band = 24

// How many lines of tiles the band along this side has, or 0 if there's no band.
fn JudgedCheck.band_lines(self, side: Side) -> Int {
  claim 0 <= result <= side.axis.lines_in(@grid).0
  claim if @is_black_along(side) { result > 0 }
  claim never panics
  claim terminates

  (line_count, _) = side.axis.lines_in(@grid)
  var lines = 0, pixels = 0
  while lines < line_count and @is_all_backdrop(side, lines) {
    invariant pixels
      == if lines < line_count {
        side.distance(@grid, side.place(@grid, lines, 0))
      } else {
        side.axis.pixels_in(@grid).1
      }

    pixels += side.axis.thickness(@grid, side.place(@grid, lines, 0))
    lines += 1
  }

  if pixels >= min_band { lines } else { 0 }
}

fn JudgedCheck.is_all_backdrop(self, side: Side, depth: Int) -> Bool {
  proved require 0 <= depth < side.axis.lines_in(@grid).0
  claim if @is_black_along(side) and side.distance(@grid, side.place(@grid, depth, 0)) < 24 {
    result
  }

  (_, length) = side.axis.lines_in(@grid)
  for step in 0..length {
    if not @at(side.place(@grid, depth, step)).is_backdrop { return false }
  }

  true
}

// The lines that are strictly between `first` and `last` are clear of the paper's own edges, which
// would look like streaks.
data Interior { first: Int, last: Int }

fn JudgedCheck.interior(self, axis: Axis, step: Int) -> Interior {
  (line_count, _) = axis.lines_in(@grid)
  var first = 0, last = line_count - 1
  while first < last and @at(axis.place(first, step)).is_backdrop { first += 1 }
  if first < last and @is_fringe(axis, last, step) { last -= 1 }
  while first < last and @at(axis.place(last, step)).is_backdrop { last -= 1 }
  Interior { first, last }
}

// A partial tile can hold so little paper that a soft edge spills into the tile before it. Such a
// tile is darker than that one, and would be backdrop if it were filled out with black.
fn JudgedCheck.is_fringe(self, axis: Axis, line: Int, step: Int) -> Bool {
  place = axis.place(line, step)
  gray = @at(place).gray
  gray < @at(axis.place(line - 1, step)).gray
    and @thresholds.is_backdrop_if_filled_out(gray, axis.thickness(@grid, place))
}

// A line can end in such a tile too. The paper's edge may leave it too dim to show a streak, so it
// can't clear one.
fn JudgedCheck.is_dim_end(self, axis: Axis, line: Int, step: Int) -> Bool {
  (_, length) = axis.lines_in(@grid)
  0 < step
    and step == length - 1
    and @is_fringe(if axis is :across { :down } else { :across }, step, line)
}

// Dirt on the sensor marks a line from one side of the scan to the other, while print stops at the
// margins. So one tile of blank paper clears a line. Print hides a streak's direction where they
// cross, so only a quarter of the tiles have to show that.
fn JudgedCheck.is_streak(self, axis: Axis, line: Int, interiors: [Interior]) -> Bool {
  var on_paper = 0, aligned = 0
  for step, interior in interiors {
    if not (interior.first < line < interior.last) { continue }
    tile = @at(axis.place(line, step))
    on_paper += 1
    if tile.is_flat and not tile.is_backdrop {
      if @is_dim_end(axis, line, step) { continue }
      return false
    }

    // A flat tile here is inside a streak that's thicker than a tile.
    if tile.standard_edge == axis.edge() or tile.is_flat { aligned += 1 }
  }

  2 * on_paper >= interiors.size and 4 * aligned >= interiors.size
}

// The side of a wide streak marks no tile if it falls between this line and the next. It shows as a
// change of gray from one flat tile to the other, which is held to the same rule as a mark.
fn JudgedCheck.is_seam(self, axis: Axis, line: Int, interiors: [Interior]) -> Bool {
  require interiors.size == axis.lines_in(@grid).1
  require every interior in interiors {
    0 <= interior.first <= interior.last < axis.lines_in(@grid).0
  }

  claim never panics

  var on_paper = 0, changed = 0
  for step, interior in interiors {
    if not (interior.first < line < interior.last - 1) { continue }
    on_paper += 1
    (tile, next) = (@at(axis.place(line, step)), @at(axis.place(line + 1, step)))
    if not (tile.is_flat and next.is_flat) { continue }
    if not @thresholds.tells_apart(tile.gray, next.gray) {
      if @is_dim_end(axis, line, step) or @is_dim_end(axis, line + 1, step) { continue }
      return false
    }

    changed += 1
  }

  2 * on_paper >= interiors.size and 4 * changed >= interiors.size
}

// A wide streak's side can fall inside this line and barely mark it, or have its direction hidden
// by grain. It still shows as a change of gray between the flat tiles before and after the line.
// Shading does too, but that goes on past them, and leaves this line flat and in between.
fn JudgedCheck.holds_side(self, axis: Axis, line: Int, interiors: [Interior]) -> Bool {
  require interiors.size == axis.lines_in(@grid).1
  require every interior in interiors {
    0 <= interior.first <= interior.last < axis.lines_in(@grid).0
  }

  claim never panics

  var on_paper = 0, sharp = 0
  for step, interior in interiors {
    if not (interior.first + 1 < line < interior.last - 1) { continue }
    on_paper += 1
    (before, after) = (@at(axis.place(line - 1, step)), @at(axis.place(line + 1, step)))
    if not (before.is_flat and after.is_flat) { continue }
    if not @thresholds.tells_apart(before.gray, after.gray)
        or goes_on(before, after, @at(axis.place(line + 2, step)))
        or goes_on(after, before, @at(axis.place(line - 2, step))) {
      if @is_dim_end(axis, line - 1, step) or @is_dim_end(axis, line + 1, step) { continue }
      return false
    }

    tile = @at(axis.place(line, step))
    if not tile.is_flat
        or @thresholds.tells_apart(before.gray, tile.gray)
        or @thresholds.tells_apart(tile.gray, after.gray) {
      sharp += 1
    }
  }

  2 * on_paper >= interiors.size and 4 * sharp >= interiors.size
}

// Whether a change of gray from one tile to another goes on into a third, by a quarter as much.
fn goes_on(from: Verdict, to: Verdict, beyond: Verdict) -> Bool {
  (change, further) = (Int(to.gray) - Int(from.gray), Int(beyond.gray) - Int(to.gray))
  beyond.is_flat and if change > 0 { 4 * further >= change } else { 4 * further <= change }
}

// A check is skewed if most of its ruled lines' tiles are turned the same way, or most of its
// straight edges if it shows no such lines. So that one stroke of a pen can't decide, those lines
// have to span half of the check, or there have to be enough turned edges to.
inline fn JudgedCheck.skew(self, printed: [Place]) -> Finding? {
  straight = printed.filter(place => @at(place).edge != :no_edge)
  ruled = @on_ruled_lines(straight)
  deciding = if ruled.is_empty() { straight[..] } else { ruled[..] }
  for turn in Turn.all {
    turned: Edge = if turn is :clockwise { :clockwise } else { :counterclockwise }
    tiles = straight.filter(place => @at(place).edge == turned)
    votes = deciding.count(place => @at(place).edge == turned)
    reach = max(tiles.size, @span(ruled.filter(place => @at(place).edge == turned)))
    if 2 * votes > deciding.size and 2 * reach >= max(@grid.columns(), @grid.rows()) {
      return Finding { flaw: :skewed(turn), tiles }
    }
  }

  none
}

// A tear has to be this fraction of the check's length deep, which is 6 mm in a personal check.
const tear_divisor = 25

fn JudgedCheck.tears(self) -> List<Finding> {
  claim every finding in result { finding.flaw is :torn(_) }

  corners = Corner.all.filter(corner => @gap(corner).tiles > 0)
  if corners.is_empty() { return [] }
  paper = @outline() else return []
  corners.filter_map(corner => @tear(corner, paper))
}

fn JudgedCheck.tear(self, corner: Corner, paper: Outline) -> Finding? {
  gap = @gap(corner)
  is_torn = if paper.is_straight() {
    // A tear of one tile leaves paper along both edges, as print does.
    gap.pixels * tear_divisor >= max(@grid.width, @grid.height)
      and not (gap.tiles > 1 and @is_framed(corner, paper))
  } else {
    @lacks_turned_corner(corner, paper) and not @is_framed(corner, paper)
  }

  if not is_torn { return none }
  tiles = @tiles_where(place => {
    offset = @mirrored(place, corner)
    @at(place).is_backdrop and offset.row + offset.column <= 2 * gap.tiles
  })

  Finding { flaw: :torn(corner), tiles }
}

// A whole corner that falls badly among the tiles can seem to lack nearly this many pixels. That's
// only more than the usual limit in a check that's under 500 pixels long.
const min_turned_depth = 20.0

// On average, the middle of the first light tile is this many pixels past a tear's edge.
const overshoot = 2.0

// Walks in from the paper's own corner, along its diagonal, to the first tile of paper.
fn JudgedCheck.lacks_turned_corner(self, corner: Corner, paper: Outline) -> Bool {
  limit = max(paper.length() / F64(tear_divisor), min_turned_depth)
  for pixels in 0..min(@grid.width, @grid.height) {
    // A scan that was cropped after the tear doesn't reach to where the corner was.
    place = @place_at(paper.point(corner, F64(pixels), F64(pixels))) else continue
    if @is_bare(place) or @is_cut_off(corner, @mirrored(place, corner)) { continue }
    return paper.depth(corner, @middle(place)) - overshoot >= limit
  }

  true
}

// The paper's edge is sought at these distances in from its outline, in pixels. A turned check's
// outline can be a few pixels out, and a light line makes it larger.
const edge_insets = [-4.0, 1.0, 6.0, 12.0]

// Whether the paper runs along both edges for three tiles from this corner, so that what's dark
// inside it is print.
fn JudgedCheck.is_framed(self, corner: Corner, paper: Outline) -> Bool {
  // The tile where a turned check's edges meet may have little of either, and no direction.
  steps = if paper.is_straight() { [15.0, 31.0, 47.0] } else { [31.0, 47.0, 63.0] }
  Axis.all.all(axis => steps.all(step => @has_edge(corner, paper, axis, step)))
}

// Whether the edge that runs this way from the corner is there, this many pixels along.
fn JudgedCheck.has_edge(self, corner: Corner, paper: Outline, axis: Axis, step: F64) -> Bool {
  edge_insets.any(inset => {
    (across, down) = if axis is :across { (step, inset) } else { (inset, step) }
    place = @place_at(paper.point(corner, across, down)) else return false
    tile = @at(place)
    if not tile.is_backdrop { return true }

    // A strip of paper that's too thin to lighten its tile still gives it a direction.
    if paper.is_straight() {
      tile.standard_edge == axis.edge()
    } else {
      tile.standard_edge != :no_edge
    }
  })
}

// Returns none if the point is outside the scan.
fn JudgedCheck.place_at(self, point: Point) -> Place? {
  claim if result is some(place) { place.is_in(@grid) }

  x = try point.x.floor().to_int(0, @grid.width - 1)
  y = try point.y.floor().to_int(0, @grid.height - 1)
  Place { row: y / tile_size, column: x / tile_size }
}

fn JudgedCheck.middle(self, place: Place) -> Point {
  tile = @grid.tile(place.column, place.row)
  Point { x: F64(tile.left) + F64(tile.width()) / 2.0, y: F64(tile.top) + F64(tile.height()) / 2.0 }
}

// How far the backdrop reaches in from a corner of the scan, along the diagonal.
data Gap { tiles: Int, pixels: Int }

fn JudgedCheck.gap(self, corner: Corner) -> Gap {
  var tiles = 0, across = 0, down = 0
  while tiles < min(@grid.columns(), @grid.rows()) {
    place = @mirrored(Place { row: tiles, column: tiles }, corner)
    if not (@is_bare(place) or @is_speck(corner, tiles)) { break }
    tile = @grid.tile(place.column, place.row)
    (tiles, across, down) = (tiles + 1, across + tile.width(), down + tile.height())
  }

  Gap { tiles, pixels: min(across, down) }
}

inline fn JudgedCheck.is_speck(self, corner: Corner, depth: Int) -> Bool {
  @is_cut_off(corner, Place { row: depth, column: depth })
}

// A tile isn't part of the check if there's backdrop next to it on both of its inner sides. One
// pixel of dust can be enough to lighten a partial tile. `offset` is counted from the corner.
fn JudgedCheck.is_cut_off(self, corner: Corner, offset: Place) -> Bool {
  proved require offset.is_in(@grid)

  Place { row, column } = offset
  row + 1 < @grid.rows()
    and column + 1 < @grid.columns()
    and @is_bare(@mirrored(Place { row, column: column + 1 }, corner))
    and @is_bare(@mirrored(Place { row: row + 1, column }, corner))
}

// A light line along a side of the scan may be this many pixels thick.
const max_line = tile_size / 2

// Whether there's no paper in a tile, though a light line may cross it.
fn JudgedCheck.is_bare(self, place: Place) -> Bool {
  proved require place.is_in(@grid)
  claim never panics
  claim terminates

  @at(place).is_backdrop or Side.all.any(side => @is_under_line(place, side))
}

// A tile that a line could reach is backdrop under it if the first tile past the line is backdrop,
// and a line explains each tile from this one to that.
fn JudgedCheck.is_under_line(self, place: Place, side: Side) -> Bool {
  (line_count, _) = side.axis.lines_in(@grid)
  (depth, step) = side.depth_and_step(@grid, place)

  // A line can fill a partial tile, and spill into the next.
  outermost = side.axis.thickness(@grid, side.place(@grid, 0, step))
  past_line = if outermost < max_line { 2 } else { 1 }
  if not (depth < past_line < line_count) { return false }
  for crossed in depth..past_line {
    tile = @at(side.place(@grid, crossed, step))
    (lines, covered) = if crossed == 0 {
      (outermost, min(outermost, max_line))
    } else {
      (tile_size, max_line - outermost)
    }

    // Dim paper can have the same gray as a line beside the backdrop, but it's flat.
    if tile.is_flat and covered < lines and not tile.is_backdrop { return false }
    if not @thresholds.is_backdrop_under_white(tile.gray, lines, covered) { return false }
  }

  @at(side.place(@grid, past_line, step)).is_backdrop
}

// Converts between counting from the top left and counting from the given corner.
fn JudgedCheck.mirrored(self, place: Place, corner: Corner) -> Place {
  Place {
    row: if corner.is_top { place.row } else { @grid.rows() - 1 - place.row },
    column: if corner.is_left { place.column } else { @grid.columns() - 1 - place.column },
  }
}
