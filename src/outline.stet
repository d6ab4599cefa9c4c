// Finds where the paper lies in its scan, as the smallest rectangle around it. A tear doesn't move
// that, since some of each side is left, and nor does print.

part of findings

// A turn counterclockwise, about the scan's top left corner.
data Rotation { sine: F64, cosine: F64 }

fn Rotation.new(degrees: F64) -> Rotation {
  Rotation { sine: degrees.to_radians().sin(), cosine: degrees.to_radians().cos() }
}

fn Rotation.apply(self, point: Point) -> Point {
  Point { x: point.x * @cosine + point.y * @sine, y: point.y * @cosine - point.x * @sine }
}

fn Rotation.undo(self, point: Point) -> Point {
  Rotation { sine: -@sine, cosine: @cosine }.apply(point)
}

// The paper's sides are given as they'd be with the rotation undone.
data Outline { rotation: Rotation, left: F64, right: F64, top: F64, bottom: F64 }

fn Outline.is_straight(self) -> Bool { @rotation.sine == 0.0 }

fn Outline.area(self) -> F64 { (@right - @left) * (@bottom - @top) }

fn Outline.length(self) -> F64 { max(@right - @left, @bottom - @top) }

// The point of the scan that's this far in from one of the paper's corners, along its sides.
fn Outline.point(self, corner: Corner, across: F64, down: F64) -> Point {
  @rotation.apply(Point {
    x: if corner.is_left { @left + across } else { @right - across },
    y: if corner.is_top { @top + down } else { @bottom - down },
  })
}

// How deep a tear that cut straight across the corner would have to be, to reach this point.
fn Outline.depth(self, corner: Corner, point: Point) -> F64 {
  Point { x, y } = @rotation.undo(point)
  across = if corner.is_left { x - @left } else { @right - x }
  down = if corner.is_top { y - @top } else { @bottom - y }
  (across + down) / 2.0
}

// How far across and down the paper a point of the scan is, in percent.
fn Outline.percentages(self, point: Point) -> Point {
  Point { x, y } = @rotation.undo(point)

  // Dividing last keeps a straight check's whole percentages exact.
  Point { x: 100.0 * (x - @left) / (@right - @left), y: 100.0 * (y - @top) / (@bottom - @top) }
}

// A check that's turned fewer degrees than this is straight.
const min_turn = 0.2

// It takes this many tiles each way to see how a check is turned.
const min_turned_tiles = 5

// The search for a check's turn halves its step in each round. The steps add up to nearly 48
// degrees either way, and any rectangle is within 45 of straight. The last is under a twentieth of
// a degree, which is a pixel over a personal check's length.
const first_turn_step = 24.0
const turn_rounds = 10

// A straight check is taken to fill its scan.
fn Outline.straight(grid: Grid) -> Outline {
  Outline {
    rotation: Rotation { sine: 0.0, cosine: 1.0 },
    left: 0.0,
    right: F64(grid.width),
    top: 0.0,
    bottom: F64(grid.height),
  }
}

// Returns none for a turned check that's too small to measure.
fn JudgedCheck.outline(self) -> Outline? {
  straight = Outline.straight(@grid)

  // One side isn't enough, since a light line along it looks like paper.
  grays = @grays() else return straight
  if Side.all.count(side => @is_flush(side, grays)) >= 2 { return straight }
  if min(@grid.columns(), @grid.rows()) < min_turned_tiles { return none }

  // The area falls steadily toward the paper's own turn, so halving steps close in on that.
  borders = Side.all.map(side => @border(side, grays))
  var degrees = 0.0, step = first_turn_step
  var smallest = enclose(borders, 0.0) else return straight
  for _ in 0..turn_rounds {
    for tried in [degrees - step, degrees + step] {
      if enclose(borders, tried) is some(outline) and outline.area() < smallest.area() {
        (degrees, smallest) = (tried, outline)
      }
    }

    step /= 2.0
  }

  if degrees.abs() < min_turn { straight } else { smallest }
}

// The rectangle at this turn that just holds each side's border, unless one has no points.
fn enclose(borders: [List<Point>], degrees: F64) -> Outline? {
  require borders.size == Side.all.size

  rotation = Rotation(degrees)
  Outline {
    rotation,
    left: try borders[Int(Side.left)].map(point => rotation.undo(point).x).min(),
    right: try borders[Int(Side.right)].map(point => rotation.undo(point).x).max(),
    top: try borders[Int(Side.top)].map(point => rotation.undo(point).y).min(),
    bottom: try borders[Int(Side.bottom)].map(point => rotation.undo(point).y).max(),
  }
}

// The usual grays of the backdrop and of the paper.
data Grays { backdrop: u8, paper: u8 }

// Returns none unless the scan shows both.
fn JudgedCheck.grays(self) -> Grays? {
  Grays {
    backdrop: try @median_gray(tile => tile.is_backdrop),
    paper: try @median_gray(tile => not tile.is_backdrop),
  }
}

fn JudgedCheck.median_gray(self, is_wanted: fn(Verdict) -> Bool) -> u8? {
  var counts = [0; 256], total = 0
  for tile in @verdicts {
    if not is_wanted(tile) { continue }
    counts[tile.gray] += 1
    total += 1
  }

  var middle = total / 2
  for gray, count in counts {
    if middle < count { return u8(gray) }
    middle -= count
  }

  none
}

// How much of a tile of this gray is backdrop, from 0 to 1.
fn Grays.backdrop_share(self, gray: u8) -> F64 {
  if gray >= @paper { return 0.0 }
  if gray <= @backdrop { return 1.0 }
  F64(@paper - gray) / F64(@paper - @backdrop)
}

// Whether the paper lies along a third of this side, to within half a pixel.
fn JudgedCheck.is_flush(self, side: Side, grays: Grays) -> Bool {
  (_, length) = side.axis.lines_in(@grid)
  var flush = 0
  for step in 0..length {
    tile = @at(side.place(@grid, 0, step))
    if tile.standard_edge is :clockwise | :counterclockwise { continue }
    if grays.backdrop_share(tile.gray) * F64(tile_size) < 0.5 { flush += 1 }
  }

  3 * flush >= length
}

// Points on the paper's border as it's seen from this side, a tile apart. The tiles at each end are
// left out, since a light line along the next side would fill them.
fn JudgedCheck.border(self, side: Side, grays: Grays) -> List<Point> {
  (length, breadth) = side.axis.pixels_in(@grid)
  var middles = List<F64>(), insets = List<F64>()
  for step in 1..(length - max_line) / tile_size {
    inset = @inset(side, step, grays) else continue
    middles.push(F64(step * tile_size + tile_size / 2))
    insets.push(inset)
  }

  List.filled_by(insets.size, index => {
    // A median leaves a straight side where it is, and takes out a speck that would push it away.
    reach = min(2, min(index, insets.size - 1 - index))
    inset = insets[index - reach..index + reach + 1].sorted()[reach]
    at = if side.is_first { inset } else { F64(breadth) - inset }
    if side.axis is :across {
      Point { x: middles[index], y: at }
    } else {
      Point { x: at, y: middles[index] }
    }
  })
}

// How many pixels of backdrop there are between this side and the paper. It takes three whole light
// tiles in a row to be the paper, since a speck or a line can lighten two.
fn JudgedCheck.inset(self, side: Side, step: Int, grays: Grays) -> F64? {
  (line_count, _) = side.axis.lines_in(@grid)
  var pixels = 0.0, light_tiles = 0
  for depth in 0..line_count {
    place = side.place(@grid, depth, step)
    (tile, thickness) = (@at(place), side.axis.thickness(@grid, place))
    light_tiles = if tile.is_backdrop or thickness < tile_size { 0 } else { light_tiles + 1 }
    if light_tiles == 3 { return pixels }
    pixels += F64(thickness) * grays.backdrop_share(tile.gray)
  }

  none
}
