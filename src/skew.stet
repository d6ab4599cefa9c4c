// Finds a skewed check by the long, straight lines that run along it: its ruled lines and the
// paper's own edges. They're turned just as the paper is, while the strokes of handwriting lean
// their own way.

part of findings

// A check is skewed if most of its ruled lines' tiles are turned the same way, or most of its
// straight edges if it shows no such lines. So that one stroke of a pen can't decide, those lines
// have to span half of the check, or there have to be enough turned edges to.
fn JudgedCheck.skew(self, printed: [Place]) -> Finding? {
  proved require every place in printed { place.is_in(@grid) }

  straight = printed.filter(place => @at(place).edge != :no_edge)
  ruled = @on_ruled_lines(straight)
  deciding = if ruled.is_empty() { straight[..] } else { ruled[..] }
  for direction in TurnDirection.all {
    turned: Edge = if direction is :clockwise { :clockwise } else { :counterclockwise }
    tiles = straight.filter(place => @at(place).edge == turned)
    votes = deciding.count(place => @at(place).edge == turned)
    reach = max(tiles.size, @span(ruled.filter(place => @at(place).edge == turned)))
    if 2 * votes > deciding.size and 2 * reach >= max(@grid.columns(), @grid.rows()) {
      return Finding { flaw: :skewed(direction), tiles }
    }
  }

  none
}

// The rest of a line is sought this many tiles each way. Writing may cover some of them.
const line_reach = 16

// Tiles of the same line differ by at most this many degrees.
const line_tolerance = 2

// A tile is on a ruled line if it's in line with this many others. Strokes of a pen can line up by
// chance, so it takes more, up to the second number, if there's a line with twice as many.
const min_in_line = 4
const sure_in_line = 8

// Returns the tiles that are on ruled lines.
fn JudgedCheck.on_ruled_lines(self, tiles: [Place]) -> List<Place> {
  proved require every place in tiles { place.is_in(@grid) }
  claim every place in result { place.is_in(@grid) }

  counted = tiles.map(place => (place, @tiles_in_line(place)))
  most = counted.map(((_, count)) => count).max() else return []
  least = (most / 2).clamp(min_in_line, sure_in_line)
  counted.filter_map(((place, count)) => if count >= least { place } else { none })
}

// The way that the check's longer side runs.
fn JudgedCheck.lengthwise(self) -> Axis {
  if @grid.width >= @grid.height { :across } else { :down }
}

// How many other tiles lie where this one's edge points, and have the same direction.
fn JudgedCheck.tiles_in_line(self, place: Place) -> Int {
  proved require place.is_in(@grid)
  claim never panics
  claim terminates

  degrees = @tilt(place) else return 0

  // The whole part is half a degree short, on average.
  slope = (F64(degrees) + 0.5).to_radians().tan()
  start = @middle(place)
  var count = 0
  for step in -line_reach..line_reach + 1 {
    (along, aside) = (F64(step * tile_size), F64(step * tile_size) * slope)
    (right, below) = if @lengthwise() is :across { (along, -aside) } else { (aside, along) }
    other = @place_at(Point { x: start.x + right, y: start.y + below }) else continue
    if step != 0 and @tilt(other) is some(tilt) and (tilt - degrees).abs() <= line_tolerance {
      count += 1
    }
  }

  count
}

// How many whole degrees counterclockwise of lengthwise a tile's edge runs, unless it's nearer to
// crosswise.
fn JudgedCheck.tilt(self, place: Place) -> Int? {
  direction = Int(try @at(place).direction)
  degrees = if @lengthwise() is :down {
    direction - 90
  } else if direction < 90 {
    direction
  } else {
    direction - 180
  }

  if -45 <= degrees < 45 { degrees } else { none }
}

// How many tiles it is along the check from the first of these to the last.
fn JudgedCheck.span(self, tiles: [Place]) -> Int {
  proved require every place in tiles { place.is_in(@grid) }

  steps = tiles.map(place => @lengthwise().step_of(place))
  (some(first), some(last)) = (steps.min(), steps.max()) else return 0
  last - first + 1
}
