// Looks under a light line along a side of the scan, which would otherwise hide a tear.

part of findings

// A light line along a side of the scan may be this many pixels thick.
const max_line = tile_size / 2

// Whether there's no paper in a tile, though a light line may cross it.
fn JudgedCheck.is_bare(self, place: Place) -> Bool {
  proved require place.is_in(@grid)
  claim never panics
  claim terminates

  @at(place).is_backdrop or Side.all.any(side => @is_under_line(place, side))
}

// A tile that a line could reach is backdrop under it if the first tile past the line is backdrop,
// and a line explains each tile from this one to that.
fn JudgedCheck.is_under_line(self, place: Place, side: Side) -> Bool {
  (line_count, _) = side.axis.lines_in(@grid)
  (depth, step) = side.depth_and_step(@grid, place)

  // A line can fill a partial tile, and spill into the next.
  outermost = side.axis.thickness(@grid, side.place(@grid, 0, step))
  past_line = if outermost < max_line { 2 } else { 1 }
  if not (depth < past_line < line_count) { return false }
  for crossed in depth..past_line {
    tile = @at(side.place(@grid, crossed, step))
    (lines, covered) = if crossed == 0 {
      (outermost, min(outermost, max_line))
    } else {
      (tile_size, max_line - outermost)
    }

    // Dim paper can have the same gray as a line beside the backdrop, but it's flat.
    if tile.is_flat and covered < lines and not tile.is_backdrop { return false }
    if not @thresholds.is_backdrop_under_white(tile.gray, lines, covered) { return false }
  }

  @at(side.place(@grid, past_line, step)).is_backdrop
}
