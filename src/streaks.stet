// Finds the streaks that a dirty sensor leaves.

part of findings

fn JudgedCheck.streak_tiles(self, axis: Axis, counts_bands: Bool = true) -> List<Place> {
  claim every side: Side {
    if counts_bands and side.axis == axis and @is_black_along(side) { not result.is_empty() }
  }

  (line_count, length) = axis.lines_in(@grid)
  interiors = List.filled_by(length, step => @interior(axis, step))
  var is_streaked = List.filled_by(line_count, line => {
    @is_streak(axis, line, interiors)
      or @is_seam(axis, line - 1, interiors)
      or @is_seam(axis, line, interiors)
      or @holds_side(axis, line, interiors)
  })

  if counts_bands {
    (first, last) = if axis is :across { (Side.top, Side.bottom) } else { (Side.left, Side.right) }
    is_streaked[..@band_lines(first)].fill(true)
    is_streaked[line_count - @band_lines(last)..].fill(true)
  }

  prove every side: Side {
    if counts_bands and side.axis == axis and @is_black_along(side) {
      place = side.place(@grid, 0, 0)
      place.is_in(@grid) and is_streaked[axis.line_of(place)]
    }
  }

  @tiles_where(place => is_streaked[axis.line_of(place)])
}

// The lines that are strictly between `first` and `last` are clear of the paper's own edges, which
// would look like streaks.
data Interior { first: Int, last: Int }

fn JudgedCheck.interior(self, axis: Axis, step: Int) -> Interior {
  (line_count, _) = axis.lines_in(@grid)
  var first = 0, last = line_count - 1
  while first < last and @at(axis.place(first, step)).is_backdrop { first += 1 }
  if first < last and @is_fringe(axis, last, step) { last -= 1 }
  while first < last and @at(axis.place(last, step)).is_backdrop { last -= 1 }
  Interior { first, last }
}

// A partial tile can hold so little paper that a soft edge spills into the tile before it. Such a
// tile is darker than that one, and would be backdrop if it were filled out with black.
fn JudgedCheck.is_fringe(self, axis: Axis, line: Int, step: Int) -> Bool {
  place = axis.place(line, step)
  gray = @at(place).gray
  gray < @at(axis.place(line - 1, step)).gray
    and @thresholds.is_backdrop_if_filled_out(gray, axis.thickness(@grid, place))
}

// A line can end in such a tile too. The paper's edge may leave it too dim to show a streak, so it
// can't clear one.
fn JudgedCheck.is_dim_end(self, axis: Axis, line: Int, step: Int) -> Bool {
  (_, length) = axis.lines_in(@grid)
  0 < step
    and step == length - 1
    and @is_fringe(if axis is :across { :down } else { :across }, step, line)
}

// Dirt on the sensor marks a line from one side of the scan to the other, while print stops at the
// margins. So one tile of blank paper clears a line. Print hides a streak's direction where they
// cross, so only a quarter of the tiles have to show that.
fn JudgedCheck.is_streak(self, axis: Axis, line: Int, interiors: [Interior]) -> Bool {
  var on_paper = 0, aligned = 0
  for step, interior in interiors {
    if not (interior.first < line < interior.last) { continue }
    tile = @at(axis.place(line, step))
    on_paper += 1
    if tile.is_flat and not tile.is_backdrop {
      if @is_dim_end(axis, line, step) { continue }
      return false
    }

    // A flat tile here is inside a streak that's thicker than a tile.
    if tile.standard_edge == axis.edge() or tile.is_flat { aligned += 1 }
  }

  2 * on_paper >= interiors.size and 4 * aligned >= interiors.size
}

// The side of a wide streak marks no tile if it falls between this line and the next. It shows as a
// change of gray from one flat tile to the other, which is held to the same rule as a mark.
fn JudgedCheck.is_seam(self, axis: Axis, line: Int, interiors: [Interior]) -> Bool {
  require interiors.size == axis.lines_in(@grid).1
  require every interior in interiors {
    0 <= interior.first <= interior.last < axis.lines_in(@grid).0
  }

  claim never panics

  var on_paper = 0, changed = 0
  for step, interior in interiors {
    if not (interior.first < line < interior.last - 1) { continue }
    on_paper += 1
    (tile, next) = (@at(axis.place(line, step)), @at(axis.place(line + 1, step)))
    if not (tile.is_flat and next.is_flat) { continue }
    if not @thresholds.tells_apart(tile.gray, next.gray) {
      if @is_dim_end(axis, line, step) or @is_dim_end(axis, line + 1, step) { continue }
      return false
    }

    changed += 1
  }

  2 * on_paper >= interiors.size and 4 * changed >= interiors.size
}

// A wide streak's side can fall inside this line and barely mark it, or have its direction hidden
// by grain. It still shows as a change of gray between the flat tiles before and after the line.
// Shading does too, but that goes on past them, and leaves this line flat and in between.
fn JudgedCheck.holds_side(self, axis: Axis, line: Int, interiors: [Interior]) -> Bool {
  require interiors.size == axis.lines_in(@grid).1
  require every interior in interiors {
    0 <= interior.first <= interior.last < axis.lines_in(@grid).0
  }

  claim never panics

  var on_paper = 0, sharp = 0
  for step, interior in interiors {
    if not (interior.first + 1 < line < interior.last - 1) { continue }
    on_paper += 1
    (before, after) = (@at(axis.place(line - 1, step)), @at(axis.place(line + 1, step)))
    if not (before.is_flat and after.is_flat) { continue }
    if not @thresholds.tells_apart(before.gray, after.gray)
        or goes_on(before, after, @at(axis.place(line + 2, step)))
        or goes_on(after, before, @at(axis.place(line - 2, step))) {
      if @is_dim_end(axis, line - 1, step) or @is_dim_end(axis, line + 1, step) { continue }
      return false
    }

    tile = @at(axis.place(line, step))
    if not tile.is_flat
        or @thresholds.tells_apart(before.gray, tile.gray)
        or @thresholds.tells_apart(tile.gray, after.gray) {
      sharp += 1
    }
  }

  2 * on_paper >= interiors.size and 4 * sharp >= interiors.size
}

// Whether a change of gray from one tile to another goes on into a third, by a quarter as much.
fn goes_on(from: Verdict, to: Verdict, beyond: Verdict) -> Bool {
  (change, further) = (Int(to.gray) - Int(from.gray), Int(beyond.gray) - Int(to.gray))
  beyond.is_flat and if change > 0 { 4 * further >= change } else { 4 * further <= change }
}
