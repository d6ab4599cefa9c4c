// Finds the streaks that a dirty sensor leaves. Dirt marks a line from one side of the scan to the
// other, while print stops at the margins.

part of findings

// The three signs of a streak on a line of tiles. Each takes in this many lines before and after
// it.
table Sign       | before: Int | after: Int {
  mark           | 0           | 0
  change_between | 0           | 1
  change_across  | 1           | 1
}

// What one step along a line says about a sign.
type Evidence = shows | hidden | clears

// The tiles of each line that runs this way, and has a sign of a streak or is in one of the bands.
fn JudgedCheck.streak_tiles(self, axis: Axis, bands: [Band]) -> List<Place> {
  claim every band in bands {
    if band.axis == axis and band.has_a_line_in(@grid) { not result.is_empty() }
  }

  (line_count, length) = axis.lines_in(@grid)
  interiors = List.filled_by(length, step => @interior(axis, step))
  is_streaked = List.filled_by(line_count, line => {
    bands.any(band => band.axis == axis and band.start <= line < band.end)
      or @has_sign(:mark, axis, line, interiors)
      or @has_sign(:change_between, axis, line - 1, interiors)
      or @has_sign(:change_between, axis, line, interiors)
      or @has_sign(:change_across, axis, line, interiors)
  })

  prove every band in bands {
    if band.axis == axis and band.has_a_line_in(@grid) {
      place = axis.place(band.start, 0)
      place.is_in(@grid) and is_streaked[axis.line_of(place)]
    }
  }

  @tiles_where(place => is_streaked[axis.line_of(place)])
}

// A sign runs from side to side, so one step can clear a line. Print hides it where they cross, so
// it only has to show in a quarter of the line. Half of the line has to be on the paper.
//
// It's inline for speed, since each sign then gets a loop of its own.
inline fn JudgedCheck.has_sign(
  self,
  sign: Sign,
  axis: Axis,
  line: Int,
  interiors: [Interior],
) -> Bool {
  require -1 <= line < axis.lines_in(@grid).0
  require interiors.size == axis.lines_in(@grid).1
  require every interior in interiors {
    0 <= interior.first <= interior.last < axis.lines_in(@grid).0
  }

  claim never panics

  (first, last) = (line - sign.before, line + sign.after)
  var on_paper = 0, shown = 0
  for step, interior in interiors {
    if not (interior.first < first and last < interior.last) { continue }
    on_paper += 1
    evidence = match sign {
      :mark => @mark_at(axis, line, step)
      :change_between => @change_between_at(axis, line, step)
      :change_across => @change_across_at(axis, line, step)
    }

    match evidence {
      :shows => shown += 1
      :hidden => {}
      :clears => if not (@is_dim_end(axis, first, step) or @is_dim_end(axis, last, step)) {
        return false
      }
    }
  }

  2 * on_paper >= interiors.size and 4 * shown >= interiors.size
}

// A streak marks the tiles that it runs through, and gives them its direction.
fn JudgedCheck.mark_at(self, axis: Axis, line: Int, step: Int) -> Evidence {
  tile = @at(axis.place(line, step))
  if tile.is_flat and not tile.is_backdrop { return :clears }

  // A flat tile here is inside a streak that's thicker than a tile.
  if tile.standard_edge == axis.edge() or tile.is_flat { :shows } else { :hidden }
}

// The side of a wide streak marks no tile if it falls between this line and the next. It shows as a
// change of gray from one flat tile to the other.
fn JudgedCheck.change_between_at(self, axis: Axis, line: Int, step: Int) -> Evidence {
  (tile, next) = (@at(axis.place(line, step)), @at(axis.place(line + 1, step)))
  if not (tile.is_flat and next.is_flat) { return :hidden }
  if @thresholds.tells_apart(tile.gray, next.gray) { :shows } else { :clears }
}

// A wide streak's side can fall inside this line and barely mark it, or have its direction hidden
// by grain. It still shows as a change of gray between the flat tiles before and after the line.
// Shading does too, but that goes on past them, and leaves this line flat and in between.
fn JudgedCheck.change_across_at(self, axis: Axis, line: Int, step: Int) -> Evidence {
  (before, after) = (@at(axis.place(line - 1, step)), @at(axis.place(line + 1, step)))
  if not (before.is_flat and after.is_flat) { return :hidden }
  if not @thresholds.tells_apart(before.gray, after.gray)
      or goes_on(before, after, @at(axis.place(line + 2, step)))
      or goes_on(after, before, @at(axis.place(line - 2, step))) {
    return :clears
  }

  tile = @at(axis.place(line, step))
  is_sharp = not tile.is_flat
    or @thresholds.tells_apart(before.gray, tile.gray)
    or @thresholds.tells_apart(tile.gray, after.gray)
  if is_sharp { :shows } else { :hidden }
}

// Whether a change of gray from one tile to another goes on into a third, by a quarter as much.
fn goes_on(from: Verdict, to: Verdict, beyond: Verdict) -> Bool {
  (change, further) = (Int(to.gray) - Int(from.gray), Int(beyond.gray) - Int(to.gray))
  beyond.is_flat and if change > 0 { 4 * further >= change } else { 4 * further <= change }
}

// The lines that are strictly between `first` and `last` are clear of the paper's own edges, which
// would look like streaks.
data Interior { first: Int, last: Int }

fn JudgedCheck.interior(self, axis: Axis, step: Int) -> Interior {
  (line_count, _) = axis.lines_in(@grid)
  var first = 0, last = line_count - 1
  while first < last and @at(axis.place(first, step)).is_backdrop { first += 1 }
  if first < last and @is_fringe(axis, last, step) { last -= 1 }
  while first < last and @at(axis.place(last, step)).is_backdrop { last -= 1 }
  Interior { first, last }
}

// A partial tile can hold so little paper that a soft edge spills into the tile before it. Such a
// tile is darker than that one, and would be backdrop if it were filled out with black.
fn JudgedCheck.is_fringe(self, axis: Axis, line: Int, step: Int) -> Bool {
  place = axis.place(line, step)
  gray = @at(place).gray
  gray < @at(axis.place(line - 1, step)).gray
    and @thresholds.is_backdrop_if_filled_out(gray, axis.thickness(@grid, place))
}

// A line can end in such a tile too. The paper's edge may leave it too dim to show a streak, so it
// can't clear one.
fn JudgedCheck.is_dim_end(self, axis: Axis, line: Int, step: Int) -> Bool {
  (_, length) = axis.lines_in(@grid)
  0 < step
    and step == length - 1
    and @is_fringe(if axis is :across { :down } else { :across }, step, line)
}
