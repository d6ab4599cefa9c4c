// Finds a check that's too dark.

part of findings

// A check is too dark if dark tiles cover at least half of it.
fn JudgedCheck.darkness(self) -> Finding? {
  claim never panics

  tiles = @tiles_where(place => @at(place).is_dark)
  var area = 0
  for index, place in tiles {
    invariant 0 <= area <= index * tile_size * tile_size

    area += @grid.tile(place.column, place.row).area()
  }

  if 2 * area >= @grid.width * @grid.height { Finding { flaw: :too_dark, tiles } } else { none }
}

// Tears and fields aren't judged in such a check. Darkness is the same whatever the threshold for
// skew, but going through `without_skew` saves proving that for them.
pub spec fn JudgedCheck.is_too_dark(self) -> Bool { @without_skew().darkness() is not none }
