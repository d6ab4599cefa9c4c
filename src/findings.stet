// A check's findings, with a part for each kind of flaw. They're worked out from its tiles'
// verdicts, which hold only the whole parts of any statistics. So a review that gets the same
// verdicts gets the same findings.

part bands, darkness, fields, light_lines, outline, skew, streaks, tears

import ./layouts { Field, Layout, Name, Percent }
import ./places { Axis, Place, Side }
import ./tiling { Corner, Grid, tile_size }
import ./verdicts { Edge, Thresholds, Verdict }

pub data JudgedCheck { grid: Grid, thresholds: Thresholds, verdicts: List<Verdict> }
  where verdicts.size == grid.tile_count()

pub type TurnDirection = counterclockwise | clockwise

pub type Flaw =
  | too_dark
  | streaked(Axis)
  | skewed(TurnDirection)
  | torn(Corner)
  | obscured(Name)
  | blank(Name)
  | upside_down

// `tiles` are the ones behind the finding, in rows from the top left.
pub data Finding { flaw: Flaw, tiles: List<Place> }

pub fn JudgedCheck.findings(self) -> List<Finding> {
  // A panic here would cost the clerk the whole batch's report.
  claim never panics
  claim terminates
  claim tears_in(result) == if @is_too_dark() { [] } else { @without_skew().tears() }
  claim every finding in result { not finding.is_about_fields() }
  claim if @is_too_dark() { not result.is_empty() }
  claim every side: Side {
    if @is_black_along(side) { not result.is_empty() }
  }

  var findings = List<Finding>()

  // Darkness reads no edges, but it decides whether tears are judged. Working out both without the
  // threshold for skew is what lets the proofs show that it has no say in them.
  standard = @without_skew()
  darkness = standard.darkness()
  if darkness is some(finding) { findings.push(finding) }

  // In a check that's too dark, paper can't be told from the backdrop.
  tears = if darkness is none { standard.tears() } else { [] }

  // Darkness or a tear already explains any backdrop along a side.
  bands = if darkness is none and tears.is_empty() { @bands() } else { [] }
  var in_streaks = Set<Place>()
  for index, axis in Axis.all {
    invariant tears_in(findings) == []
    invariant every band in bands {
      if Int(band.axis) < index and band.has_a_line_in(@grid) { not findings.is_empty() }
    }

    tiles = @streak_tiles(axis, bands)
    in_streaks.extend(tiles)
    if not tiles.is_empty() { findings.push(Finding { flaw: :streaked(axis), tiles }) }
  }

  // A streak is square to the sensor however the paper lies, so it has no say in the skew.
  printed = @tiles_where(place => not @at(place).is_flat and not in_streaks.has(place))
  prove every place in printed { place.is_in(@grid) }
  if @skew(printed) is some(finding) { findings.push(finding) }

  prove tears_in(findings) == []

  findings + tears
}

pub spec fn tears_in(findings: [Finding]) -> [Finding] {
  findings.filter(finding => finding.flaw is :torn(_))
}

// The same check as the default threshold for skew would have judged it. What's worked out from
// this can't depend on the threshold that was given.
pub fn JudgedCheck.without_skew(self) -> JudgedCheck {
  JudgedCheck {
    grid: @grid,
    thresholds: Thresholds { ..@thresholds, skew: verdicts.defaults.skew },
    verdicts: @verdicts.map(tile => Verdict { ..tile, edge: tile.standard_edge }),
  }
}

fn JudgedCheck.at(self, place: Place) -> Verdict {
  @verdicts[place.row * @grid.columns() + place.column]
}

fn JudgedCheck.tiles_where(self, is_wanted: fn(Place) -> Bool) -> List<Place> {
  claim every place in result { place.is_in(@grid) }
  claim result.size <= @grid.tile_count()
  claim every place: Place {
    if place.is_in(@grid) and is_wanted(place) { not result.is_empty() }
  }

  var tiles = List<Place>()
  for row in 0..@grid.rows() {
    invariant tiles.size <= row * @grid.columns()
    invariant every seen: Place {
      if seen.is_in(@grid) and seen.row < row and is_wanted(seen) { not tiles.is_empty() }
    }

    for column in 0..@grid.columns() {
      invariant tiles.size <= row * @grid.columns() + column
      invariant every seen: Place {
        if seen.is_in(@grid) and (seen.row, seen.column) < (row, column) and is_wanted(seen) {
          not tiles.is_empty()
        }
      }

      place = Place { row, column }
      if is_wanted(place) { tiles.push(place) }
    }
  }

  tiles
}

// A position in pixels, to the right and downward.
data Point { x: F64, y: F64 }

// Returns none if the point is outside the scan.
fn JudgedCheck.place_at(self, point: Point) -> Place? {
  claim if result is some(place) { place.is_in(@grid) }

  x = try point.x.floor().to_int(0, @grid.width - 1)
  y = try point.y.floor().to_int(0, @grid.height - 1)
  Place { row: y / tile_size, column: x / tile_size }
}

fn JudgedCheck.middle(self, place: Place) -> Point {
  tile = @grid.tile(place.column, place.row)
  Point { x: F64(tile.left) + F64(tile.width()) / 2.0, y: F64(tile.top) + F64(tile.height()) / 2.0 }
}
