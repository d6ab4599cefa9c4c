// A check's findings, from its tiles' verdicts. No statistic reaches this module, so a review that
// gets the same verdicts gets the same findings.

import ./tiling { Grid }
import ./verdicts { Verdict }

pub data JudgedCheck { grid: Grid, verdicts: List<Verdict> }
  where verdicts.size == grid.tile_count()

pub type Flaw = | too_dark

// A tile's place in the grid, counted from 0 at the top left.
pub data Place { row: Int, column: Int }

// `tiles` are the ones behind the finding, in rows from the top left.
pub data Finding { flaw: Flaw, tiles: List<Place> }

pub fn JudgedCheck.findings(self) -> List<Finding> {
  var findings = List<Finding>()
  if @darkness() is some(finding) { findings.push(finding) }
  findings
}

fn JudgedCheck.at(self, place: Place) -> Verdict {
  @verdicts[place.row * @grid.columns() + place.column]
}

fn JudgedCheck.tiles_where(self, is_wanted: fn(Place) -> Bool) -> List<Place> {
  var tiles = List<Place>()
  for row in 0..@grid.rows() {
    for column in 0..@grid.columns() {
      place = Place { row, column }
      if is_wanted(place) { tiles.push(place) }
    }
  }

  tiles
}

// A check is too dark if dark tiles cover at least half of it.
fn JudgedCheck.darkness(self) -> Finding? {
  tiles = @tiles_where(place => @at(place).is_dark)
  area = tiles.sum(place => @grid.tile(place.column, place.row).area())
  if 2 * area >= @grid.width * @grid.height { Finding { flaw: :too_dark, tiles } } else { none }
}
