// Finds corners that are torn off.

part of findings

// A tear has to be this fraction of the check's length deep, which is 6 mm in a personal check.
const tear_divisor = 25

fn JudgedCheck.tears(self) -> List<Finding> {
  claim every finding in result { finding.flaw is :torn(_) }

  corners = Corner.all.filter(corner => @gap(corner).tiles > 0)
  if corners.is_empty() { return [] }
  paper = @outline() else return []
  corners.filter_map(corner => @tear(corner, paper))
}

fn JudgedCheck.tear(self, corner: Corner, paper: Outline) -> Finding? {
  gap = @gap(corner)
  is_torn = if paper.is_straight() {
    // A tear of one tile leaves paper along both edges, as print does.
    gap.pixels * tear_divisor >= max(@grid.width, @grid.height)
      and not (gap.tiles > 1 and @is_framed(corner, paper))
  } else {
    @lacks_turned_corner(corner, paper) and not @is_framed(corner, paper)
  }

  if not is_torn { return none }
  tiles = @tiles_where(place => {
    offset = @mirrored(place, corner)
    @at(place).is_backdrop and offset.row + offset.column <= 2 * gap.tiles
  })

  Finding { flaw: :torn(corner), tiles }
}

// A whole corner that falls badly among the tiles can seem to lack nearly this many pixels. That's
// only more than the usual limit in a check that's under 500 pixels long.
const min_turned_depth = 20.0

// On average, the middle of the first light tile is this many pixels past a tear's edge.
const overshoot = 2.0

// Walks in from the paper's own corner, along its diagonal, to the first tile of paper.
fn JudgedCheck.lacks_turned_corner(self, corner: Corner, paper: Outline) -> Bool {
  limit = max(paper.length() / F64(tear_divisor), min_turned_depth)
  for pixels in 0..min(@grid.width, @grid.height) {
    // A scan that was cropped after the tear doesn't reach to where the corner was.
    place = @place_at(paper.point(corner, F64(pixels), F64(pixels))) else continue
    if @is_bare(place) or @is_cut_off(corner, @mirrored(place, corner)) { continue }
    return paper.depth(corner, @middle(place)) - overshoot >= limit
  }

  true
}

// The paper's edge is sought at these distances in from its outline, in pixels. A turned check's
// outline can be a few pixels out, and a light line makes it larger.
const edge_insets = [-4.0, 1.0, 6.0, 12.0]

// Whether the paper runs along both edges for three tiles from this corner, so that what's dark
// inside it is print.
fn JudgedCheck.is_framed(self, corner: Corner, paper: Outline) -> Bool {
  // The tile where a turned check's edges meet may have little of either, and no direction.
  steps = if paper.is_straight() { [15.0, 31.0, 47.0] } else { [31.0, 47.0, 63.0] }
  Axis.all.all(axis => steps.all(step => @has_edge(corner, paper, axis, step)))
}

// Whether the edge that runs this way from the corner is there, this many pixels along.
fn JudgedCheck.has_edge(self, corner: Corner, paper: Outline, axis: Axis, step: F64) -> Bool {
  edge_insets.any(inset => {
    (across, down) = if axis is :across { (step, inset) } else { (inset, step) }
    place = @place_at(paper.point(corner, across, down)) else return false
    tile = @at(place)
    if not tile.is_backdrop { return true }

    // A strip of paper that's too thin to lighten its tile still gives it a direction.
    if paper.is_straight() {
      tile.standard_edge == axis.edge()
    } else {
      tile.standard_edge != :no_edge
    }
  })
}

// How far the backdrop reaches in from a corner of the scan, along the diagonal.
data Gap { tiles: Int, pixels: Int }

fn JudgedCheck.gap(self, corner: Corner) -> Gap {
  var tiles = 0, across = 0, down = 0
  while tiles < min(@grid.columns(), @grid.rows()) {
    offset = Place { row: tiles, column: tiles }
    place = @mirrored(offset, corner)
    if not (@is_bare(place) or @is_cut_off(corner, offset)) { break }
    tile = @grid.tile(place.column, place.row)
    (tiles, across, down) = (tiles + 1, across + tile.width(), down + tile.height())
  }

  Gap { tiles, pixels: min(across, down) }
}

// A light tile is only a speck if there's backdrop next to it on both of its inner sides. One
// pixel of dust can be enough to lighten a partial tile. `offset` is counted from the corner.
fn JudgedCheck.is_cut_off(self, corner: Corner, offset: Place) -> Bool {
  proved require offset.is_in(@grid)

  Place { row, column } = offset
  row + 1 < @grid.rows()
    and column + 1 < @grid.columns()
    and @is_bare(@mirrored(Place { row, column: column + 1 }, corner))
    and @is_bare(@mirrored(Place { row: row + 1, column }, corner))
}

// Converts between counting from the top left and counting from the given corner.
fn JudgedCheck.mirrored(self, place: Place, corner: Corner) -> Place {
  Place {
    row: if corner.is_top { place.row } else { @grid.rows() - 1 - place.row },
    column: if corner.is_left { place.column } else { @grid.columns() - 1 - place.column },
  }
}
