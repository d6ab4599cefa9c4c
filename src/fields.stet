// The findings about the fields that the bank has to read.

part of findings

// `writing` says whether each tile has any.
pub fn JudgedCheck.field_findings(self, layout: Layout, writing: [Bool]) -> List<Finding> {
  require writing.size == @grid.tile_count()

  claim never panics
  claim terminates
  claim every finding in result { finding.is_about_fields() }

  // The threshold for skew has no say.
  claim result
    == if @is_too_dark() { [] } else { judge_layout(layout, @without_skew().paper_tiles(writing)) }

  claim result.is_empty() == (@is_too_dark() or @is_readable(layout, writing))

  standard = @without_skew()
  if standard.darkness() is not none { return [] }
  judge_layout(layout, standard.paper_tiles(writing))
}

pub spec fn Finding.is_about_fields(self) -> Bool {
  @flaw is :obscured(_) | :blank(_) | :upside_down
}

pub spec fn about_fields(findings: [Finding]) -> [Finding] {
  findings.filter(finding => finding.is_about_fields())
}

pub spec fn JudgedCheck.is_readable(self, layout: Layout, writing: [Bool]) -> Bool {
  require writing.size == @grid.tile_count()

  every field in layout.fields { can_read(field, @without_skew().paper_tiles(writing)) }
}

// Whether the field has a tile, none that's covered, and its share that have writing.
spec fn can_read(field: Field, tiles: [PaperTile]) -> Bool {
  inside = tiles.filter(tile => tile.is_in(field))
  inside.size > 0
    and (every tile in inside { not tile.is_covered })
    and 100 * inside.count(tile => tile.has_writing) >= field.least * inside.size
}

// A tile whose middle is on the paper. `across` and `down` say where. They're rounded down, which
// never crosses a field's side, since that's a whole percentage.
data PaperTile { place: Place, across: Percent, down: Percent, is_covered: Bool, has_writing: Bool }

fn JudgedCheck.paper_tiles(self, writing: [Bool]) -> List<PaperTile> {
  require writing.size == @grid.tile_count()

  claim never panics
  claim terminates

  paper = @field_outline()
  @tiles_where(_ => true).filter_map(place => {
    position = paper.percentages(@middle(place))
    tile = @at(place)
    PaperTile {
      place,
      across: try position.x.floor().to_int(0, 99),
      down: try position.y.floor().to_int(0, 99),
      is_covered: tile.is_dark and tile.is_flat,
      has_writing: writing[place.row * @grid.columns() + place.column],
    }
  })
}

// Without backdrop at a corner, the outline would only be following print or shading.
fn JudgedCheck.field_outline(self) -> Outline {
  shows_backdrop = Corner.all.any(corner => @gap(corner).tiles > 0)
  if shows_backdrop and @outline() is some(paper) { paper } else { Outline.straight(@grid) }
}

fn PaperTile.is_in(self, field: Field) -> Bool {
  field.left <= @across < field.right and field.top <= @down < field.bottom
}

fn judge_layout(layout: Layout, tiles: [PaperTile]) -> List<Finding> {
  claim result.is_empty() == every field in layout.fields { can_read(field, tiles) }
  claim every finding in result { finding.is_about_fields() }

  found = layout.fields.filter_map(field => judge_field(field, tiles))
  if not found.any(finding => finding.flaw is :blank(_)) { return found }
  turned = layout.fields.map(field => field.half_turned())
  if turned.any(field => judge_field(field, tiles) is not none) { return found }
  inside = tiles.filter(tile => turned.any(field => tile.is_in(field)))
  [Finding { flaw: :upside_down, tiles: inside.map(tile => tile.place) }]
}

fn judge_field(field: Field, tiles: [PaperTile]) -> Finding? {
  claim (result is none) == can_read(field, tiles)

  inside = tiles.filter(tile => tile.is_in(field))
  covered = inside.filter(tile => tile.is_covered)
  if not covered.is_empty() {
    return Finding { flaw: :obscured(field.name), tiles: covered.map(tile => tile.place) }
  }

  written = inside.count(tile => tile.has_writing)
  if inside.is_empty() or 100 * written < field.least * inside.size {
    return Finding { flaw: :blank(field.name), tiles: inside.map(tile => tile.place) }
  }

  none
}
