// What a clerk reads, and the exit code that goes with it.

import printf
import ./findings { Finding, Flaw }
import ./halves { value }
import ./places { Place }
import ./statistics { Statistics }
import ./tiling { Grid }
import ./verdicts { Criteria, Thresholds }

pub type Outcome = examined(List<Finding>) | rejected(Text)

pub spec fn is_usable(outcome: Outcome) -> Bool { outcome is :examined(found) and found.size == 0 }

// A rejected file matters more than a finding, wherever each comes in the report.
pub spec fn exit_code_for(outcomes: [(Text, Outcome)]) -> u8 {
  if any named in outcomes { named.1 is :rejected(_) } { return 2 }
  if every named in outcomes { is_usable(named.1) } { 0 } else { 1 }
}

pub data Tally { usable: Size = 0, unusable: Size = 0, rejected: Size = 0 }

pub fn Tally.of(outcomes: [(Text, Outcome)]) -> Tally {
  claim result.usable == outcomes.count(named => is_usable(named.1))
  claim result.rejected == outcomes.count(named => named.1 is :rejected(_))
  claim result.usable + result.unusable + result.rejected == outcomes.size
  claim result.exit_code() == exit_code_for(outcomes)

  var tally = Tally {}
  for (_, outcome) in outcomes { tally.add(outcome) }
  tally
}

fn Tally.add(edit self, outcome: Outcome) {
  // One file that's flawed or rejected holds the batch back, whatever comes after it.
  claim (@exit_code() == 0) == ((old self).exit_code() == 0 and is_usable(outcome))

  match outcome {
    :examined(found) => if found.is_empty() { @usable += 1 } else { @unusable += 1 }
    :rejected(_) => @rejected += 1
  }
}

pub fn Tally.exit_code(self) -> u8 {
  if @rejected > 0 { 2 } else if @unusable > 0 { 1 } else { 0 }
}

pub fn Tally.summary(self) -> Text {
  "{@usable} usable, {@unusable} unusable, {@rejected} rejected"
}

pub fn heading(criteria: Criteria) -> Text {
  Thresholds { dark, backdrop, flat, skew } = criteria.thresholds
  line = "thresholds: dark {value(dark)}, backdrop {value(backdrop)}, flat {value(flat)}, skew {value(skew)}"
  rules = criteria.field_rules else return line
  names = rules.layout.fields.map(field => field.name).join(", ")
  "{line}, ink {value(rules.ink)}\nfields: {names}"
}

// Returns the lines about one file. Its name can't add lines of its own.
pub fn describe(name: Str, outcome: Outcome, is_brief: Bool) -> Text {
  var lines = List<Text>()
  match outcome {
    :rejected(reason) => lines.push("{name}: rejected: {reason}")
    :examined(found) => {
      lines.push("{name}: {if found.is_empty() { "usable" } else { "unusable" }}")
      for finding in found {
        lines.push("  {title(finding.flaw)} ({finding.tiles.size.with_noun("tile", "tiles")})")
        if not is_brief { lines.append(tile_lines(finding.tiles)) }
      }
    }
  }

  lines.map(line => printf.replace_control_chars(line)).join("\n")
}

// Returns a line for each file that isn't usable, with its name as the report shows it.
pub fn rescan_list(outcomes: [(Text, Outcome)]) -> Text {
  claim result.bytes == lines_to_rescan(outcomes)

  // No name, however odd, adds a line or hides one.
  claim result.bytes.count(byte => byte == '\n') == outcomes.count(named => not is_usable(named.1))

  var list = ""
  for (name, outcome) in outcomes {
    if outcome is :examined(found) and found.is_empty() { continue }
    list.add("{printf.replace_control_chars(name)}\n")
  }

  list
}

spec fn lines_to_rescan(outcomes: [(Text, Outcome)]) -> [u8] {
  outcomes
    .filter(named => not is_usable(named.1))
    .flat_map(named => printf.replace_control_chars(named.0).bytes + ['\n'])
}

fn title(flaw: Flaw) -> Text {
  match flaw {
    :too_dark => "too dark"
    :streaked(axis) => "streaked {axis.name}"
    :skewed(direction) => "skewed {direction.name}"
    :torn(corner) => "torn at the {corner.title}"
    :obscured(field) => "{field} is obscured"
    :blank(field) => "{field} is blank"
    :upside_down => "upside down"
  }
}

data Span { first: Int, last: Int }

fn Span.label(self) -> Text {
  if @first == @last { "{@first}" } else { "{@first}-{@last}" }
}

// Neighboring rows that have the same columns share a line.
fn tile_lines(tiles: [Place]) -> List<Text> {
  var blocks = List<(Span, List<Span>)>()
  for in_row in tiles.chunks_by(place => place.row) {
    (row, columns) = (in_row[0].row, column_spans(in_row))
    if edit blocks.last() is some(block) and block.0.last == row - 1 and block.1 == columns {
      block.0.last = row
    } else {
      blocks.push((Span { first: row, last: row }, columns))
    }
  }

  blocks.map(((rows, columns)) => "    {listed("row", [rows])}: {listed("column", columns)}")
}

fn column_spans(in_row: [Place]) -> List<Span> {
  var spans = List<Span>()
  for place in in_row {
    if edit spans.last() is some(span) and span.last == place.column - 1 {
      span.last = place.column
    } else {
      spans.push(Span { first: place.column, last: place.column })
    }
  }

  spans
}

fn listed(noun: Str, spans: [Span]) -> Text {
  is_one = spans is [only] and only.first == only.last
  "{noun}{if is_one { "" } else { "s" }} {spans.map(span => span.label()).join(", ")}"
}

pub const csv_heading = "row,column,mean,spread,direction"

pub fn csv_line(grid: Grid, index: Int, tile: Statistics) -> Text {
  direction = if tile.direction is some(degrees) { "{degrees}" } else { "" }
  "{index / grid.columns()},{index % grid.columns()},{tile.mean},{tile.spread},{direction}"
}
