// Where a check's fields are, and the file that says so. That has a field on each line:
//
//   # NAME LEFT TOP RIGHT BOTTOM LEAST
//   signature 55 71 96 82 5

const max_fields = 32
const max_name_size = 32
const separators = ascii_set(" \t")

pub type Name = Text where is_name(it)
pub type Percent = Int where 0 <= it <= 100

// The sides are percentages of the paper's width and height, from its top left. `least` is the
// share of the field's tiles that must have writing.
pub data Field {
  name: Name,
  left: Percent,
  top: Percent,
  right: Percent,
  bottom: Percent,
  least: Percent,
} where left < right, top < bottom

// Where the field would be if the check were upside down.
pub fn Field.half_turned(self) -> Field {
  Field { ..self, left: 100 - @right, top: 100 - @bottom, right: 100 - @left, bottom: 100 - @top }
}

pub data Layout { fields: List<Field> }
  where 1 <= fields.size <= max_fields,
    every i in 0..fields.size {
      every j in 0..i { fields[i].name != fields[j].name }
    }

fn is_name(word: [u8]) -> Bool {
  1 <= word.size <= max_name_size and word.all(byte => byte is 'a'..='z' | '0'..='9' | '-')
}

pub table Problem | message: LogLine {
  wrong_parts     | "expected NAME LEFT TOP RIGHT BOTTOM LEAST"
  bad_name        | "a name has 1 to 32 lowercase letters, digits or hyphens"
  bad_number      | "the numbers have to be whole, from 0 to 100"
  no_area         | "LEFT has to be under RIGHT, and TOP under BOTTOM"
  repeated_name   | "an earlier field has the same name"
  too_many_fields | "a layout has at most 32 fields"
}

pub type BadLayout = no_fields | bad_line(number: Int, problem: Problem)

pub BadLayout is Shown {
  fn text(self) -> LogLine {
    match self {
      :no_fields => "it lists no fields"
      :bad_line(number, problem) => "line {number}: {problem.message}"
    }
  }
}

// This takes bytes, since a comment may be in any encoding.
pub fn parse(file: [u8]) -> Layout fails BadLayout {
  var fields = List<Field>()
  for index, ended in file.split('\n') {
    line = ended.strip_suffix("\r") else ended
    if line.starts_with("#") { continue }
    parts = line.split_in(separators).filter(part => not part.is_empty())
    if parts.is_empty() { continue }
    field = parse_field(parts, fields) catch problem { fail :bad_line(index + 1, problem) }
    fields.push(field)
  }

  if fields.is_empty() { fail :no_fields }
  Layout { fields }
}

fn parse_field(parts: [[u8]], earlier: [Field]) -> Field fails Problem {
  if parts.size != 6 { fail :wrong_parts }
  word = parts[0].utf8() else fail :bad_name
  name = Name.of(word) else fail :bad_name
  [left, top, right, bottom, least] =
    parts[1..].filter_map(part => parse_percent(part)) else fail :bad_number
  if left >= right or top >= bottom { fail :no_area }
  if earlier.any(other => other.name == name) { fail :repeated_name }
  if earlier.size >= max_fields { fail :too_many_fields }
  Field { name, left, top, right, bottom, least }
}

fn parse_percent(digits: [u8]) -> Percent? { Percent.of(try digits.parse_digits(10)) }
