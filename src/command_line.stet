// The command line, and the criteria that it gives. The comments on `Command` and on the options
// are what `--help` prints.

import cli
import io
import ./halves { Amount, Half }
import ./layouts { Layout }
import ./refusals { Refusal }
import ./samples { Sample }
import ./verdicts { Criteria, FieldRules, Thresholds }

// Finds check scans that are too dark, streaked, skewed or torn, or whose fields can't be read.
pub type Command =
  | scan(files: Files, Saving, Judging)  // examine scans
  | review(batch: cli.File, Judging)     // judge stored statistics, without the scans
  | tiles(batch: cli.File, name: Text)   // print one check's stored statistics, as CSV
  | sample(file: cli.File, Sample)       // draw a made-up check, as a new file

pub type Files = List<cli.File> where it.size > 0

pub data Saving {
  save: cli.File?,  // store the tiles' statistics in this file
}

pub data Judging {
  dark: Amount?,         // a tile with a mean below this is dark (110)
  backdrop: Amount?,     // a tile with a mean below this has no paper in it (60)
  flat: Amount?,         // a tile with a spread below this has nothing on it (10)
  skew: verdicts.Tilt?,  // edges that are turned this many degrees are skewed (2)
  layout: cli.File?,     // judge the fields that this file lists
  ink: Amount?,          // a field's tile with a spread below this has no writing (15)
  brief: Bool,           // leave out the tiles behind each finding
  rescan: cli.File?,     // write the unusable and rejected files' names to this file
}

pub Command is cli.Cli
pub Saving is cli.Cli
pub Judging is cli.Cli

// Snaps the thresholds that were given, and keeps the others.
fn Judging.thresholds(self, others: Thresholds) -> Thresholds {
  claim is_chosen(result.dark, @dark, others.dark)
  claim is_chosen(result.backdrop, @backdrop, others.backdrop)
  claim is_chosen(result.flat, @flat, others.flat)
  claim result.skew
    == if @skew is some(degrees) { verdicts.snap_tilt(degrees) } else { others.skew }

  Thresholds {
    dark: @dark.map(gray => halves.round_down(gray)) else others.dark,
    backdrop: @backdrop.map(gray => halves.round_down(gray)) else others.backdrop,
    flat: @flat.map(spread => halves.round_down(spread)) else others.flat,
    skew: @skew.map(degrees => verdicts.snap_tilt(degrees)) else others.skew,
  }
}

// Whether a threshold is the largest 16-bit float that isn't above what was given, or else the
// other.
spec fn is_chosen(threshold: Half, given: Amount?, other: Half) -> Bool {
  amount = given else return threshold == other
  every bits: Half { (bits <= threshold) == (halves.value(bits) <= amount) }
}

// Reads any layout that was given, and keeps whatever wasn't given.
pub fn Judging.criteria(self, others: Criteria) -> Criteria {
  claim if succeeds { result.thresholds == @thresholds(others.thresholds) }
  claim if @layout is none and @ink is none {
    succeeds and result.field_rules == others.field_rules
  }

  claim before read_layout(file) { @layout == file }
  claim before choose_field_rules(layout, ink, kept) {
    identical(ink, @ink)
      and kept == others.field_rules
      and if @layout is none {
        layout is none
      } else {
        any read_layout(_) returned found { layout == found }
      }
  }

  claim if succeeds { choose_field_rules returned result.field_rules }

  layout = @layout.map(file => read_layout(file))
  Criteria {
    thresholds: @thresholds(others.thresholds),
    field_rules: choose_field_rules(layout, @ink, others.field_rules),
  }
}

fn choose_field_rules(layout: Layout?, ink: Amount?, others: FieldRules?) -> FieldRules? {
  spec has_layout = layout is not none or others is not none
  claim fails == (ink is not none and not has_layout)
  claim if succeeds { (result is not none) == has_layout }
  claim if succeeds and result is some(rules) {
    rules.layout == (layout else others?.layout)
      and is_chosen(rules.ink, ink, others?.ink else verdicts.default_ink)
  }

  chosen = layout else others?.layout else {
    if ink is not none { fail InkWithoutLayout {} }
    return none
  }

  other_ink = others?.ink else verdicts.default_ink
  FieldRules { layout: chosen, ink: ink.map(spread => halves.round_down(spread)) else other_ink }
}

pub type InkWithoutLayout {}

pub InkWithoutLayout is Shown {
  fn text(self) -> LogLine { "--ink needs a layout, which --layout gives" }
}

fn read_layout(file: cli.File) -> Layout {
  claim if succeeds {
    any io.read(path, _) returned contents {
      path == file.path() and layouts.parse(contents) returns layout and layout == result
    }
  }

  contents = io.read(file.path())
  layouts.parse(contents) catch problem { fail Refusal { name: file.text(), reason: "{problem}" } }
}
