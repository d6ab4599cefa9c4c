// What a tile's statistics say about it. Only this module compares anything with a threshold. The
// findings also compare tiles with each other, but only by the whole grays and directions that a
// verdict holds, which storing doesn't change.

import ./halves { Amount, Half, is_below, round_down }
import ./layouts { Layout }
import ./statistics { MeasuredCheck, Statistics }
import ./tiling { tile_size }

// Each is a 16-bit float. Tiles with a mean below `dark` are dark, and below `backdrop` they show
// the scanner's black backing. Those with a spread below `flat` are flat. Edges that are within
// `skew` degrees of level or upright are square.
pub data Thresholds { dark: Half, backdrop: Half, flat: Half, skew: Half }
  where halves.value(skew) < 45.0

// Tiles with a spread below `ink` have no writing. That threshold only exists beside a layout.
pub data FieldRules { layout: Layout, ink: Half }

// All that a check is judged by.
pub data Criteria { thresholds: Thresholds, field_rules: FieldRules? }

pub type Tilt = F64 where 0.125 <= it < 45.0

const standard_tilt = 2.0

pub const defaults = Thresholds {
  dark: round_down(110.0),
  backdrop: round_down(60.0),
  flat: round_down(10.0),
  skew: snap_tilt(standard_tilt),
}

pub const default_criteria = Criteria { thresholds: defaults, field_rules: none }

pub const default_ink: Half = round_down(15.0)

// A tilt is used on both sides of 90 and below 180. 16-bit floats are an eighth apart there, so a
// whole number of eighths gives the same tolerance every way.
pub fn snap_tilt(degrees: Tilt) -> Half { round_down((degrees * 8.0).floor() / 8.0) }

// The last two are edges that have been turned away from level or upright.
pub type Edge = no_edge | level | upright | counterclockwise | clockwise

// `edge` is judged by the threshold for skew. `standard_edge` is judged by the standard tilt, so
// that changing that threshold doesn't change what counts as a streak or a tear. `gray` and
// `direction` are the whole parts of the mean and the direction, for comparing one tile with
// another. A flat tile has no direction.
pub data Verdict {
  gray: u8,
  direction: u8?,
  is_dark: Bool,
  is_backdrop: Bool,
  is_flat: Bool,
  edge: Edge,
  standard_edge: Edge,
}

pub fn judge(tile: Statistics, thresholds: Thresholds) -> Verdict {
  is_flat = is_below(tile.spread, thresholds.flat)
  direction = if is_flat { none } else { tile.direction }
  Verdict {
    gray: halves.whole_part(tile.mean),
    direction: direction.map(degrees => halves.whole_part(degrees)),
    is_dark: is_below(tile.mean, thresholds.dark),
    is_backdrop: is_below(tile.mean, thresholds.backdrop),
    is_flat,
    edge: edge_of(direction, halves.value(thresholds.skew)),
    standard_edge: edge_of(direction, standard_tilt),
  }
}

// Whether a tile that was half of each of these grays wouldn't be flat.
pub fn Thresholds.tells_apart(self, first: u8, second: u8) -> Bool {
  not is_below(F64(max(first, second) - min(first, second)) / 2.0, @flat)
}

// Whether a whole tile would be backdrop, if this many of its lines had this gray and the rest were
// black.
pub fn Thresholds.is_backdrop_if_filled_out(self, gray: u8, lines: Int) -> Bool {
  require 0 <= lines <= tile_size

  is_below(F64(lines * gray) / F64(tile_size), @backdrop)
}

// Whether a tile of this gray could be backdrop, with white over some of its lines of pixels.
pub fn Thresholds.is_backdrop_under_white(self, gray: u8, lines: Int, covered: Int) -> Bool {
  require 0 <= covered <= lines <= tile_size

  F64(lines * gray - covered * 255) <= F64(lines - covered) * halves.value(@backdrop)
}

fn edge_of(direction: Amount?, tilt: Amount) -> Edge {
  require tilt < 45.0

  degrees = direction else return :no_edge
  if is_below(degrees, round_down(tilt)) { return :level }
  if is_below(degrees, round_down(45.0)) { return :counterclockwise }
  if is_below(degrees, round_down(90.0 - tilt)) { return :clockwise }
  if is_below(degrees, round_down(90.0 + tilt)) { return :upright }
  if is_below(degrees, round_down(135.0)) { return :counterclockwise }
  if is_below(degrees, round_down(180.0 - tilt)) { return :clockwise }
  :level
}

pub proof fn storing_keeps_the_verdict(tile: Statistics, thresholds: Thresholds) {
  claim judge(tile.store().load(), thresholds) == judge(tile, thresholds)
}

pub fn judge_all(check: MeasuredCheck, thresholds: Thresholds) -> List<Verdict> {
  check.tiles.map(tile => judge(tile, thresholds))
}

// A printed line has a direction, so it isn't writing. A verdict's `edge` wouldn't do here, since a
// flat tile has none, and `ink` may be below the threshold for flat.
pub fn has_writing(tile: Statistics, ink: Half) -> Bool {
  not is_below(tile.spread, ink) and tile.direction is none
}

// Whether each of a check's tiles has writing.
pub fn find_writing(check: MeasuredCheck, ink: Half) -> List<Bool> {
  check.tiles.map(tile => has_writing(tile, ink))
}
