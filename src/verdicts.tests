fn edge_at(degrees: Amount) -> Edge {
  judge(Statistics { mean: 200.0, spread: 50.0, direction: degrees }, defaults).edge
}

test "a statistic that's just on a threshold isn't below it" {
  on = judge(Statistics { mean: 110.0, spread: 10.0, direction: 0.0 }, defaults)
  expect not on.is_dark and not on.is_flat and on.edge == :level

  under = judge(Statistics { mean: 109.999, spread: 9.999, direction: 0.0 }, defaults)
  expect under.is_dark and not under.is_backdrop and under.is_flat and under.edge == :no_edge
}

test "edges are sorted by how they've been turned" {
  expect edge_at(each(0.0, 1.99, 178.0, 179.99)) == :level
  expect edge_at(each(88.0, 91.99)) == :upright
  expect edge_at(each(2.0, 44.99, 92.0, 134.99)) == :counterclockwise
  expect edge_at(each(45.0, 87.99, 135.0, 177.99)) == :clockwise
}

test "the standard edge turns at two degrees, whatever the threshold for skew" {
  thresholds = Thresholds { ..defaults, skew: snap_tilt(each(0.125, 44.9)) }
  tile = Statistics { mean: 200.0, spread: 50.0, direction: 1.99 }
  expect judge(tile, thresholds).standard_edge == :level
  expect judge(Statistics { ..tile, direction: 2.0 }, thresholds).standard_edge == :counterclockwise
}

test "a tile whose mean is just on the backdrop's threshold has paper in it" {
  expect not judge(Statistics { mean: 60.0, spread: 0.0, direction: none }, defaults).is_backdrop
  expect judge(Statistics { mean: 59.999, spread: 0.0, direction: none }, defaults).is_backdrop
}

test "a snapped tilt is exact on every side" (degrees: Tilt) {
  tilt = halves.value(snap_tilt(degrees))
  expect degrees - 0.125 < tilt <= degrees
  for bound in [90.0 - tilt, 90.0 + tilt, 180.0 - tilt] {
    expect halves.value(round_down(bound)) == bound
  }
}

test "storing keeps the verdict a hair's breadth from each threshold" {
  thresholds = Thresholds { ..defaults, dark: round_down(100.3), skew: snap_tilt(1.3) }
  near = each(100.25, 60.0, 10.0, 1.25, 5.0, 45.0, 88.75, 91.25, 178.75) + each(-1e-9, 0.0, 1e-9)
  tile = Statistics { mean: near, spread: each(near, 50.0), direction: near }
  expect judge(tile.store().load(), thresholds) == judge(tile, thresholds)
}

test "writing has no direction, and a spread that isn't below the threshold for ink" {
  tile = Statistics { mean: 200.0, spread: 15.0, direction: none }
  expect has_writing(tile, default_ink)
  expect not has_writing(Statistics { ..tile, spread: 14.999 }, default_ink)
  expect not has_writing(Statistics { ..tile, direction: each(0.0, 30.0, 90.0) }, default_ink)
}

test "a faint line isn't writing, even where it's flat and the threshold for ink is lower" {
  line = Statistics { mean: 200.0, spread: 7.0, direction: 0.0 }
  expect judge(line, defaults).is_flat and not has_writing(line, round_down(5.0))
  expect has_writing(Statistics { ..line, direction: none }, round_down(5.0))
}
