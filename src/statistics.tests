import ./drawing { draw }

fn tiles_of(scan: Scan) -> List<Statistics> { measure(scan).tiles }

test "a flat tile has no spread and no direction" (gray: u8) {
  expect tiles_of(draw(5, 3, (_, _) => gray))
    == [Statistics { mean: F64(gray), spread: 0.0, direction: none }]
}

test "an edge between black and white, worked by hand" {
  expect tiles_of(draw(16, 16, (_, y) => if y < 8 { 0 } else { 255 }))
    == [Statistics { mean: 127.5, spread: 127.5, direction: 0.0 }]
  expect tiles_of(draw(16, 16, (x, _) => if x < 8 { 0 } else { 255 }))
    == [Statistics { mean: 127.5, spread: 127.5, direction: 90.0 }]
}

test "a partial tile is averaged over its own pixels" {
  tiles = tiles_of(draw(17, 18, (x, y) => if x == 16 and y == 17 { 100 } else { 200 }))
  expect tiles.map(tile => (tile.mean, tile.spread))
    == [(200.0, 0.0), (200.0, 0.0), (200.0, 0.0), (150.0, 50.0)]
}

test "a tilted edge's direction is found to within half a degree" {
  degrees = F64(each(1, 2, 5, 30, 45, 88, 92, 135, 178))
  (sine, cosine) = (degrees.to_radians().sin(), degrees.to_radians().cos())
  scan = draw(48, 48, (x, y) => {
    distance = F64(x - 24) * sine + F64(y - 24) * cosine
    (128.0 + 100.0 * distance).to_int_clamped(20, 236)
  })

  expect tiles_of(scan)[4].direction is some(found) and found.is_near(degrees, 0.5)
}

test "edges that cross have no direction" {
  scan = draw(16, 16, (x, y) => if x == 8 or y == 8 { 0 } else { 255 })
  expect tiles_of(scan)[0].direction is none
}

test "edges have a direction once more than four fifths of their energy agrees" {
  expect edge_direction(Sums { xx: 1000, yy: 9000 }) is none
  expect edge_direction(Sums { xx: 1000, yy: 9001 }) == 0.0
  expect edge_direction(Sums { xx: 9000, yy: 1000 }) is none
  expect edge_direction(Sums { xx: 9001, yy: 1000 }) == 90.0
  expect edge_direction(Sums { xx: 5000, yy: 5000, xy: each(4000, -4000) }) is none
  expect edge_direction(Sums { xx: 5000, yy: 5000, xy: 4001 }) == 45.0
  expect edge_direction(Sums { xx: 5000, yy: 5000, xy: -4001 }) == 135.0
}

test "the mean and the spread match their definitions" (width: u8, height: u8, grays: List<u8>) {
  if grays.is_empty() { return }
  scan = draw(1 + width % 40, 1 + height % 40, (x, y) => grays[(x + 7 * y) % grays.size])
  columns = scan.width.ceil_div(16)
  tiles = tiles_of(scan)
  var members = List.filled(columns * scan.height.ceil_div(16), List<F64>())
  for at, gray in scan.pixels {
    members[at / scan.width / 16 * columns + at % scan.width / 16].push(F64(gray))
  }

  expect tiles.size == members.size
  for index, values in members {
    mean = values.sum() / F64(values.size)
    variance = values.sum(value => (value - mean) * (value - mean)) / F64(values.size)
    expect tiles[index].mean == mean
    expect tiles[index].spread.is_near(variance.sqrt(), 1e-9)
  }
}

test "stored statistics keep 11 bits" {
  expect Statistics { mean: 200.1, spread: 3.3, direction: 179.99 }.store().load()
    == Statistics { mean: 200.0, spread: 3.298828125, direction: 179.875 }
}
