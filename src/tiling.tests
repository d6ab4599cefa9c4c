test "the tiles at the edges are partial" {
  grid = Grid { width: 33, height: 16 }
  expect (grid.columns(), grid.rows()) == (3, 1)
  expect grid.tile(1, 0) == Tile { left: 16, right: 32, top: 0, bottom: 16 }
  expect grid.tile(2, 0) == Tile { left: 32, right: 33, top: 0, bottom: 16 }
}

test "the largest image ends in a partial tile" {
  grid = Grid { width: 65_535, height: 65_535 }
  expect grid.tile_count() == 4096 * 4096
  expect grid.tile(4095, 4095) == Tile { left: 65_520, right: 65_535, top: 65_520, bottom: 65_535 }
}

test "painting every tile paints each pixel once" {
  grid = Grid { width: each(1, 15, 16, 17, 50), height: each(1, 15, 16, 17, 50) }
  var coats = List.filled(grid.width * grid.height, 0)
  for index in 0..grid.tile_count() {
    tile = grid.tile(index % grid.columns(), index / grid.columns())
    for y in Int(tile.top)..tile.bottom {
      for x in Int(tile.left)..tile.right { coats[y * grid.width + x] += 1 }
    }
  }

  expect coats.all(count => count == 1)
}
