import random

fn noise(width: Int, height: Int, seed: u64) -> Scan {
  var rng = random.new(seed)
  Scan { width, height, pixels: List.filled_by(width * height, _ => u8(rng.below(256))) }
}

test "the running sums equal the plain ones" (width: u8, height: u8, seed: u64) {
  scan = noise(1 + width % 50, 1 + height % 35, seed)
  expect tile_sums(scan) == plain_tile_sums(scan)
}

test "they're equal in the thinnest images, and around a tile's size" {
  scan = noise(each(1, 2, 3, 16, 17), each(1, 2, 3, 16, 17), 1)
  expect tile_sums(scan) == plain_tile_sums(scan)
}

test "the steepest gradients don't overflow a running sum" {
  pixels = List.filled_by(48 * 48, at => if at % 4 < 2 { u8(0) } else { 255 })
  expect tile_sums(Scan { width: 48, height: 48, pixels })[4].xx == 256 * (16 * 255) * (16 * 255)
}

// The proof compares the two versions, so it wouldn't notice a change to both.
test "a bright pixel's sums, worked by hand" {
  middle = Scan { width: 3, height: 3, pixels: [0, 0, 0, 0, 2, 0, 0, 0, 0] }
  energy = 2 * 20 * 20 + 4 * 6 * 6
  expect tile_sums(middle) == [Sums { gray: 2, squares: 4, xx: energy, yy: energy, xy: 0 }]

  // Beyond the border, the nearest pixel is repeated.
  corner = Scan { width: 2, height: 2, pixels: [1, 0, 0, 0] }
  cut_off = 2 * 13 * 13 + 2 * 3 * 3
  expect tile_sums(corner) == [Sums { gray: 1, squares: 1, xx: cut_off, yy: cut_off, xy: 16 * 16 }]
}
