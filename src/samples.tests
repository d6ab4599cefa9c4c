fn pixel(scan: Scan, x: Int, y: Int) -> u8 { scan.pixels[y * scan.width + x] }

test "a sample shows the flaws that were asked for" {
  scan = Sample { streak: [40], tear: [:top_right], dpi: 50 }.draw()
  expect (scan.width, scan.height) == (300, 138)
  expect pixel(scan, 5, 5) > 200 and pixel(scan, 294, 5) < 30
  expect pixel(scan, 5, 39) > 200 and pixel(scan, 5, 40) < 100
}

test "a check that's turned counterclockwise is higher on the right" {
  scan = Sample { turn: 5.0, dpi: 50 }.draw()
  expect pixel(scan, 30, 10) < 30 and pixel(scan, 270, 10) > 200
}
