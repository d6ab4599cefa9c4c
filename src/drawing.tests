// Draws scans for the tests.
import ./places { Axis }
import ./scans { Scan }

// `gray` is given each pixel's x and y.
pub fn draw(width: Int, height: Int, gray: fn(Int, Int) -> Int) -> Scan {
  pixels = List.filled_by(width * height, at => u8(gray(at % width, at / width)))
  Scan { width, height, pixels }
}

// `gray` is given the line of pixels that runs along the axis, and how far along it a pixel is.
pub fn draw_along(axis: Axis, lines: Int, length: Int, gray: fn(Int, Int) -> Int) -> Scan {
  if axis is :across {
    draw(length, lines, (x, y) => gray(y, x))
  } else {
    draw(lines, length, gray)
  }
}

// Draws a scan from a picture, which has a character for each tile. Its code is the tile's gray.
pub fn scan_from(picture: [Str]) -> Scan {
  (width, height) = (16 * picture[0].size, 16 * picture.size)
  pixels = List.filled_by(width * height, at => picture[at / width / 16][at % width / 16])
  Scan { width, height, pixels }
}
