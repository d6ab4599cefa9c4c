// Draws scans for the tests.
import ./places { Axis }
import ./scans { Scan }

// `gray` is given each pixel's x and y.
pub fn draw(width: Int, height: Int, gray: fn(Int, Int) -> Int) -> Scan {
  pixels = List.filled_by(width * height, at => u8(gray(at % width, at / width)))
  Scan { width, height, pixels }
}

// `gray` is given the line of pixels that runs along the axis, and how far along it a pixel is.
pub fn draw_along(axis: Axis, lines: Int, length: Int, gray: fn(Int, Int) -> Int) -> Scan {
  if axis is :across {
    draw(length, lines, (x, y) => gray(y, x))
  } else {
    draw(lines, length, gray)
  }
}

// Draws a scan from a picture, which has a character for each tile. Its code is the tile's gray.
pub fn scan_from(picture: [Str]) -> Scan {
  (width, height) = (16 * picture[0].size, 16 * picture.size)
  pixels = List.filled_by(width * height, at => picture[at / width / 16][at % width / 16])
  Scan { width, height, pixels }
}

// It has a dark cross, a faint one, a dark tile and a printed line.
pub fn small_scan() -> List<u8> {
  pixels = List.filled_by(100 * 80, at => {
    match (at % 100, at / 100) {
      (23..=24, 18..=29) | (18..=29, 23..=24) | (64..=79, 16..=31) | (16..=63, 55..=56) => u8('#')
      (39..=40, 18..=29) | (34..=45, 23..=24) => 'F'
      else => 'x'
    }
  })

  Scan { width: 100, height: 80, pixels }.encode()
}
