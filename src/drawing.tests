// Draws scans for the tests.
import ./scans { Scan }

// `gray` is given each pixel's x and y.
pub fn draw(width: Int, height: Int, gray: fn(Int, Int) -> Int) -> Scan {
  pixels = List.filled_by(width * height, at => u8(gray(at % width, at / width)))
  Scan { width, height, pixels }
}
