// The format of a raw scan. Its numbers are little-endian.
//
//   4 bytes   "CKS1"
//   2 bytes   the width in pixels, at least 1
//   2 bytes   the height in pixels, at least 1
//   the rest  a byte for each pixel, in rows from the top. 0 is black and 255 is white

must not panic

pub const magic = "CKS1"
pub const header_size = 8

// A width or a height, in pixels.
pub type Length = Int where 1 <= it <= 65_535

pub data Scan { width: Length, height: Length, pixels: List<u8> }
  where pixels.size == width * height

pub data Header { width: Length, height: Length }

pub type BadScan = not_a_scan | no_pixels | wrong_length(promised: Size, actual: Size)

pub BadScan is Shown {
  fn text(self) -> Text {
    match self {
      :not_a_scan => "it doesn't start with a scan's header"
      :no_pixels => "its header gives a width or a height of 0"
      :wrong_length(promised, actual) =>
        "its header calls for {promised} bytes, but the file has {actual}"
    }
  }
}

// Reads the header from the first bytes of a file, and checks it against the file's length.
pub fn parse_header(start: [u8], file_size: Size) -> Header fails BadScan {
  claim succeeds == describes_file(start, file_size)
  claim if succeeds {
    result.width == number_at(start, 4) and result.height == number_at(start, 6)
  }

  if start.size < header_size or not start.starts_with(magic) { fail :not_a_scan }
  width = Length.of(start.load_le16(4)) else fail :no_pixels
  height = Length.of(start.load_le16(6)) else fail :no_pixels
  promised = header_size + width * height
  if promised != file_size { fail :wrong_length(promised, file_size) }
  Header { width, height }
}

spec fn number_at(bytes: [u8], at: Int) -> Int {
  require 0 <= at <= bytes.size - 2

  Int(bytes[at]) + 256 * Int(bytes[at + 1])
}

pub spec fn describes_file(start: [u8], file_size: Int) -> Bool {
  start.size >= 8
    and start[..4] == "CKS1".bytes
    and number_at(start, 4) > 0
    and number_at(start, 6) > 0
    and file_size == 8 + number_at(start, 4) * number_at(start, 6)
}

// Whether these are the bytes of a well-formed file that holds this scan.
pub spec fn is_file_of(contents: [u8], scan: Scan) -> Bool {
  describes_file(contents, contents.size)
    and scan.width == number_at(contents, 4)
    and scan.height == number_at(contents, 6)
    and scan.pixels == contents[8..]
}

pub fn Scan.encode(self) -> List<u8> {
  concat([magic, u16(@width).le_bytes(), u16(@height).le_bytes(), @pixels])
}
