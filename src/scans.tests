test "the format, worked by hand" {
  scan = Scan { width: 3, height: 1, pixels: [0, 128, 255] }
  expect scan.encode() == ['C', 'K', 'S', '1', 3, 0, 1, 0, 0, 128, 255]
  expect parse_header(scan.encode(), 11) == Header { width: 3, height: 1 }
}

test "a header is accepted at one length only" (width: Length, height: Length, surplus: i8) {
  header = concat(["CKS1", u16(width).le_bytes(), u16(height).le_bytes()])
  promised = 8 + width * height
  actual = max(promised + surplus, 8)
  if actual == promised {
    expect parse_header(header, actual) == Header { width, height }
  } else {
    expect parse_header(header, actual) fails BadScan.wrong_length(_, _)
  }
}

test "what isn't a scan's header is refused" {
  expect parse_header("", 0) fails :not_a_scan
  expect parse_header("CKS1", 4) fails :not_a_scan
  expect parse_header(['C', 'K', 'S', '2', 1, 0, 1, 0], 9) fails :not_a_scan
  expect parse_header(['C', 'K', 'S', '1', 0, 0, 1, 0], 8) fails :no_pixels
  expect parse_header(['C', 'K', 'S', '1', 1, 0, 0, 0], 8) fails :no_pixels
}
