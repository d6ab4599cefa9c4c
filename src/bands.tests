import server/scenarios { CommandResult, read_file, run_command, write_file }
import ./drawing { draw, draw_along }
import ./main { default_heading, with_tool }
import ./samples { Sample }
import ./scans { Scan }

test "a slightly turned sample whose last 22 mm are black is streaked" {
  expect flaws_in(with_line(Sample { turn: 0.5 }.draw(), :right, 175, 10)) == [:streaked(:down)]
}

test "a straight business check whose code line is black is streaked" {
  sample = Sample {}.draw()
  scan = draw(1700, 700, (x, y) => {
    if y >= 150 and x < 1200 { sample.pixels[(y - 150) * 1200 + x] } else { 225 }
  })

  expect flaws_in(with_line(scan, :bottom, 72, 10)) == [:streaked(:across)]
}

type BandDepth = Int where 39 <= it <= 170

test "a sample with a black band never passes, on any side, at any turn and any skew" (
  tenths: TenthsOfTurn,
  depth: BandDepth,
) {
  scan = Sample { turn: F64(tenths) / 10.0, dpi: 110 }.draw()
  lenient = Thresholds { ..verdicts.defaults, skew: verdicts.snap_tilt(44.0) }
  for side in Side.all {
    flaws = flaws_in(with_line(scan, side, depth, 10), lenient)
    is_dark_or_torn = flaws.any(flaw => flaw is :too_dark | :torn(_))
    expect (side, is_dark_or_torn or flaws.has(:streaked(side.axis))) == (side, true)
  }
}

test "a band's tiles join those of other streaks, up to the first line that isn't all backdrop" {
  (backdrop, paper) = ("#".repeat(90), ".".repeat(90))
  streak = "-".repeat(90)
  picture = [backdrop, backdrop, "-" + backdrop[1..], paper, streak, paper, paper, paper, backdrop]
  check = check_from(picture.map(row => row[..]))
  tiles = check.tiles_where(place => place.row is 0 | 1 | 4)
  expect check.findings() == [Finding { flaw: :streaked(:across), tiles }]
}

test "a band is measured in pixels, from its own side" {
  (side, partial) = (each(Side.all), each(1, 7, 8, 16))
  least = if side.is_first { 32 } else if partial < 8 { partial + 32 } else { partial + 16 }
  paper = draw_along(side.axis, 160 + partial, 1400, (_, _) => 225)
  expect flaws_in(with_line(paper, side, least, 10)) == [:streaked(side.axis)]
  expect flaws_in(with_line(paper, side, least - 8, 10)) == []
}

test "a band isn't a streak in a check that's too dark or torn" {
  expect check_from(["###", "###", "...", "..."]).flaws() == [:too_dark]
  expect check_from(["###", "###", "...", "...", "..."]).flaws()
    == [:torn(:top_left), :torn(:top_right)]
}

// Paper, with this many lines of backdrop below it.
fn banded_scan(depth: Int) -> List<u8> {
  pixels = List.filled(624 * 48, u8('x')) + List.filled(624 * depth, u8('#'))
  Scan { width: 624, height: 48 + depth, pixels }.encode()
}

test "a black band along one side is a streak once it's 24 pixels deep" with scenarios {
  with_tool(() => {
    write_file("edge.scan", banded_scan(24))
    write_file("narrow.scan", banded_scan(23))
    write_file("again.txt", "old.scan\tdone\r\n")
    stdout = """
      {default_heading}
      edge.scan: unusable
        streaked across (78 tiles)
          rows 3-4: columns 0-38
      narrow.scan: usable
      1 usable, 1 unusable, 0 rejected

      """
    streaked = CommandResult { exit_code: 1, stdout }
    expect run_command("scan edge.scan narrow.scan --save monday.stats --rescan again.txt")
      == streaked
    expect read_file("again.txt") == "edge.scan\n"
    expect run_command("review monday.stats") == streaked
  })
}

test "a black band and a streak in a scan 1,201 pixels wide are both found" with scenarios {
  set_time_limit(120s)
  with_tool(() => {
    band = List.filled_by(80, line => " --streak {480 + line}").join("")
    expect run_command("sample band.scan --paper 130 --turn 0.5{band}") == CommandResult {}
    expect run_command("sample thin.scan --turn 0.1 --streak 136") == CommandResult {}
    lines = """
      {default_heading}
      band.scan: unusable
        streaked across (380 tiles)
          rows 30-34: columns 0-75
      thin.scan: unusable
        streaked across (76 tiles)
          row 8: columns 0-75
      0 usable, 2 unusable, 0 rejected

      """
    expect run_command("scan band.scan thin.scan --save tuesday.stats")
      == CommandResult { exit_code: 1, stdout: lines }
    brief = lines.split('\n').filter(line => not line.starts_with("    ")).join("\n")
    expect run_command("review tuesday.stats --brief")
      == CommandResult { exit_code: 1, stdout: brief }
  })
}
