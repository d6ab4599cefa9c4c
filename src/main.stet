import cli
import cores
import io
import ./findings { JudgedCheck }
import ./halves { Amount }
import ./report { Outcome }
import ./samples { Sample }
import ./scans { Scan }
import ./statistics
import ./verdicts { Thresholds }

// Finds check scans that are too dark, streaked, skewed or missing a corner.
type Command =
  | scan(files: Files, Judging)     // examine scans
  | sample(file: cli.File, Sample)  // draw a made-up check, as a new file

type Files = List<cli.File> where it.size > 0

data Judging {
  dark: Amount?,         // a tile with a mean below this is dark (110)
  backdrop: Amount?,     // a tile with a mean below this has no paper in it (60)
  flat: Amount?,         // a tile with a spread below this has nothing on it (10)
  skew: verdicts.Tilt?,  // edges that are turned this many degrees are skewed (2)
  brief: Bool,           // leave out the tiles behind each finding
}

Command is cli.Cli
Judging is cli.Cli

// Snaps the thresholds that were given, and keeps the others.
fn Judging.thresholds(self, others: Thresholds) -> Thresholds {
  Thresholds {
    dark: @dark.map(gray => halves.round_down(gray)) else others.dark,
    backdrop: @backdrop.map(gray => halves.round_down(gray)) else others.backdrop,
    flat: @flat.map(spread => halves.round_down(spread)) else others.flat,
    skew: @skew.map(degrees => verdicts.snap_tilt(degrees)) else others.skew,
  }
}

fn read_scan(path: Path) -> Scan {
  // The pixels aren't read unless the header agrees with the file's length.
  claim before read_pixels(_, header) { scans.parse_header returned header }

  file = io.open(path)
  file.fail_if_changed(() => {
    start = file.read_exact(0, scans.header_size) else fail scans.BadScan.not_a_scan
    read_pixels(file, scans.parse_header(start, file.size()))
  })
}

fn read_pixels(file: io.File, header: scans.Header) -> Scan {
  size = header.width * header.height
  pixels = file.read_exact(scans.header_size, size) else fail file.error(:changed)
  Scan { width: header.width, height: header.height, pixels }
}

fn examine(file: cli.File, thresholds: Thresholds) -> Outcome {
  scan = read_scan(file.path()) catch e {
    return :rejected(match e {
      io.Error(error) => "{error.reason}"
      scans.BadScan(problem) => "{problem}"
    })
  }

  check = statistics.measure(scan)
  :examined(
    JudgedCheck { grid: check.grid, verdicts: verdicts.judge_all(check, thresholds) }.findings()
  )
}

fn scan_files(files: [cli.File], judging: Judging) -> u8 {
  thresholds = judging.thresholds(verdicts.defaults)
  Console.print(report.heading(thresholds))
  var tally = report.Tally {}
  for index, outcome in cores.map(files, file => examine(file, thresholds)) {
    Console.print(report.describe(files[index].text(), outcome, judging.brief))
    tally.add(outcome)
  }

  Console.print(tally.summary())
  tally.exit_code()
}

fn run(command: Command) -> u8 {
  match command {
    :scan(files, judging) => scan_files(files, judging)
    :sample(file, sample) => {
      io.save_new(file.path(), sample.draw().encode())
      0
    }
  }
}

fn main() -> u8 {
  command = cli.read<Command>("checkscan") catch e { return cli.report(e) }
  run(command) catch e { io.report(2, "checkscan: {e}") }
}
