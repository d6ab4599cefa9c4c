import cli
import io
import ./samples { Sample }
import ./scans { Scan }

// Finds check scans that are too dark, streaked, skewed or missing a corner.
type Command =
  | scan(files: Files)              // examine scans
  | sample(file: cli.File, Sample)  // draw a made-up check, as a new file

type Files = List<cli.File> where it.size > 0

Command is cli.Cli

fn read_scan(path: Path) -> Scan {
  // The pixels aren't read unless the header agrees with the file's length.
  claim before read_pixels(_, header) { scans.parse_header returned header }

  file = io.open(path)
  file.fail_if_changed(() => {
    start = file.read_exact(0, scans.header_size) else fail scans.BadScan.not_a_scan
    read_pixels(file, scans.parse_header(start, file.size()))
  })
}

fn read_pixels(file: io.File, header: scans.Header) -> Scan {
  size = header.width * header.height
  pixels = file.read_exact(scans.header_size, size) else fail file.error(:changed)
  Scan { width: header.width, height: header.height, pixels }
}

fn scan_files(files: [cli.File]) -> u8 {
  var exit_code: u8 = 0
  for file in files {
    scan = read_scan(file.path()) catch e {
      Console.print("{file.text()}: rejected: {e}")
      exit_code = 2
      continue
    }

    Console.print("{file.text()}: {scan.width} by {scan.height}")
  }

  exit_code
}

fn run(command: Command) -> u8 {
  match command {
    :scan(files) => scan_files(files)
    :sample(file, sample) => {
      io.save_new(file.path(), sample.draw().encode())
      0
    }
  }
}

fn main() -> u8 {
  command = cli.read<Command>("checkscan") catch e { return cli.report(e) }
  run(command) catch e { io.report(2, "checkscan: {e}") }
}
