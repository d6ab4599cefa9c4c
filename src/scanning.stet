// Reads the files that `scan` is given, and examines them on all cores.

import cli
import cores
import io
import ./batches { Entry }
import ./examining { examine, review_entry }
import ./report { Outcome }
import ./scans { Scan }
import ./statistics
import ./verdicts { Criteria }

// Returns each file's outcome, and the entries that there are to store.
pub fn scan_files(
  files: [cli.File],
  criteria: Criteria,
  is_saving: Bool,
) -> (List<(Text, Outcome)>, List<Entry>) {
  // Each file has its own outcome, under its own name and in its own place.
  claim result.0.size == files.size
  claim every index, file in files {
    result.0[index].0 == file.text() and any scan_file(scanned, used, _) returned found {
      scanned == file and used == criteria and found.0 == result.0[index].1
    }
  }

  // Each has an entry too, unless one couldn't be read, and a review of it has the same outcome.
  claim if is_saving {
    (result.1.size == files.size) == read_scan never failed io.Error(_)
  }

  claim if result.1.size == files.size {
    every index, entry in result.1 {
      result.0[index].0 == entry.name
        and result.0[index].1 == review_entry(entry, criteria)
        and any scan_file(scanned, _, _) returned found {
          scanned == files[index] and found.1 == entry
        }
    }
  }

  var outcomes = List<(Text, Outcome)>(), entries = List<Entry>()
  results = cores.map(files, file => scan_file(file, criteria, is_saving))
  prove every index, file in files {
    any scan_file(scanned, used, _) returned found {
      scanned == file and used == criteria and found == results[index]
    }
  }

  prove every index, file in files {
    if results[index].1 is some(entry) {
      entry.name == file.text() and review_entry(entry, criteria) == results[index].0
    }
  }

  prove if is_saving {
    (every found in results { found.1 is not none }) == read_scan never failed io.Error(_)
  }

  spec all = results
  for index, (outcome, entry) in take results {
    invariant outcomes.size == index and entries.size <= index
    invariant every i in 0..index {
      outcomes[i].0 == files[i].text() and outcomes[i].1 == all[i].0
    }

    invariant (entries.size == index) == every i in 0..index { all[i].1 is not none }
    invariant if entries.size == index {
      every i in 0..index { all[i].1 == entries[i] }
    }

    outcomes.push((files[index].text(), outcome))
    if entry is some(stored) { entries.push(stored) }
  }

  (outcomes, entries)
}

// Judges a file by its unrounded statistics. Also returns what to store, unless that isn't
// wanted or the file couldn't be read.
fn scan_file(file: cli.File, criteria: Criteria, is_saving: Bool) -> (Outcome, Entry?) {
  // The outcome is that of the file's own scan, and it's rejected only if that couldn't be had.
  claim before read_scan(path) { path == file.path() }
  claim read_scan.calls.size == 1
  claim (result.0 is :rejected(_)) == read_scan failed _
  claim every read_scan(_) returned scan { result.0 == examine(statistics.measure(scan), criteria) }

  // What's stored is that scan's statistics, and a review of it has the same outcome.
  claim if is_saving { (result.1 is none) == read_scan failed io.Error(_) }
  claim if result.1 is some(entry) {
    entry.name == file.text() and review_entry(entry, criteria) == result.0
  }

  claim every read_scan(_) returned scan {
    if result.1 is some(entry) {
      entry.content == :measured(batches.store(statistics.measure(scan)))
    }
  }

  name: Text = file.text()
  scan = read_scan(file.path()) catch e {
    return match e {
      io.Error(error) => (:rejected("{error.reason}"), none)
      scans.BadScan(problem) =>
        (:rejected("{problem}"), Entry { name, content: :rejected("{problem}") })
    }
  }

  check = statistics.measure(scan)
  proof examining.a_review_finds_what_a_scan_would(name, check, criteria)
  entry = if is_saving { Entry { name, content: :measured(batches.store(check)) } } else { none }
  (examine(check, criteria), entry)
}

fn read_scan(path: Path) -> Scan {
  claim never uses files except [files.read]

  // The pixels aren't read unless the header agrees with the file's length.
  claim before read_pixels(_, header) { scans.parse_header returned header }
  claim before read_pixels(_, _) {
    every contents: List<u8> {
      if io.holds(path.display(), contents) { scans.describes_file(contents, contents.size) }
    }
  }

  // If nothing changes the file meanwhile, the scan is the one in it, and a good one isn't called
  // bad.
  claim every contents: List<u8> {
    if succeeds and io.holds(path.display(), contents) { scans.is_file_of(contents, result) }
  }

  claim every contents: List<u8> {
    if io.holds(path.display(), contents) and fails scans.BadScan(_) {
      not scans.describes_file(contents, contents.size)
    }
  }

  file = io.open(path)
  file.fail_if_changed(() => {
    start = file.read_exact(0, scans.header_size) else fail scans.BadScan.not_a_scan
    read_pixels(file, scans.parse_header(start, file.size()))
  })
}

fn read_pixels(file: io.File, header: scans.Header) -> Scan {
  size = header.width * header.height
  pixels = file.read_exact(scans.header_size, size) else fail file.error(:changed)
  Scan { width: header.width, height: header.height, pixels }
}
