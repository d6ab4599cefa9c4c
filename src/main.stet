import cli
import file_details
import io
import ./batches { Batch }
import ./examining { review_entries }
import ./command_line { Command, Judging }
import ./refusals { Refusal }
import ./report { Outcome }
import ./scanning { scan_files }
import ./scans
import ./verdicts { Criteria }

// The only way to replace a file is straight after `check_replaceable` or `check_list_replaceable`
// has passed it.
claim never uses files except [files.read, io.save_new, save_batch, save_list]
claim never uses save_list except [write_list]

fn scan_batch(files: [cli.File], save: cli.File?, judging: Judging) -> u8 {
  // The report is of all the files, and its exit code is the command's.
  claim before print_report(outcomes, used, is_brief) {
    (any Judging.criteria(options, others) returned chosen {
      identical(options, judging) and others == verdicts.default_criteria and chosen == used
    })
      and is_brief == judging.brief
      and any scan_files(given, judged_by, _) returned scanned {
        given == files and judged_by == used and scanned.0 == outcomes
      }
  }

  claim if succeeds {
    print_report.calls.size == 1 and print_report returned result
  }

  // No file is saved to but the one that was named.
  claim before save_batch(file, _) { save == file }

  // A batch that's asked for is saved, unless a file couldn't be read or the command fails.
  claim if succeeds and save is some(target) and scanning.read_scan never failed io.Error(_) {
    any save_batch(file, _) returned _ { file == target }
  }

  // What's saved reads back as the files' entries and the report's criteria, and a review of it
  // has the report's outcomes.
  claim before print_report(outcomes, used, _) {
    every save_batch(_, saved) returned _ {
      batches.decode(saved) returns batch
        and batch.criteria() == used
        and review_entries(batch.entries, used) == outcomes
        and any scan_files(_, _, _) returned scanned { scanned.1 == batch.entries }
    }
  }

  // The list is of the report's outcomes. It's written before the report, and never once the batch
  // has failed to save.
  claim before print_report(outcomes, _, _) {
    any write_list(listed, batch, options) returned _ {
      listed == outcomes and batch == save and identical(options, judging)
    }
  }

  claim write_list.calls.size <= 1
  claim before write_list(_, _, _) {
    Judging.criteria returned _ and (save_batch never called or save_batch returned _)
  }

  // A name that's refused for the list is refused before the batch is saved.
  claim before save_batch(_, _) {
    write_list never called
      and if judging.rescan is some(list) {
        check_not_in_use(list, save, judging.layout) returned _
          and check_list_replaceable(list) returned _
      }
  }

  if save is some(target) { check_replaceable(target) }
  if judging.rescan is some(list) {
    check_not_in_use(list, save, judging.layout)
    check_list_replaceable(list)
  }

  criteria = judging.criteria(verdicts.default_criteria)
  (outcomes, entries) = scan_files(files, criteria, save is not none)

  // Files are written before the report, which ends the program if its reader has gone.
  if save is some(target) {
    // A mistyped name or a failing disk mustn't cost the clerk an earlier batch.
    if entries.size == files.size {
      batch = Batch { thresholds: criteria.thresholds, entries, field_rules: criteria.field_rules }
      proof batches.a_batch_reads_back(batch)
      save_batch(target, batch.encode())
    } else {
      io.print_error("checkscan: nothing was saved, since a file couldn't be read")
    }
  }

  write_list(outcomes, save, judging)
  print_report(outcomes, criteria, judging.brief)
}

// A scan may have taken the name while the others were being examined, so it's checked again.
fn save_batch(target: cli.File, contents: [u8]) {
  claim never uses files except [files.read, io.save_new, io.save]
  claim before io.save(path, _, _) {
    last check_replaceable(checked) returned _ and checked.path() == path
  }

  claim before io.save(path, _, _) { path == target.path() }

  claim if succeeds {
    (any io.save_new(path, saved, _) returned _ { path == target.path() and saved == contents })
      or any io.save(path, saved, _) returned _ { path == target.path() and saved == contents }
  }

  if not io.exists(target.path()) and save_if_free(target.path(), contents) { return }
  check_replaceable(target)
  io.save(target.path(), contents)
}

fn save_if_free(path: Path, contents: [u8]) -> Bool {
  io.save_new(path, contents) catch io.Error { reason: :exists, .. } { return false }
  true
}

// Only an earlier batch or an empty file may be replaced, so a slip like `--save *.scan` loses
// nothing.
fn check_replaceable(target: cli.File) {
  // No file that starts as a scan does is passed, even a damaged one.
  claim never uses files except [files.read]
  claim every contents: List<u8> {
    if succeeds and io.holds(target.path().display(), contents) and contents.starts_with("CKS1") {
      any io.stat(path) returned found { path == target.path() and found is none }
    }
  }

  existing = io.stat(target.path()) else return
  if not (existing.kind is :file and is_empty_or_batch(io.open(target.path()))) {
    fail Refusal {
      name: target.text(),
      reason: "it isn't a file of stored statistics, so it won't be replaced",
    }
  }
}

fn is_empty_or_batch(file: io.File) -> Bool {
  file.size() == 0
    or (file.read_exact(0, batches.magic.size) is some(start) and start.starts_with(batches.magic))
}

// Writes the list that `--rescan` asks for, if it does. `batch` is the one that's saved or
// reviewed.
fn write_list(outcomes: [(Text, Outcome)], batch: cli.File?, judging: Judging) {
  claim if judging.rescan is none { succeeds }
  claim if succeeds and judging.rescan is not none { save_list returned _ }
  claim before save_list(file, contents) {
    judging.rescan == file
      and contents == report.rescan_list(outcomes).bytes
      and check_not_in_use(file, batch, judging.layout) returned _
  }

  target = judging.rescan else return
  check_not_in_use(target, batch, judging.layout)
  save_list(target, report.rescan_list(outcomes))
}

fn check_not_in_use(target: cli.File, batch: cli.File?, layout: cli.File?) {
  if batch is some(file) and is_same_place(target.path(), file.path()) {
    fail Refusal { name: target.text(), reason: "it's the batch, so it can't be the list too" }
  }

  if layout is some(file) and is_same_place(target.path(), file.path()) {
    fail Refusal { name: target.text(), reason: "it's the layout, so it can't be the list too" }
  }
}

// A new batch isn't there yet, so names that lead nowhere are compared by where a save would go.
fn is_same_place(first: Path, second: Path) -> Bool {
  if io.stat(first) is not none or io.stat(second) is not none {
    return io.is_same_file(first, second)
  }

  (one, other) = (file_details.resolve_link(first), file_details.resolve_link(second))
  io.is_within(one, other) and io.is_within(other, one)
}

// As with a batch, a scan may have taken the name meanwhile.
fn save_list(target: cli.File, contents: [u8]) {
  // It only writes by the calls that save a whole file or none of it.
  claim never uses files except [files.read, io.save_new, io.save]
  claim before io.save_new(path, saved, _) { path == target.path() and saved == contents }
  claim before io.save(path, saved, _) { path == target.path() and saved == contents }
  claim before io.save(_, _, _) { last check_list_replaceable(target) returned _ }
  claim if succeeds { io.save_new returned _ or io.save returned _ }

  if not io.exists(target.path()) and save_if_free(target.path(), contents) { return }
  check_list_replaceable(target)
  io.save(target.path(), contents)
}

// A list may only replace plain text, so a slip like `--rescan *.scan` loses no scan or batch.
fn check_list_replaceable(target: cli.File) {
  // No ordinary file is passed if it's a well-formed scan, or starts as one and isn't a list.
  claim never uses files except [files.read]
  claim every contents: List<u8> {
    if succeeds
        and io.holds(target.path().display(), contents)
        and contents.starts_with("CKS1")
        and (scans.describes_file(contents, contents.size) or not report.is_rescan_list(contents)) {
      any io.stat(path) returned found { path == target.path() and found?.kind != :file }
    }
  }

  // Nor is a batch, or any other that isn't plain text.
  claim every contents: List<u8> {
    if succeeds
        and io.holds(target.path().display(), contents)
        and (batches.decode(contents) succeeds or not is_plain_text(contents)) {
      any io.stat(path) returned found { path == target.path() and found?.kind != :file }
    }
  }

  existing = io.stat(target.path()) else return
  if existing.kind is not :file { return }
  file = io.open(target.path())
  if is_scan(file) {
    fail Refusal { name: target.text(), reason: "it's a scan, so it won't be replaced" }
  }

  if not holds_plain_text(file) {
    fail Refusal { name: target.text(), reason: "it isn't plain text, so it won't be replaced" }
  }
}

// A damaged scan counts. An earlier list doesn't, though its first name may start as a scan does.
fn is_scan(file: io.File) -> Bool {
  start = file.read_exact(0, scans.magic.size) else return false
  if not start.starts_with(scans.magic) { return false }
  contents = file.read_all()
  _ = scans.parse_header(contents, contents.size) catch _ {
    return not report.is_rescan_list(contents)
  }

  true
}

// Most other files show what they are at once, so a huge one needn't be read whole.
fn holds_plain_text(file: io.File) -> Bool {
  if file.read_exact(0, 4096) is some(start) and start.any(byte => is_stray_control(byte)) {
    return false
  }

  is_plain_text(file.read_all())
}

// Whether this is UTF-8, with no control characters but tabs, carriage returns and line feeds.
fn is_plain_text(contents: [u8]) -> Bool {
  not contents.any(byte => is_stray_control(byte))
    and contents.utf8() is some(text)
    and not text.chars.any(char => char is '\u{80}'..='\u{9F}')
}

fn is_stray_control(byte: u8) -> Bool {
  (byte < ' ' or byte == 0x7f) and byte is not '\t' | '\r' | '\n'
}

fn read_batch(file: cli.File) -> Batch {
  claim if succeeds {
    any io.read(path, _) returned saved {
      path == file.path() and batches.decode(saved) returns batch and batch == result
    }
  }

  claim every io.read(_, _) returned saved {
    if batches.decode(saved) succeeds { succeeds }
  }

  contents = io.read(file.path())
  batches.decode(contents) catch problem {
    fail Refusal { name: file.text(), reason: problem.message }
  }
}

fn review_batch(file: cli.File, batch: Batch, judging: Judging) -> u8 {
  claim before print_report(outcomes, used, is_brief) {
    (any Judging.criteria(options, others) returned chosen {
      identical(options, judging) and others == batch.criteria() and chosen == used
    })
      and is_brief == judging.brief
      and outcomes == review_entries(batch.entries, used)
  }

  // The list is of the report's outcomes, and is written before the report.
  claim before print_report(outcomes, _, _) {
    any write_list(listed, reviewed, options) returned _ {
      listed == outcomes and reviewed == file and identical(options, judging)
    }
  }

  claim write_list.calls.size <= 1
  claim before write_list(_, _, _) { Judging.criteria returned _ }

  claim fails == (Judging.criteria failed _ or write_list failed _)
  claim if succeeds {
    print_report.calls.size == 1 and print_report returned result
  }

  criteria = judging.criteria(batch.criteria())
  outcomes = review_entries(batch.entries, criteria)
  write_list(outcomes, file, judging)
  print_report(outcomes, criteria, judging.brief)
}

// Returns the exit code.
fn print_report(outcomes: [(Text, Outcome)], criteria: Criteria, is_brief: Bool) -> u8 {
  claim (result == 0) == every named in outcomes { report.is_usable(named.1) }
  claim result == report.exit_code_for(outcomes)

  // It prints the heading, each file's lines in order, the summary and nothing else.
  claim Console.print.calls.map(call => call.args.t)
    == [report.heading(criteria)]
      + outcomes.map(named => report.describe(named.0, named.1, is_brief))
      + [report.Tally.of(outcomes).summary()]

  Console.print(report.heading(criteria))
  for (name, outcome) in outcomes { Console.print(report.describe(name, outcome, is_brief)) }
  tally = report.Tally.of(outcomes)
  Console.print(tally.summary())
  tally.exit_code()
}

fn print_tiles(batch: Batch, name: Str) {
  entry = batch.entries.first_where(candidate => candidate.name == name)
    else fail Refusal { name, reason: "the batch has no check of that name" }
  :measured(stored) = entry.content
    else fail Refusal { name, reason: "it was rejected, so it has no tiles" }
  Console.print(report.csv_heading)
  check = stored.load()
  for index, tile in check.tiles { Console.print(report.csv_line(check.grid, index, tile)) }
}

fn run(command: Command) -> u8 {
  // No file is replaced but those that `--save` and `--rescan` name.
  claim before save_batch(file, _) { command is :scan(_, saving, _) and saving.save == file }
  claim before save_list(file, _) {
    (command is :scan(_, _, judging) and judging.rescan == file)
      or (command is :review(_, options) and options.rescan == file)
  }

  // Each command gets its own options, and decides the exit code.
  claim if succeeds and command is :scan(files, saving, judging) {
    any scan_batch(given, save, options) returned code {
      given == files and save == saving.save and identical(options, judging) and code == result
    }
  }

  claim if succeeds and command is :review(file, judging) {
    any read_batch(given) returned batch {
      given == file and any review_batch(named, reviewed, options) returned code {
        named == file and reviewed == batch and identical(options, judging) and code == result
      }
    }
  }

  match command {
    :scan(files, saving, judging) => scan_batch(files, saving.save, judging)
    :review(file, judging) => review_batch(file, read_batch(file), judging)
    :tiles(file, name) => {
      print_tiles(read_batch(file), name)
      0
    }
    :sample(file, sample) => {
      io.save_new(file.path(), sample.draw().encode())
      0
    }
  }
}

fn main() -> u8 {
  claim run called or cli.read<Command>(_, _, _, _, _) failed _
  claim before run(command) {
    any cli.read<Command>(_, _, _, _, _) returned given { identical(given, command) }
  }

  claim every run(_) returned code { result == code }
  claim if run failed _ { result == 2 }

  command = cli.read<Command>("checkscan") catch e { return cli.report(e) }
  run(command) catch e { io.report(2, "checkscan: {e}") }
}
