// Writes the batch and the list, and decides which files each of them may replace.

import cli
import file_details
import io
import ./batches { Batch }
import ./command_line { Judging }
import ./plain_text { could_be_list, is_plain_text, is_stray_control }
import ./refusals { Refusal }
import ./report { Outcome }
import ./scans

pub fn write_batch(target: cli.File, batch: Batch) {
  // What's saved reads back as this batch.
  claim if succeeds { save_output returned _ }
  claim before save_output(output, file, contents) {
    output == :batch
      and file == target
      and batches.decode(contents) returns saved
      and saved == batch
  }

  proof batches.a_batch_reads_back(batch)
  save_output(:batch, target, batch.encode())
}

// Writes the list that `--rescan` asks for, if it does. `batch` is the one that's saved or
// reviewed.
pub fn write_list(outcomes: [(Text, Outcome)], batch: cli.File?, judging: Judging) {
  claim if judging.rescan is none { succeeds }
  claim if succeeds and judging.rescan is not none { save_output returned _ }
  claim before save_output(output, file, contents) {
    output == :list
      and judging.rescan == file
      and contents == report.rescan_list(outcomes).bytes
      and check_not_in_use(file, batch, judging.layout) returned _
  }

  target = judging.rescan else return
  check_not_in_use(target, batch, judging.layout)
  save_output(:list, target, report.rescan_list(outcomes))
}

type Output = batch | list

// A scan may have taken the name while the others were being examined, so it's checked again.
fn save_output(output: Output, target: cli.File, contents: [u8]) {
  // It only writes by the calls that save a whole file or none of it.
  claim never uses files except [files.read, io.save_new, io.save]
  claim before io.save_new(path, saved, _) { path == target.path() and saved == contents }
  claim before io.save(path, saved, _) { path == target.path() and saved == contents }
  claim if succeeds { io.save_new returned _ or io.save returned _ }

  claim before io.save(_, _, _) {
    if output is :batch {
      last check_batch_may_replace(target) returned _
    } else {
      last check_list_may_replace(target) returned _
    }
  }

  if not io.exists(target.path()) and save_if_free(target.path(), contents) { return }
  match output {
    :batch => check_batch_may_replace(target)
    :list => check_list_may_replace(target)
  }

  io.save(target.path(), contents)
}

fn save_if_free(path: Path, contents: [u8]) -> Bool {
  io.save_new(path, contents) catch io.Error { reason: :exists, .. } { return false }
  true
}

// Only an earlier batch or an empty file may be replaced, so a slip like `--save *.scan` loses
// nothing.
pub fn check_batch_may_replace(target: cli.File) {
  // No file that starts as a scan does is passed, even a damaged one.
  claim never uses files except [files.read]
  claim every contents: List<u8> {
    if succeeds and io.holds(target.path().display(), contents) and contents.starts_with("CKS1") {
      any io.stat(path) returned found { path == target.path() and found is none }
    }
  }

  existing = io.stat(target.path()) else return
  if not (existing.kind is :file and is_empty_or_batch(io.open(target.path()))) {
    fail Refusal {
      name: target.text(),
      reason: "it isn't a file of stored statistics, so it won't be replaced",
    }
  }
}

fn is_empty_or_batch(file: io.File) -> Bool {
  file.size() == 0
    or (file.read_exact(0, batches.magic.size) is some(start) and start.starts_with(batches.magic))
}

// A list may only replace plain text, so a slip like `--rescan *.scan` loses no scan or batch.
pub fn check_list_may_replace(target: cli.File) {
  // No ordinary file is passed if it's a well-formed scan, or starts as one and isn't a list.
  claim never uses files except [files.read]
  claim every contents: List<u8> {
    if succeeds
        and io.holds(target.path().display(), contents)
        and contents.starts_with("CKS1")
        and (scans.describes_file(contents, contents.size) or not could_be_list(contents)) {
      any io.stat(path) returned found { path == target.path() and found?.kind != :file }
    }
  }

  // Nor is a batch, or any other that isn't plain text.
  claim every contents: List<u8> {
    if succeeds
        and io.holds(target.path().display(), contents)
        and (batches.decode(contents) succeeds or not is_plain_text(contents)) {
      any io.stat(path) returned found { path == target.path() and found?.kind != :file }
    }
  }

  existing = io.stat(target.path()) else return
  if existing.kind is not :file { return }
  file = io.open(target.path())
  if is_scan(file) {
    fail Refusal { name: target.text(), reason: "it's a scan, so it won't be replaced" }
  }

  if not holds_plain_text(file) {
    fail Refusal { name: target.text(), reason: "it isn't plain text, so it won't be replaced" }
  }
}

// A damaged scan counts. An earlier list doesn't, though its first name may start as a scan does.
fn is_scan(file: io.File) -> Bool {
  start = file.read_exact(0, scans.magic.size) else return false
  if not start.starts_with(scans.magic) { return false }
  contents = file.read_all()
  _ = scans.parse_header(contents, contents.size) catch _ { return not could_be_list(contents) }

  true
}

// Most other files show what they are at once, so a huge one needn't be read whole.
fn holds_plain_text(file: io.File) -> Bool {
  if file.read_exact(0, 4096) is some(start) and start.any(byte => is_stray_control(byte)) {
    return false
  }

  is_plain_text(file.read_all())
}

pub fn check_not_in_use(target: cli.File, batch: cli.File?, layout: cli.File?) {
  if batch is some(file) and is_same_place(target.path(), file.path()) {
    fail Refusal { name: target.text(), reason: "it's the batch, so it can't be the list too" }
  }

  if layout is some(file) and is_same_place(target.path(), file.path()) {
    fail Refusal { name: target.text(), reason: "it's the layout, so it can't be the list too" }
  }
}

// A new batch isn't there yet, so names that lead nowhere are compared by where a save would go.
fn is_same_place(first: Path, second: Path) -> Bool {
  if io.stat(first) is not none or io.stat(second) is not none {
    return io.is_same_file(first, second)
  }

  (one, other) = (file_details.resolve_link(first), file_details.resolve_link(second))
  io.is_within(one, other) and io.is_within(other, one)
}
