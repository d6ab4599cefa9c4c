import cli
import io
import ./batches { Batch }
import ./command_line { Command, Judging }
import ./examining { review_entries }
import ./outputs {
  check_batch_may_replace, check_list_may_replace, check_not_in_use, write_batch, write_list,
}
import ./refusals { Refusal }
import ./report { Outcome }
import ./scanning { scan_files }
import ./verdicts { Criteria }

// The only way to replace a file is to write the batch or the list, which checks it first.
claim never uses files except [files.read, io.save_new, outputs.save_output]
claim never uses outputs.save_output except [write_batch, write_list]

fn main() -> u8 {
  claim run called or cli.read<Command>(_, _, _, _, _) failed _
  claim before run(command) {
    any cli.read<Command>(_, _, _, _, _) returned given { identical(given, command) }
  }

  claim every run(_) returned code { result == code }
  claim if run failed _ { result == 2 }

  command = cli.read<Command>("checkscan") catch e { return cli.report(e) }
  run(command) catch e { io.report(2, "checkscan: {e}") }
}

fn run(command: Command) -> u8 {
  // No file is replaced but those that `--save` and `--rescan` name.
  claim before outputs.save_output(output, file, _) {
    if output is :batch {
      command is :scan(_, saving, _) and saving.save == file
    } else {
      (command is :scan(_, _, judging) and judging.rescan == file)
        or (command is :review(_, options) and options.rescan == file)
    }
  }

  // Each command gets its own options, and decides the exit code.
  claim if succeeds and command is :scan(files, saving, judging) {
    any scan_batch(given, save, options) returned code {
      given == files and save == saving.save and identical(options, judging) and code == result
    }
  }

  claim if succeeds and command is :review(file, judging) {
    any read_batch(given) returned batch {
      given == file and any review_batch(named, reviewed, options) returned code {
        named == file and reviewed == batch and identical(options, judging) and code == result
      }
    }
  }

  match command {
    :scan(files, saving, judging) => scan_batch(files, saving.save, judging)
    :review(file, judging) => review_batch(file, read_batch(file), judging)
    :tiles(file, name) => {
      print_tiles(read_batch(file), name)
      0
    }
    :sample(file, sample) => {
      io.save_new(file.path(), sample.draw().encode())
      0
    }
  }
}

fn scan_batch(files: [cli.File], save: cli.File?, judging: Judging) -> u8 {
  // The report is of all the files, and its exit code is the command's.
  claim before print_report(outcomes, used, is_brief) {
    (any Judging.criteria(options, others) returned chosen {
      identical(options, judging) and others == verdicts.default_criteria and chosen == used
    })
      and is_brief == judging.brief
      and any scan_files(given, judged_by, _) returned scanned {
        given == files and judged_by == used and scanned.0 == outcomes
      }
  }

  claim if succeeds {
    print_report.calls.size == 1 and print_report returned result
  }

  // No file is saved to but the one that was named.
  claim before write_batch(file, _) { save == file }

  // A batch that's asked for is saved, unless a file couldn't be read or the command fails.
  claim if succeeds and save is some(target) and scanning.read_scan never failed io.Error(_) {
    any write_batch(file, _) returned _ { file == target }
  }

  // The batch has the files' entries and the report's criteria, and a review of it has the report's
  // outcomes.
  claim before print_report(outcomes, used, _) {
    every write_batch(_, batch) returned _ {
      batch.criteria() == used
        and review_entries(batch.entries, used) == outcomes
        and any scan_files(_, _, _) returned scanned { scanned.1 == batch.entries }
    }
  }

  // The list is of the report's outcomes. It's written before the report, and never once the batch
  // has failed to save.
  claim before print_report(outcomes, _, _) {
    any write_list(listed, batch, options) returned _ {
      listed == outcomes and batch == save and identical(options, judging)
    }
  }

  claim write_list.calls.size <= 1
  claim before write_list(_, _, _) {
    Judging.criteria returned _ and (write_batch never called or write_batch returned _)
  }

  // A name that's refused for the list is refused before the batch is saved.
  claim before write_batch(_, _) {
    write_list never called
      and if judging.rescan is some(list) {
        check_not_in_use(list, save, judging.layout) returned _
          and check_list_may_replace(list) returned _
      }
  }

  if save is some(target) { check_batch_may_replace(target) }
  if judging.rescan is some(list) {
    check_not_in_use(list, save, judging.layout)
    check_list_may_replace(list)
  }

  criteria = judging.criteria(verdicts.default_criteria)
  (outcomes, entries) = scan_files(files, criteria, save is not none)

  // Files are written before the report, which ends the program if its reader has gone.
  if save is some(target) {
    // A mistyped name or a failing disk mustn't cost the clerk an earlier batch.
    if entries.size == files.size {
      batch = Batch { thresholds: criteria.thresholds, entries, field_rules: criteria.field_rules }
      write_batch(target, batch)
    } else {
      io.print_error("checkscan: nothing was saved, since a file couldn't be read")
    }
  }

  write_list(outcomes, save, judging)
  print_report(outcomes, criteria, judging.brief)
}

fn review_batch(file: cli.File, batch: Batch, judging: Judging) -> u8 {
  claim before print_report(outcomes, used, is_brief) {
    (any Judging.criteria(options, others) returned chosen {
      identical(options, judging) and others == batch.criteria() and chosen == used
    })
      and is_brief == judging.brief
      and outcomes == review_entries(batch.entries, used)
  }

  // The list is of the report's outcomes, and is written before the report.
  claim before print_report(outcomes, _, _) {
    any write_list(listed, reviewed, options) returned _ {
      listed == outcomes and reviewed == file and identical(options, judging)
    }
  }

  claim write_list.calls.size <= 1
  claim before write_list(_, _, _) { Judging.criteria returned _ }

  claim fails == (Judging.criteria failed _ or write_list failed _)
  claim if succeeds {
    print_report.calls.size == 1 and print_report returned result
  }

  criteria = judging.criteria(batch.criteria())
  outcomes = review_entries(batch.entries, criteria)
  write_list(outcomes, file, judging)
  print_report(outcomes, criteria, judging.brief)
}

fn read_batch(file: cli.File) -> Batch {
  claim if succeeds {
    any io.read(path, _) returned saved {
      path == file.path() and batches.decode(saved) returns batch and batch == result
    }
  }

  claim every io.read(_, _) returned saved {
    if batches.decode(saved) succeeds { succeeds }
  }

  contents = io.read(file.path())
  batches.decode(contents) catch problem {
    fail Refusal { name: file.text(), reason: problem.message }
  }
}

// Returns the exit code.
fn print_report(outcomes: [(Text, Outcome)], criteria: Criteria, is_brief: Bool) -> u8 {
  claim result == report.exit_code_for(outcomes)

  // It prints the heading, each file's lines in order, the summary and nothing else.
  claim Console.print.calls.map(call => call.args.t)
    == [report.heading(criteria)]
      + outcomes.map(named => report.describe(named.0, named.1, is_brief))
      + [report.Tally.of(outcomes).summary()]

  Console.print(report.heading(criteria))
  for (name, outcome) in outcomes { Console.print(report.describe(name, outcome, is_brief)) }
  tally = report.Tally.of(outcomes)
  Console.print(tally.summary())
  tally.exit_code()
}

fn print_tiles(batch: Batch, name: Str) {
  entry = batch.entries.first_where(candidate => candidate.name == name)
    else fail Refusal { name, reason: "the batch has no check of that name" }
  :measured(stored) = entry.content
    else fail Refusal { name, reason: "it was rejected, so it has no tiles" }
  Console.print(report.csv_heading)
  check = stored.load()
  for index, tile in check.tiles { Console.print(report.csv_line(check.grid, index, tile)) }
}
