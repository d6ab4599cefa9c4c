import server/scenarios { CommandResult, run_command, write_file }
import ./main { blank_scan, default_heading, with_tool }

test "a file whose header disagrees with its length is rejected" with scenarios {
  with_tool(() => {
    write_file("whole", blank_scan)
    write_file("short", blank_scan[..807])
    write_file("long", blank_scan + [0])
    expected = """
      {default_heading}
      short: rejected: its header calls for 808 bytes, but the file has 807
      whole: usable
      long: rejected: its header calls for 808 bytes, but the file has 809
      1 usable, 0 unusable, 2 rejected

      """
    expect run_command("scan short whole long") == CommandResult { exit_code: 2, stdout: expected }
  })
}

test "a bare header is rejected, however many pixels it promises" with scenarios {
  with_tool(() => {
    write_file("huge", concat(["CKS1", [255, 255, 255, 255]]))
    write_file("flat", concat(["CKS1", [9, 0, 0, 0]]))
    expected = """
      {default_heading}
      huge: rejected: its header calls for 4294836233 bytes, but the file has 8
      flat: rejected: its header gives a width or a height of 0
      0 usable, 0 unusable, 2 rejected

      """
    expect run_command("scan huge flat") == CommandResult { exit_code: 2, stdout: expected }
  })
}

test "a file that can't be read is rejected, and the rest are examined" with scenarios {
  with_tool(() => {
    write_file("a", blank_scan)
    write_file("empty", "")
    expected = """
      {default_heading}
      missing: rejected: no such file or folder
      empty: rejected: it doesn't start with a scan's header
      a: usable
      1 usable, 0 unusable, 2 rejected

      """
    expect run_command("scan missing empty a") == CommandResult { exit_code: 2, stdout: expected }
  })
}

test "every file of a large batch is reported and saved, in the order given" with scenarios {
  count = each(4, 5, 70)
  with_tool(() => {
    var names = "", stdout = "{default_heading}\n"
    for number in reverse 0..count {
      (contents, lines) = match number % 3 {
        0 => (blank_scan, "usable")
        1 => (Scan { width: 1, height: 1, pixels: [0] }.encode(), "unusable\n  too dark (1 tile)")
        else => (List<u8>(), "rejected: it doesn't start with a scan's header")
      }

      write_file("check{number}", contents)
      names.add(" check{number}")
      stdout.add("check{number}: {lines}\n")
    }

    stdout.add("{(count + 2) / 3} usable, {(count + 1) / 3} unusable, {count / 3} rejected\n")
    expected = CommandResult { exit_code: 2, stdout }
    expect run_command("scan{names} --brief --save batch") == expected
    expect run_command("review batch --brief") == expected
  })
}
