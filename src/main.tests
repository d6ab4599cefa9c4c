// These tests run the real main on a simulated machine.
import server/scenarios { CommandResult, read_file, run_command, write_file }

const default_heading = "thresholds: dark 110, backdrop 60, flat 10, skew 2"

fn with_tool(scene: fn()) { scenarios.run(main, autostart: false, scene) }

fn blank_scan() -> List<u8> {
  Scan { width: 40, height: 20, pixels: List.filled(800, u8(220)) }.encode()
}

test "a file whose header disagrees with its length is rejected" with scenarios {
  with_tool(() => {
    write_file("whole", blank_scan())
    write_file("short", blank_scan()[..807])
    write_file("long", blank_scan() + [0])
    expected = """
      {default_heading}
      short: rejected: its header calls for 808 bytes, but the file has 807
      whole: usable
      long: rejected: its header calls for 808 bytes, but the file has 809
      1 usable, 0 unusable, 2 rejected

      """
    expect run_command("scan short whole long") == CommandResult { exit_code: 2, stdout: expected }
  })
}

test "a sample never overwrites a file" with scenarios {
  with_tool(() => {
    write_file("taken", "mine")
    expect run_command("sample fresh --dpi 10") == CommandResult {}
    expect run_command("sample taken --dpi 10").exit_code == 2
    expect read_file("taken") == "mine"
  })
}

test "a threshold is snapped, and a finding comes with its tiles" with scenarios {
  with_tool(() => {
    write_file("a", blank_scan())
    expect run_command("scan a --dark 220.1").exit_code == 0
    expected = """
      thresholds: dark 220.125, backdrop 60, flat 10, skew 1.25
      a: unusable
        too dark (6 tiles)
          rows 0-1: columns 0-2
      0 usable, 1 unusable, 0 rejected

      """
    expect run_command("scan a --dark 220.2 --skew 1.3")
      == CommandResult { exit_code: 1, stdout: expected }
  })
}

test "a threshold that's out of range is refused" with scenarios {
  option = each("--dark 256", "--flat=-1", "--dark NaN", "--skew 45", "--skew 0")
  with_tool(() => {
    write_file("a", blank_scan())
    expect run_command("scan a {option}") is CommandResult { exit_code: 2, stdout: "", .. }
  })
}

test "a file that can't be read is rejected, and the rest are examined" with scenarios {
  with_tool(() => {
    write_file("a", blank_scan())
    write_file("empty", "")
    expected = """
      {default_heading}
      missing: rejected: no such file or folder
      empty: rejected: it doesn't start with a scan's header
      a: usable
      1 usable, 0 unusable, 2 rejected

      """
    expect run_command("scan missing empty a") == CommandResult { exit_code: 2, stdout: expected }
  })
}
