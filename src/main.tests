// These tests run the real main on a simulated machine.
import server/scenarios { CommandResult, read_file, run_command, write_file }

fn with_tool(scene: fn()) { scenarios.run(main, autostart: false, scene) }

fn blank_scan() -> List<u8> {
  Scan { width: 40, height: 20, pixels: List.filled(800, u8(220)) }.encode()
}

test "a file whose header disagrees with its length is rejected" with scenarios {
  with_tool(() => {
    write_file("whole", blank_scan())
    write_file("short", blank_scan()[..807])
    write_file("long", blank_scan() + [0])
    expected = """
      short: rejected: its header calls for 808 bytes, but the file has 807
      whole: 40 by 20
      long: rejected: its header calls for 808 bytes, but the file has 809

      """
    expect run_command("scan short whole long") == CommandResult { exit_code: 2, stdout: expected }
  })
}

test "a sample never overwrites a file" with scenarios {
  with_tool(() => {
    write_file("taken", "mine")
    expect run_command("sample fresh --dpi 10") == CommandResult {}
    expect run_command("sample taken --dpi 10").exit_code == 2
    expect read_file("taken") == "mine"
  })
}
