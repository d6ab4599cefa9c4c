// These tests run the real main on a simulated machine, as other modules' do by `with_tool`.
import codec
import server/scenarios { CommandResult, read_file, run_command, write_file }
import ./samples { Sample }
import ./scans { Scan }

pub const default_heading = "thresholds: dark 110, backdrop 60, flat 10, skew 2"

pub fn with_tool(scene: fn()) { scenarios.run(main, autostart: false, scene) }

pub fn gray_scan(gray: u8, width: Int = 32, height: Int = 16) -> List<u8> {
  Scan { width, height, pixels: List.filled(width * height, gray) }.encode()
}

// Its last row and column of tiles are partial.
pub const blank_scan: List<u8> = gray_scan(220, 40, 20)

// good.scan and blank.scan are usable, and monday.stats is a batch of the first. again.txt has an
// earlier list.
pub fn with_earlier_files(scene: fn()) {
  with_tool(() => {
    write_file("good.scan", gray_scan('x'))
    write_file("blank.scan", blank_scan)
    write_file("dark.scan", gray_scan('#'))
    write_file("junk.scan", "not a scan\n")
    write_file("signed.layout", "signature 0 0 100 100 5\n")
    write_file("again.txt", "yesterday.scan\n")
    expect run_command("scan good.scan --save monday.stats").exit_code == 0
    scene()
  })
}

test "a review prints what the scan did, with its thresholds or with others" with scenarios {
  with_tool(() => {
    write_file(
      "flawed",
      Sample { turn: 3.0, streak: [70], tear: [:top_left], dpi: 60 }.draw().encode(),
    )
    write_file("short", blank_scan[..100])
    write_file("blank", blank_scan)
    scanned = run_command("scan flawed short blank --flat 8.3 --save batch")
    expect scanned.exit_code == 2 and scanned.stdout.contains("skewed")
    expect run_command("review batch") == scanned

    rescanned = run_command("scan flawed short blank --flat 8.3 --dark 224.6 --skew 4")
    expect rescanned.stdout.contains("too dark")
    expect run_command("review batch --dark 224.6 --skew 4") == rescanned
  })
}

test "a mean that's just under a threshold is still under it in a review" with scenarios {
  with_tool(() => {
    pixels = List.filled(255, u8(110)) + [109]
    write_file("a", Scan { width: 16, height: 16, pixels }.encode())
    scanned = run_command("scan a --save batch")
    expect scanned.exit_code == 1
    expect run_command("review batch") == scanned
  })
}

test "a review refuses what isn't a batch" with scenarios {
  with_tool(() => {
    write_file("a", blank_scan)
    stderr = "checkscan: \"a\": it isn't a file of stored statistics\n"
    expect run_command("review a") == CommandResult { exit_code: 2, stderr }
  })
}

// The program wrote this before it had layouts. Its check has a cross beside a blank tile.
const batch_without_layouts = "434b42317500000000000000578bf23482ebb2abed84700daf43376732b7190049190042198053194056a202df307c534161c1611a84f83516b58bbedff6e902bf53000082ff6e98fb10182062e0e0e902275ae05a45656d707479c1389e5825697420646f65736e277420737461727420776974682061207363616e277320686561646572"

test "a batch from before layouts can be reviewed, with one or without" with scenarios {
  with_tool(() => {
    write_file("old", codec.from_hex(batch_without_layouts) else panic("it's hexadecimal"))
    write_file("layout", "amount 0 0 50 100 100\nsignature 50 0 100 100 1")
    without = """
      thresholds: dark 100, backdrop 60, flat 10, skew 3
      a: usable
      empty: rejected: it doesn't start with a scan's header
      1 usable, 0 unusable, 1 rejected

      """
    expect run_command("review old") == CommandResult { exit_code: 2, stdout: without }
    with_layout = """
      thresholds: dark 100, backdrop 60, flat 10, skew 3, ink 15
      fields: amount, signature
      a: unusable
        signature is blank (1 tile)
          row 0: column 1
      empty: rejected: it doesn't start with a scan's header
      0 usable, 1 unusable, 1 rejected

      """
    expect run_command("review old --layout layout")
      == CommandResult { exit_code: 2, stdout: with_layout }
    expect run_command("review old --ink 20") is CommandResult { exit_code: 2, stdout: "", .. }
  })
}

test "a check's stored statistics can be printed" with scenarios {
  with_tool(() => {
    pixels = List.filled_by(17 * 17, at => if at % 17 < 4 { u8(0) } else { 200 })
    write_file("a", Scan { width: 17, height: 17, pixels }.encode())
    write_file("empty", "")
    expect run_command("scan a empty --save batch").exit_code == 2
    stdout = """
      row,column,mean,spread,direction
      0,0,150,86.5625,90
      0,1,200,0,
      1,0,150,86.5625,90
      1,1,200,0,

      """
    expect run_command("tiles batch a") == CommandResult { stdout }
    expect run_command("tiles batch empty") == CommandResult {
      exit_code: 2,
      stderr: "checkscan: \"empty\": it was rejected, so it has no tiles\n",
    }

    expect run_command("tiles batch b") == CommandResult {
      exit_code: 2,
      stderr: "checkscan: \"b\": the batch has no check of that name\n",
    }
  })
}

test "a sample never overwrites a file" with scenarios {
  with_tool(() => {
    write_file("taken", "mine")
    expect run_command("sample fresh --dpi 10") == CommandResult {}
    expect run_command("sample taken --dpi 10").exit_code == 2
    expect read_file("taken") == "mine"
  })
}
