# Reviews

## 2027-01-07, at 4f4e4c1
Two bugs, each of which passes a bad check. None was found in `--rescan`, `--save` or `review`.

The inputs are samples with a rectangle painted on. personal.layout is the one in README.md.

    paint() {  # FILE LEFT TOP RIGHT BOTTOM GRAY
      python3 -c 'import sys; f = sys.argv[1]; l, t, r, b, g = map(int, sys.argv[2:])
    d = bytearray(open(f, "rb").read()); w = d[4] + 256 * d[5]
    for y in range(t, b): d[8 + y * w + l:8 + y * w + r] = [g] * (r - l)
    open(f, "wb").write(d)' "$@"
    }

### Bug 1: a slightly turned check passes with a wide black band along one side
    ./checkscan sample a.scan --turn 0.5 && paint a.scan 0 480 1205 552 10
    ./checkscan scan a.scan

    ./checkscan sample b.scan --turn 0.5 && paint b.scan 1030 0 1205 560 10
    ./checkscan scan b.scan --layout personal.layout

In a.scan, a streak 9 mm thick blacks out the whole code line. In b.scan, the last 22 mm are black, as from a blocked sensor or an end that's torn off. That takes both right corners and half of the amount.

- **Right answer:** both are unusable, as streaked or torn, and b.scan's amount is obscured. README.md only lets a streak pass within 2 to 3 mm of the edge, where "nothing is written", and rule 10 says that a check with an obscured field never passes. Without the turn, a band over the code line is streaked and torn, and b.scan is torn at both right corners with its amount and signature obscured.
- **What it did:** both are `usable`, with exit 0. b.scan's band passed at turns of 0.3, 0.5, 1 and 1.9 degrees, all too slight to be skewed. The layout does hold a.scan back, but for blank fields, including a signature that's there.

### Bug 2: a wide streak passes at one strength, though fainter and stronger ones are found
    ./checkscan sample c.scan --paper 216 && paint c.scan 0 287 1200 319 255
    ./checkscan scan c.scan --layout personal.layout

This white streak is 4 mm thick, and wipes out the amount in words.

- **Right answer:** `streaked across`. It's 39 gray levels from the paper, and README.md says that a change of 20 counts, and that a streak is found wherever it falls among the tiles. It's found with `--paper 215`, with `--paper` from 217 to 234, and when it's a pixel lower.
- **What it did:** `usable`, with exit 0. Dark streaks do the same, across or down. Darkening lines 481 to 512 of the plain sample is found at 22 to 38 levels and from 41 up, but passes at 39 and 40. Grain widens the hole. With Gaussian noise of 6 levels added, that band is found at 23 to 30, and passes at 31 to 50.

### For the owner to decide
Each of these follows README.md or NOTES.md, and was seen to happen.

Bad checks that pass:
- One flat tile clears a whole streak. A white streak 3 mm thick through the amount is found on tinted paper, but passes if the amount has a white box: `sample d.scan --paper 170`, `paint d.scan 930 180 1160 260 245`, `paint d.scan 0 210 1200 234 255`. A solid gray logo can clear a dark streak too.
- Grain hides a streak's direction. With noise of 6 levels, a band 4 mm thick and 50 levels darker than the paper passes, unless its sides fall between tiles. README.md's limits only warn of faint streaks that are one pixel thick.
- A torn check passes with the default thresholds under a white line 12 pixels thick along its top, or lines 2 pixels thick along two edges. So does `--turn 1 --tear top-right` with lines 16 to 23 white.
- A sideways check, `--turn 90`, passes the layout that README.md gives.

Good checks that are held back:
- A printed border 2 pixels thick and 1 or 2 mm from the edge is "streaked" at some slight turns, and not at others. Many real checks have a border.
- A straight check with 7 mm of backdrop along one side is "torn" at two corners. Turned a degree, it passes.

Files that are lost:
- `scan --rescan *.scan` replaces the first scan if that has lost its first four bytes, and leaves it out of the report, so the command can exit with 0. An empty scan goes the same way.
- `review monday.stats --rescan tuesday.stats` replaces Tuesday's batch.
- `scan good.scan missing.scan --save day.stats --rescan again.txt` saves no batch, but replaces the list. The ticket may rule that out. It's an open question in NOTES.md.

### What else was tried
- **Files.** `--rescan` with links, hard links, other spellings of the batch, a folder, a pipe and standard output. Names with line breaks or invalid bytes. Scans and batches that are cut short. A batch from before layouts. Eight runs saving to the same names at once, of which two failed with "it's busy", and no file was damaged.
- **Images.** Streaks 1 to 100 pixels thick, from one edge to the other. About 15,000 checks with and without tears, mixing turns, resolutions, margins, light lines and dark print. Within README.md's limits, no single tear passed and no whole check was torn. Skew at thresholds from 0.125 to 20, and in blurred and two-tone scans.
- **Sizes.** From 1 by 1 to 65,535 by 80 and 12,000 by 12,000, each with a review that matched its scan. 10,000 files took 3 seconds, and their list matched the report. The largest image wasn't tried.
