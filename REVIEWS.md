# Reviews
Each is as it was written. Since then, bugs 1 to 5 have been fixed, and `--rescan` spares any file that isn't empty or plain text. Bugs 6 and 7 stay, as limits in README.md.

## 2027-01-07, at 4f4e4c1
Two bugs, each of which passes a bad check. None was found in `--rescan`, `--save` or `review`.

The inputs are samples with a rectangle painted on. personal.layout is the one in README.md.

    paint() {  # FILE LEFT TOP RIGHT BOTTOM GRAY
      python3 -c 'import sys; f = sys.argv[1]; l, t, r, b, g = map(int, sys.argv[2:])
    d = bytearray(open(f, "rb").read()); w = d[4] + 256 * d[5]
    for y in range(t, b): d[8 + y * w + l:8 + y * w + r] = [g] * (r - l)
    open(f, "wb").write(d)' "$@"
    }

### Bug 1: a slightly turned check passes with a wide black band along one side
    ./checkscan sample a.scan --turn 0.5 && paint a.scan 0 480 1205 552 10
    ./checkscan scan a.scan

    ./checkscan sample b.scan --turn 0.5 && paint b.scan 1030 0 1205 560 10
    ./checkscan scan b.scan --layout personal.layout

In a.scan, a streak 9 mm thick blacks out the whole code line. In b.scan, the last 22 mm are black, as from a blocked sensor or an end that's torn off. That takes both right corners and half of the amount.

- **Right answer:** both are unusable, as streaked or torn, and b.scan's amount is obscured. README.md only lets a streak pass within 2 to 3 mm of the edge, where "nothing is written", and rule 10 says that a check with an obscured field never passes. Without the turn, a band over the code line is streaked and torn, and b.scan is torn at both right corners with its amount and signature obscured.
- **What it did:** both are `usable`, with exit 0. b.scan's band passed at turns of 0.3, 0.5, 1 and 1.9 degrees, all too slight to be skewed. The layout does hold a.scan back, but for blank fields, including a signature that's there.

### Bug 2: a wide streak passes at one strength, though fainter and stronger ones are found
    ./checkscan sample c.scan --paper 216 && paint c.scan 0 287 1200 319 255
    ./checkscan scan c.scan --layout personal.layout

This white streak is 4 mm thick, and wipes out the amount in words.

- **Right answer:** `streaked across`. It's 39 gray levels from the paper, and README.md says that a change of 20 counts, and that a streak is found wherever it falls among the tiles. It's found with `--paper 215`, with `--paper` from 217 to 234, and when it's a pixel lower.
- **What it did:** `usable`, with exit 0. Dark streaks do the same, across or down. Darkening lines 481 to 512 of the plain sample is found at 22 to 38 levels and from 41 up, but passes at 39 and 40. Grain widens the hole. With Gaussian noise of 6 levels added, that band is found at 23 to 30, and passes at 31 to 50.

### For the owner to decide
Each of these follows README.md or NOTES.md, and was seen to happen.

Bad checks that pass:
- One flat tile clears a whole streak. A white streak 3 mm thick through the amount is found on tinted paper, but passes if the amount has a white box: `sample d.scan --paper 170`, `paint d.scan 930 180 1160 260 245`, `paint d.scan 0 210 1200 234 255`. A solid gray logo can clear a dark streak too.
- Grain hides a streak's direction. With noise of 6 levels, a band 4 mm thick and 50 levels darker than the paper passes, unless its sides fall between tiles. README.md's limits only warn of faint streaks that are one pixel thick.
- A torn check passes with the default thresholds under a white line 12 pixels thick along its top, or lines 2 pixels thick along two edges. So does `--turn 1 --tear top-right` with lines 16 to 23 white.
- A sideways check, `--turn 90`, passes the layout that README.md gives.

Good checks that are held back:
- A printed border 2 pixels thick and 1 or 2 mm from the edge is "streaked" at some slight turns, and not at others. Many real checks have a border.
- A straight check with 7 mm of backdrop along one side is "torn" at two corners. Turned a degree, it passes.

Files that are lost:
- `scan --rescan *.scan` replaces the first scan if that has lost its first four bytes, and leaves it out of the report, so the command can exit with 0. An empty scan goes the same way.
- `review monday.stats --rescan tuesday.stats` replaces Tuesday's batch.
- `scan good.scan missing.scan --save day.stats --rescan again.txt` saves no batch, but replaces the list. The ticket may rule that out. It's an open question in NOTES.md.

### What else was tried
- **Files.** `--rescan` with links, hard links, other spellings of the batch, a folder, a pipe and standard output. Names with line breaks or invalid bytes. Scans and batches that are cut short. A batch from before layouts. Eight runs saving to the same names at once, of which two failed with "it's busy", and no file was damaged.
- **Images.** Streaks 1 to 100 pixels thick, from one edge to the other. About 15,000 checks with and without tears, mixing turns, resolutions, margins, light lines and dark print. Within README.md's limits, no single tear passed and no whole check was torn. Skew at thresholds from 0.125 to 20, and in blurred and two-tone scans.
- **Sizes.** From 1 by 1 to 65,535 by 80 and 12,000 by 12,000, each with a review that matched its scan. 10,000 files took 3 seconds, and their list matched the report. The largest image wasn't tried.

## 2027-01-07, at c028071
A second review of the same code, which looks where the first didn't. Five more bugs, numbered on from those above. Three pass a bad check, one holds back a good one, and one reports a tear that isn't there. Again none was found in `--rescan`, `--save` or `review`.

`paint` and personal.layout are as above. `redraw` sets each pixel to an expression of its place and its gray, `g`.

    redraw() {  # FILE EXPRESSION
      python3 -c 'import sys; f = sys.argv[1]; d = open(f, "rb").read(); w = d[4] + 256 * d[5]
    new = eval("lambda x, y, g: " + sys.argv[2])
    open(f, "wb").write(d[:8] + bytes(new(i % w, i // w, g) for i, g in enumerate(d[8:])))' "$@"
    }

### Bug 3: a straight check with slanted handwriting is called skewed
This fills in the sample's lines with joined-up loops, 2.5 and 6 mm tall, that lean 25 degrees to the right.

    ./checkscan sample e.scan --dpi 300
    paint e.scan 290 310 1670 354 225; paint e.scan 110 430 1160 474 225; paint e.scan 1130 605 1580 654 225
    python3 -c 'from math import *
    d = bytearray(open("e.scan", "rb").read())
    for left, letters, base in (1215, 9, 189), (285, 30, 354), (1425, 8, 354), (120, 40, 474), (195, 15, 654), (1050, 20, 654):
      for t in (step / 300 for step in range(300 * letters)):
        up = (30, 72, 30, 0, 72, 30, 30)[int(t) % 7] * sin(pi * t) ** 2
        x, y = round(left + 30 * t + 7 * sin(2 * pi * t) + 0.47 * up), round(base - up)
        for row in range(y - 2, y + 2) if up else (): d[6 + row * 1800 + x:10 + row * 1800 + x] = [40] * 4
    open("e.scan", "wb").write(d)'
    ./checkscan scan e.scan

- **Right answer:** `usable`. The paper fills the scan, and its ruled lines and print are exactly level. Many people's writing leans, and scanning the check again can't straighten it.
- **What it did:** `skewed clockwise`, with exit 1. With letters of random sizes that lean 20 to 30 degrees, 24 of 30 straight checks were skewed at 300 dots to the inch, and 2 of 30 at 200. None was at a lean of 0 or 10 degrees. README.md's limits don't mention handwriting.

### Bug 4: a straight check passes with a black streak up to 9 mm thick along its edge
This puts the sample at the bottom left of a business check, 8.5 by 3.5 inches, and blacks out its last 72 lines.

    ./checkscan sample f.scan
    python3 -c 'd = open("f.scan", "rb").read()[8:]
    rows = [b""] * 150 + [d[y * 1200:y * 1200 + 1200] for y in range(550)]
    open("f.scan", "wb").write(b"CKS1\xa4\x06\xbc\x02" + b"".join(row.ljust(1700, b"\xe1") for row in rows))'
    paint f.scan 0 628 1700 700 10
    ./checkscan scan f.scan

- **Right answer:** unusable, as streaked or torn. The whole code line is gone, and README.md only lets a streak pass within 2 to 3 mm of the edge, where "nothing is written". Unlike bug 1, this needs no turn.
- **What it did:** `usable`, with exit 0. The band can be about 9 mm thick on a business check and 6 mm on a personal one, at the top, the bottom or the right, and at 200 or 300 dots to the inch. On the personal one, that takes the foot of the code line, and personal.layout does catch it.

### Bug 5: a strong streak passes if the scan is 1,201 pixels wide
    ./checkscan sample g.scan --turn 0.1 --streak 136
    ./checkscan scan g.scan --layout personal.layout

    ./checkscan sample h.scan --turn 0.06 --paper 130 --streak 223
    ./checkscan scan h.scan

- **Right answer:** both are `streaked across`. These are the sample's own streaks, 135 and 78 gray levels from the paper, and far from its edge. The second runs through the payee and the amount. README.md only excuses one that's within about 40 levels. Both are found with no turn, or at 0.5 degrees.
- **What it did:** both are `usable`, with exit 0. At 0.1 degrees, lines 129, 130, 133, 136, 138, 140 and 153 pass. It also happens with no turn, in a scan 1,201 pixels wide whose outermost pixels are half paper and half backdrop. There a streak one pixel thick and 67 levels dark passed at all four heights that were tried. Of the widths from 1,200 up, it was only seen at 1,201 and 1,217.

### Bug 6: a check with two long tears at opposite corners passes
    ./checkscan sample i.scan --turn 0.5
    redraw i.scan '15 if x / 900 + (559 - y) / 120 < 1 or (1204 - x) / 900 + y / 120 < 1 else g'
    ./checkscan scan i.scan

- **Right answer:** torn at the top right and the bottom left. Each tear is about 100 pixels deep along the diagonal, where the limit is 48, give or take 20. A third of the code line is gone. Either tear alone is found.
- **What it did:** `usable`, with exit 0. Of 5,956 checks with random tears at opposite corners, all over 70 pixels deep, 261 passed. In each, the two tears' lengths added up to more than the check's, and it was slightly turned or had a pixel or two of margin. A check that's turned 5 degrees did the same with `--skew 12`, which rule 7 rules out.

### Bug 7: a light streak makes a tear in a whole check that's turned
    ./checkscan sample j.scan --turn 10 && paint j.scan 0 20 1277 24 255
    ./checkscan scan j.scan

- **Right answer:** skewed, and perhaps streaked, but not torn. The streak is at the top, and the bottom right corner is untouched. README.md says that such a streak may hide a tear, but not that it may make one.
- **What it did:** `skewed counterclockwise` and `torn at the bottom right`. With `--tear top-right` as well, it still names only the bottom right. It was seen at turns of 5 to 20 degrees, with a white streak 12 to 30 pixels from the scan's edge. The check is held back, but for a flaw that it doesn't have.

### For the owner to decide
Each of these follows README.md or NOTES.md, and was seen to happen.

Bad checks that pass:
- Two streaks that cross can clear each other. Gray bands 5 and 6 mm thick are each found alone, but pass together without a layout: `paint k.scan 0 230 1200 270 90`, `paint k.scan 500 0 548 550 90`.
- A streak that starts 2 mm in from one end isn't a streak. `paint k.scan 16 485 1200 505 10` blacks out the code line, and passes without a layout. So does a black patch over 44% of the check, `paint k.scan 60 60 1140 330 10`.
- With personal.layout, a white sticker can hide two thirds of the amount, `paint k.scan 1000 200 1150 245 245`, or half of the code line.
- Without a layout, a page that's all white is usable, and so is a scan of one white pixel.

Good checks that are held back:
- Patterned safety paper. Fine diagonal lines 32 gray levels deep make a straight check "streaked" and "skewed". Waves and rings make it "streaked". At 20 levels they all pass, and `--flat 15` clears the diagonal lines.

### What else was tried
- **Images.** Shading of up to 40% across, down and toward the corners, with and without tears and a layout. About 2,000 single tears, up to nearly half of the check, of which none passed. Handwritten and patterned checks turned past 2 degrees, of which none passed. Turns from 30 to 135 degrees.
- **Files.** A scan that's cut short or replaced while it's being read. `scan *` in a folder that holds its own batch and list. Names such as `-`, `-h` and one of 252 bytes. Thresholds such as `nan`, `-0` and `1e-30`. A replaced batch or list keeps its permissions. 2,000 files with only 20 allowed open.
- **Sizes.** The largest image, streaked in every row of tiles and torn, with a layout, `--save` and `--rescan`. It took 14 seconds and 5 GB, and its review matched.
