# Notes

## Open questions
None.

## Rules that must always hold
1. A review of the stored statistics gives every tile the verdict that its unrounded statistics get, and so finds exactly what a scan with the same thresholds and layout finds.
2. Every pixel is in exactly one tile, including the partial tiles at the edges.
3. A file whose header disagrees with its length is rejected before any tile is read.
4. The running sums give each tile the statistics that it gets when it's computed by itself.
5. A batch never passes while it has a check with a finding, or a file that was rejected.
6. A check with a black band along one side never passes. A band is the lines of tiles that are all backdrop, from that side up to the first that isn't, if together they're 24 pixels deep or more.
7. A check with a blank or obscured field never passes.
8. A layout only adds findings, and never changes another finding or its tiles.
9. `--skew` never changes which corners are reported, or the fields' findings. So raising it never lets a torn check pass, unless the tear is hidden, as one may be by a light streak that crosses it away from the scan's edge, or by a long tear at the opposite corner.
10. Turning a whole check never makes it torn, unless it's under 200 pixels long, or has a light streak near the scan's edge.
11. The list that `--rescan` writes names exactly the files that the report doesn't call usable, and is never left half written.
12. Only `--save` and `--rescan` replace a file. `--save` only replaces an empty file or a batch. `--rescan` only replaces an empty file or plain text, and never a batch. Neither overwrites a scan, even one that reads as plain text, unless another program is writing it to that very name at the time. README.md says when a damaged scan still counts as one.

## Other rules

### Statistics
- Statistics are stored rounded down, since the nearest 16-bit float could cross a threshold. A statistic that equals a threshold isn't below it.
- A tile's spread is its standard deviation. Its direction is in degrees counterclockwise of level, from 0 to 180, and it has none unless more than four fifths of its edges' energy agrees.

### Streaks
- The outermost tile of paper on each side isn't searched for streaks, since the paper's own edge looks like one. A partial tile doesn't count as paper for this if it's darker than the one before it, and would be backdrop if it were filled out with black. At the end of a line, such a tile can't clear a streak.
- At least half of a streak's line has to be on the paper that's searched.
- A printed line that runs to within a tile of both ends counts as a streak.
- A change of gray is judged by the whole parts of the means of two flat tiles, and has to show in every such pair along the line.
  - Between two lines of tiles, the pairs are neighbors, and have to make up a quarter of the line. Both lines are listed.
  - Across one line of tiles, the pairs are the tiles before and after it. It's shading if, in any pair, it goes on into the next flat tile by a quarter as much. In a quarter of the line, the tile between has to be marked, or differ from one of the pair by twice `--flat`. Only that line is listed.

### Skew
- A tile is on a ruled line if its edge is within 45 degrees of the scan's longer side, and points at 4 other tiles whose direction is within 2 whole degrees of its own, up to 16 tiles away. If some tile points at more, it takes half as many as that one, but never more than 8.
- Skew needs the turned tiles of ruled lines to span half of the check, or else enough turned edges to reach halfway along it. It lists every edge that's turned that way, on a ruled line or not. Streaks and bands don't count as edges.

### Tears
- A check is straight if its paper lies along a third of two of the scan's sides, or is turned less than 0.2 degrees. Its corners are then the scan's. A turned check's corners and length are those of the smallest rectangle around its paper.
- A turned check's tear also has to be 20 pixels deep, which only matters if it's under 500 pixels long. Its corners aren't judged if the scan is 64 pixels or less either way.
- A light tile on a corner's diagonal is a speck, and doesn't end a tear, if the tiles on both of its inner sides are backdrop.
- A tile within 8 pixels of the scan's edge counts as backdrop under a light line if the first tile past those 8 pixels is backdrop, it isn't flat where a line would only cover a part, and a white line would explain its gray. It adds to a tear's depth, but isn't listed among its tiles.
- A corner isn't torn if the paper shows along both of its edges for three tiles. A tile shows it by not being backdrop, or by having the edge's direction.
- At any turn, a tear's tiles are the backdrop tiles whose row and column, counted from that corner of the scan, add up to at most twice the number of tiles that the backdrop reaches along the scan's diagonal.

### Fields and layouts
- `--flat` has no say in whether a tile has writing, so a faint line isn't writing however low `--ink` is.
- A field's left and top sides count as inside it, and the other two don't. With the layout turned half round, those are still the sides nearest the top left.
- An obscured field doesn't count as blank, so it alone never makes a check upside down.
- The fields' findings are in the layout's order. `upside down` lists each tile once.
- A turned check's fields are measured on the rectangle around its paper. They're measured on the whole scan, as a straight check's are, if there's no backdrop at any of the scan's corners, or it's 64 pixels or less either way.
- A line of a layout may end in CR LF. It may have spaces or tabs before and after its parts, and is blank if it has nothing else. A comment's `#` has to be the line's first byte. A number is only digits.
- A layout's lines are counted from 1, including those that are skipped. A name's second use is the bad line, and so is a 33rd field.
- A bad or unreadable layout, or `--ink` with no layout, is refused before any scan is read.
- A batch with no layout has the default `--ink`.

### Files
- Scans have to be ordinary files, and not pipes.
- A rejected file doesn't stop the others from being examined. It's stored with the batch, and a review reports it again.
- If the batch can't be saved, the command fails and prints no report.
- The names that `--save` and `--rescan` give are checked before the scans are read, and again as each file is written. `--rescan` knows the command's batch and layout by any spelling or link, even if the batch is still to be made.
- `--rescan` calls a file that starts with `CKS1` a scan when it refuses it, even if it's damaged. A list that it may replace can have lines that end in CR LF.
- The control characters that plain text can't have are U+0000 to U+001F and U+007F to U+009F, apart from tabs, carriage returns and line feeds.
- `tiles` takes a check's name as it was given to `scan`.
