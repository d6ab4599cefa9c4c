# Notes

## Open questions
- Should `--skew` be allowed above 2? A torn check that's turned 2 degrees or more can then pass, as `sample --turn 2.5 --tear top-left --tear bottom-right` does with `--skew 3`. From about 4 degrees, so can one with a single tear. The alternative is to hold back every such check, since its corners can't be trusted.

## Rules that must always hold
1. A review of the stored statistics gives every tile the verdict that its unrounded statistics get.
2. Every pixel is in exactly one tile, including the partial tiles at the edges.
3. A file whose header disagrees with its length is rejected before any tile is read.
4. The running sums give each tile the statistics that it gets when it's computed by itself.
5. A batch never passes while it has a check with a finding, or a file that was rejected.
6. The tool never overwrites a scan, unless another program is writing that scan to the very name that `--save` gives, at the time.

## Other rules
- Statistics are stored rounded down, since the nearest 16-bit float could cross a threshold. A statistic that equals a threshold isn't below it.
- A tile's spread is its standard deviation. Its direction is in degrees counterclockwise of level, from 0 to 180, and it has none unless more than four fifths of its edges' energy agrees.
- The outermost tile of paper on each side isn't searched for streaks, since the paper's own edge looks like one. A partial tile doesn't count as paper for this if it's darker than the one before it, and would be backdrop if it were filled out with black. A printed line that runs to within a tile of both ends counts as a streak.
- At least half of a streak's line has to be on the paper that's searched.
- A change of gray between two lines of tiles is judged where both tiles are flat, by the whole parts of their means. It has to show in all such pairs, and they have to make up a quarter of the line. Both lines are listed.
- Skew needs enough turned edges to reach halfway along the check. Streaks don't count as edges.
- A light tile on a corner's diagonal is a speck, and doesn't end a tear, if the tiles on both of its inner sides are backdrop.
- Corners aren't judged in a check that's too dark.
- In a check that's turned 2 degrees or more, a corner is only torn if it's over 24 pixels deeper than the opposite one. So a badly skewed check's tear may not show until it's scanned straight.
- A rejected file doesn't stop the others from being examined. It's stored with the batch, and a review reports it again.
- If a file can't be read at all, the report is printed but nothing is saved.
- If the batch can't be saved, the command fails and prints no report.
- Scans have to be ordinary files, and not pipes.
- `--save` only replaces an earlier batch or an empty file, and `sample` replaces nothing. The name is checked before the scans are read, and again as the batch is saved.
- A review uses the thresholds of the batch's scan, apart from any that it's given.
- `tiles` takes a check's name as it was given to `scan`.
