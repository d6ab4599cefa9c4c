# Notes

## Rules that must always hold
1. A review of the stored statistics gives every tile the verdict that its unrounded statistics get.
2. Every pixel is in exactly one tile, including the partial tiles at the edges.
3. A file whose header disagrees with its length is rejected before any tile is read.
4. The running sums give each tile the statistics that it gets when it's computed by itself.
5. A batch never passes while it has a check with a finding, or a file that was rejected.
6. The tool never overwrites a scan.
