# Notes

## Open questions
None.

## Rules that must always hold
They hold with and without `--elevations` and `--area`.
1. I get the same tree list as if the whole estate had been processed at once, whatever the order of the points, the tile size, the number of threads or the memory limit. With `--area`, I get just the lines of that list that are in the area.
2. A tree on a tile border is listed exactly once.
3. No tile is processed before its neighbors are ready, and none is kept waiting once they are.
4. No tile is freed while it's still needed, and every tile is freed afterward.
5. Empty tiles never hold anything up.
6. The command stays within its memory limit, or tells me that it can't.
7. A malformed scan, a scan that changes or a failing disk gives me an error, and never a list that passes for complete.
8. A text scan that's cut partway through a line gives me an error, whatever the threads and the memory limit.
9. I never get a list from a scan whose first line puts x, y or height in another column, by the rule in README.md.
10. With `--elevations`, raising or lowering the whole scan by a whole number of millimeters, within the range, never changes the list.
11. No tree outside the `--area` is ever listed.
12. I never get a list from LAS files that have been joined, if a later one has points.
13. The warnings are the same whatever the order of the points, the tile size, the threads or the memory limit.

## Other rules
- A scan is uncompressed LAS or text, and LAZ is refused. It's in meters, whatever a LAS file's projection says, with heights measured from the ground, or with `--elevations` from sea level.
- With `--elevations`, the ground is what README.md says it is, under "Scans of elevations". A cell with no ground is empty, and one warning counts the points that were left out.
- An elevation below -500 m or above 9,000 m, before it's rounded, fails the run, even in a cell with no ground. Text is rounded by its exact digits, and a LAS file's floats are first taken to the nanometer. Half a millimeter goes up, since rounding to even would break rule 10.
- With `--elevations`, the third column is the elevation, even under a first line such as `x,y,height,z`.
- The ground counts toward `--memory` and can't be spilled. It only takes room where there are points, and a scan whose ground doesn't fit is refused with exit 2.
- A tree is in the `--area` if its listed position is. The west and south sides are in, and the east and north sides are out.
- The numbers of `--area` may have a sign or an exponent, as those of `--cell` may. A fourth digit after the point is refused, even if it's a zero.
- With `--area`, the whole scan is still checked, and gives the same errors and warnings, apart from the one for a sparse scan. Only points within `--smooth` plus `--radius` cells of the area's cells are spilled, and only their tiles count toward the limit on tiles. The whole scan's ground still counts toward `--memory`.
- The warnings are what README.md says they are, under "Warnings". They come after the list and `--stats`. A cell whose points were all left out, for their class or for having no ground, counts as empty.
- A treetop is what README.md says it is, under "What counts as a tree".
- Positions and heights are rounded to the millimeter, and heights from there to the centimeter. A height below zero counts as ground.
- One point that's more than 600 m above or below the ground, or more than 1e9 m along either axis, fails the run. That includes a bird or a no-data value of -9999, unless a LAS file withholds it or gives it a class that's left out. Without `--elevations`, the message for such a height suggests that option. With it, the message gives the point's position, and not its line or number.
- Cells are counted from the map's origin. A point on a cell's border belongs to the cell to its north or east.
- Smoothing weights fall off linearly along each axis, and the mean is rounded down to the centimeter.
- A crown that's cut by the edge of the scan is listed at its highest scanned part.
- `--smooth` is at most 15, and neither it nor `--radius` can be more than `--tile`.
- A LAS point that's withheld or left out for its class isn't checked, and doesn't count toward `points` in `--stats` or toward any warning.
- A LAS file with more or fewer records than its header says is refused, and so is one that doesn't end with its last part. Spare bytes that hold a LAS file with points are refused even if they're fewer than one point's record, since rule 12 comes first.
- A LAS header declares extended records by their count. It declares waveforms by their start. If its flag for internal waveforms is clear, and no record of the standard's begins there, it has none.
- In text, numbers are separated by blanks or by commas, but not both ways in one line. In a line that's split at commas, a tab never marks an empty field. Further columns, blank lines and lines that begin with `#` are ignored, and so is a first line with no digits, once its names have been checked. A line can have 4,096 bytes. It ends with LF or CR LF, and one with a zero byte, or a CR in its middle, is refused.
- A text scan that isn't empty has to end with LF even if its last line is a comment, blanks or names.
- Each tile with points takes about half a kilobyte that can't be spilled. A scan with more tiles than fit is refused. With no ground to hold, that's about 6,000 at 12M, 320,000 at 256M on four cores, and a billion at any limit. More workers leave room for fewer, such as 170,000 at 256M on 16 cores, so the message also suggests a lower `--threads` when there's more than one worker.
- If all of a shuffled scan's points can't be held in memory, nearly all of them are spilled, and not just the excess. That needs about 4 bytes of disk for each. A spilled raster needs 2 bytes for each cell, however few points it has.
- A low memory limit means fewer workers, and so does having very many tiles for the limit. K, M and G are powers of 1,024.
- Nothing is listed until the whole scan has been processed. The spill folder has to be writable even if nothing is spilled, and one that isn't is reported before any point is read.
