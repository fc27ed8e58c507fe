# Notes

## Open questions
None.

## Rules that must always hold
They hold with and without `--elevations` and `--area`.
1. I get the same tree list as if the whole estate had been processed at once, whatever the order of the points, the tile size, the number of threads or the memory limit. So a tree on a tile border is listed exactly once. With `--area`, I get just the lines of that list that are in the area, and never a tree outside it.
2. The warnings don't depend on the order of the points, the tile size, the threads or the memory limit either.
3. No tile is processed before its neighbors are ready, and none is kept waiting once they are. Empty tiles never hold anything up.
4. No tile is freed while it's still needed, and every tile is freed afterward.
5. The command stays within its memory limit, or tells me that it can't.
6. A malformed scan, a scan that changes or a failing disk gives me an error, and never a list that passes for complete, whatever the threads and the memory limit. That includes a text scan that's cut partway through a line, and LAS files that have been joined, if a later one has points.
7. I never get a list from a scan whose first line puts x, y or height in another column.
8. With `--elevations`, raising or lowering the whole scan by a whole number of millimeters, within the range, never changes the list.

## Other rules
Points and trees:
- Positions and heights are rounded to the millimeter, and heights from there to the centimeter.
- One point that's more than 600 m above or below the ground, or more than 1e9 m along either axis, fails the run. That includes a bird or a no-data value of -9999. Without `--elevations`, the message for such a height suggests that option. With it, the message gives the point's position, and not its line or number.
- Cells are counted from the map's origin. A point on a cell's border belongs to the cell to its north or east.
- Smoothing weights fall off linearly along each axis, and the mean is rounded down to the centimeter.
- A crown that's cut by the edge of the scan is listed at its highest scanned part.
- For the warning about a sparse scan, a cell whose points were all left out, for their class or for having no ground, counts as empty.

Elevations:
- An elevation's range is checked before it's rounded, and even in a cell with no ground.
- Text is rounded by its exact digits, and a LAS file's floats are first taken to the nanometer. Rounding half a millimeter to even would break rule 8.
- The third column is the elevation, even under a first line such as `x,y,height,z`.

LAS files:
- A file is read as meters, whatever its projection says.
- A point that's withheld or left out for its class isn't checked, and doesn't count toward `points` in `--stats` or toward any warning.
- A file with more or fewer records than its header says is refused.
- A header declares extended records by their count. It declares waveforms by their start. If its flag for internal waveforms is clear, and no record of the standard's begins there, it has none.

Text:
- Numbers are separated by blanks or by commas, but not both ways in one line. In a line that's split at commas, a tab never marks an empty field.
- A line can have 4,096 bytes. One with a zero byte, or a CR in its middle, is refused.

Options and output:
- `--smooth` is at most 15, and neither it nor `--radius` can be more than `--tile`.
- The numbers of `--area` may have a sign or an exponent, as those of `--cell` may. A fourth digit after the point is refused, even if it's a zero.
- In `--memory`, K, M and G are powers of 1,024.
- Nothing is listed until the whole scan has been processed. Warnings come after the list and `--stats`.

Memory and spilling:
- Each tile with points takes about half a kilobyte that can't be spilled. A scan with more tiles than fit is refused. With no ground to hold, that's about 6,000 at 12M, 320,000 at 256M on four cores, and a billion at any limit. More workers leave room for fewer, such as 170,000 at 256M on 16 cores, so the message also suggests a lower `--threads` when there's more than one worker.
- A low memory limit means fewer workers, and so does having very many tiles for the limit.
- If all of a shuffled scan's points can't be held in memory, nearly all of them are spilled, and not just the excess. A spilled raster needs 2 bytes for each cell, however few points it has.
- The spill folder has to be writable even if nothing is spilled, and one that isn't is reported before any point is read.
