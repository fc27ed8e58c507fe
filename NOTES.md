# Notes

## Open questions
- **Are the scan's heights measured from the ground?** The spec says "height scan", so they're taken to be. A scan of elevations above sea level has to have its ground subtracted first.
- **What format is the scan in?** The spec doesn't say. Uncompressed LAS and `x y height` text are read.
- **What is a treetop?** The spec doesn't say. It's taken to be a local maximum of the smoothed canopy, within a fixed radius.

## Rules that must always hold
1. I get the same tree list as if the whole estate had been processed at once, whatever the order of the points, the tile size, the number of threads or the memory limit.
2. A tree on a tile border is listed exactly once.
3. No tile is processed before its neighbors are ready, and none is kept waiting once they are.
4. No tile is freed while it's still needed, and every tile is freed afterward.
5. Empty tiles never hold anything up.
6. The command stays within its memory limit, or tells me that it can't.
7. A damaged scan, a scan that changes or a failing disk gives me an error, and never a list that looks complete but isn't.
