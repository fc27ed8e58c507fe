# treetops

Lists the trees in an unsorted aerial scan of a forest, with their heights. The scan can be far larger than the computer's memory.

    stet build -o tmp/treetops
    tmp/treetops plant -o tmp/estate.las     # a made-up square kilometer of pines, in 280 MB
    tmp/treetops find tmp/estate.las --memory 32M --stats -o tmp/trees.csv
    head -3 tmp/trees.csv

The list is in meters, from south to north and then from west to east:

    x,y,height
    512000.250,6710000.250,17.55
    512003.750,6710000.250,18.47

A scan is an uncompressed LAS file (1.0 to 1.4), or text with a line of `x y height` for each point. It has to be in meters, with **heights measured from the ground**, unless you add `--elevations`. It's read more than once, so it can't be a pipe.

A LAS file has to end where its last part does: its points, or the extended or waveform records that its header declares. Otherwise it's refused, since it may have been cut or joined, so **LAS files can't be joined with `cat`.** Fewer spare bytes than one point's record still pass, unless they hold another LAS file with points.

A text scan has to end with a line break (LF or CR LF) unless it's empty, and is otherwise refused, since it may have been cut short. A cut right after a line break, or one that leaves nothing, can't be noticed.

Where a line is split at blanks, a tab marks an empty field if only spaces, or nothing, come between it and the line's start or the tab before. A line with an empty field before its third number is refused, so **tabs can't be used to indent or align the first three columns.** Later fields, blank lines and comments are ignored.

Its first three columns have to be x, y and height, and are never reordered. A first line with no digits is taken for the columns' names, and is checked. **A `#` before the line skips the check.**
- The line is split at commas if it has one, and an empty name counts as a column. Otherwise it's split at blanks, an empty field that a tab marks counts as a column, and a word that begins with `(` or `[` doesn't count.
- A name is its first run of ASCII letters, in any case, so `"X"`, `//X` and `X (m)` are all `x`.
- Column 1's names are `x` and `easting`, column 2's are `y` and `northing`, and column 3's are `z`, `height` and `elevation`. Other names mean nothing.
- The scan is refused if the line has one of a column's names, but that column holds none of them. So `id,x,y,z` and `,x,y,z` are refused, while `x,y,height,z` and `a,b,c` are read.

| Option of `find` | Default | Meaning |
|-|-|-|
| `-o`, `--out FILE` | print it | Where to save the list |
| `--area WEST,SOUTH,EAST,NORTH` | the whole scan | List only the trees in this rectangle |
| `-m`, `--memory SIZE` | 256M | The most memory for the whole process. It can be as low as 12M |
| `--spill FOLDER` | `$TMPDIR` or /tmp | Where to put what doesn't fit. Choose a real disk if /tmp is in memory |
| `-j`, `--threads N` | every core | The most cores to use |
| `--cell METERS` | 0.5 | The width of a cell. Raise it for a sparse scan, so that most cells get a point |
| `--smooth CELLS` | 1 | The radius of the smoothing |
| `--radius CELLS` | 2 | A treetop is the highest place within this distance |
| `--min-height METERS` | 2 | Shorter trees are left out |
| `--tile CELLS` | 256 | The width of a tile, a power of two. It never changes the list |
| `--elevations` | | The scan has elevations above sea level, so work out the ground |
| `--patch CELLS` | 8 | With `--elevations`, the width of a patch of ground, from 1 to 256 |
| `--stats` | | Report on the run, to standard error |

It exits with 1 for a bad scan or a failing disk, and with 2 for options that can't work, such as too little memory.

## What counts as a tree
1. A cell's height is that of its highest point. A cell with no points is ignored throughout.
2. Each cell is smoothed to a weighted mean of the square within `--smooth` of it.
3. A cell is a treetop if it's the highest smoothed cell in the circle within `--radius` of it. A tie goes to the cell further south, and then further west.
4. The tree is listed at the middle of that cell, with the height of the highest point in its smoothing square.

So a short pine right beside a taller crown can be missed. On the made-up estate that's 3.5% of them, or 0.1% with `--cell 0.25 --smooth 2 --radius 3`.

LAS points are left out of everything if they're withheld, or classed as noise (7 and 18) or as buildings, wires, pylons or bridges (6 and 13 to 17). That goes for every format, with or without `--elevations`. **Unclassed buildings and birds are still listed,** and text has no classes.

## Warnings
A warning is one line on standard error, and is only given when the run succeeds. It changes neither the list nor the exit code. **It's only a guess:** a list that gets one may be right, and one that gets none may be wrong.

**The scan may have elevations** if it has points, and none has a height under 2.00 m once it's rounded. This goes by the whole scan, even with `--area`, and isn't given with `--elevations`. One low stray hides it, and so does land that goes down to the sea.

**The scan is sparse** if at least 100 cells have points, and more than a quarter of those have an empty cell just to their east. Gaps break a crown into pieces, and each piece is listed as a tree. With `--area`, only the cells whose middles are in it count, though the cell to the east may be outside.

The made-up square kilometer has 16 points to a square meter, and lists 53,340 of its 55,000 or so pines. This is what it lists when it's thinned at random. A false tree is a further one on a pine that's already listed.

| Points to a square meter | Options | Trees | False ones | Warning |
|-|-|-:|-:|-|
| 4 | the defaults | 62,903 | 8,645 | yes |
| 4 | `--cell 0.6` | 52,626 | 1,360 | no |
| 2 | the defaults | 120,122 | 65,097 | yes |
| 2 | `--cell 0.85 --smooth 0` | 45,496 | 1,721 | no |
| 2 | `--radius 3` | 55,039 | 3,600 | yes |
| 1 | the defaults | 181,659 | 126,438 | yes |
| 1 | `--cell 1.5 --smooth 0 --radius 1` | 51,588 | 9,212 | no |
| 1 | `--radius 4` | 48,059 | 2,368 | yes |

`--smooth` and `--radius` count cells, so lower them as you raise `--cell`, or neighboring pines merge. These pines are 4 m apart. At 2 points or fewer, a larger `--radius` finds more of them than a larger `--cell` does, though the warning stays.

## Just one area
    tmp/treetops find tmp/estate.las --area 512100,6710100,512300,6710250

This gives just the lines of the whole list whose positions are in the rectangle. Its west and south sides are in, and its east and north sides are out. An area with no trees, even one off the scan, gives just the header.

The four numbers are in meters, each with at most three decimals and within 1e9 of zero. West has to be less than east, and south less than north.

Only the area and a margin of `--smooth` plus `--radius` cells are worked on, so the rest of the estate isn't spilled, and its tiles need no room. The whole scan is still read and checked, and gives the same errors and warnings, apart from the one for a sparse scan. With `--elevations`, the whole scan's ground is still found, and counts toward `--memory`. `--stats` counts the listed trees, the tiles that were worked on, and all of the scan's points.

## Scans of elevations
With `--elevations`, each point's third value is an elevation from -500 m to 9,000 m, and the ground comes from the scan itself. One outside that range fails the run.

    printf '1.5 1.5 100\n6.5 1.5 102\n3.9 2.1 120.003\n1.5 6.5 101\n6.5 6.5 105\n' > tmp/hill.xyz
    tmp/treetops find tmp/hill.xyz --elevations --cell 1 --patch 4     # lists 3.500,2.500,19.04

1. The map is divided into square patches, `--patch` cells wide and counted from the origin.
2. Elevations are rounded to the nearest millimeter, and a half goes up. Points that are withheld or left out for their class don't count.
3. If any remaining point in the scan is classed as ground (LAS class 2), a patch's level is the mean elevation of its ground points. A patch with none has no level.
4. Otherwise, as with all text, a patch's level is the elevation of its lowest point. A patch with no points has no level.
5. A cell's ground is the weighted mean of the patches' levels. With the patch's width `w`, and the distances `dx` and `dy` between its middle and the cell's exact middle, its weight is `(w - dx) * (w - dy)`. Patches that are `w` or more away along either axis, or have no level, don't count.
6. Both means are rounded down to the millimeter, also below sea level.

A point's height is its elevation less its cell's ground. As in any scan, a height below zero counts as ground, and one that's over 600 m either way fails the run. Say that a lone patch has ground points at 100 and 101.001 m, an unclassed point at 95 m and a treetop at 120 m. Its level is 100.500 m, and the tree is 19.50 m tall.

A cell for which no patch counts, as on a lake or a wide roof that isn't classed as a building, has no ground and is empty. The run succeeds, and a warning says how many points were left out. A larger `--patch` reaches further.

**Lowest points are only a guess at the ground,** so use a classed scan if you can.
- Trees on a slope come out too tall, since a patch's lowest point is at its downhill edge. That's by about half the fall across a patch, or 0.6 m for the default 4 m on a slope of 30%. A smaller `--patch` lessens it.
- Trees in a patch where no pulse reached the ground come out too short, since its lowest point is in a crown. A larger `--patch` makes that rarer.

The ground counts toward `--memory`, and can't be spilled. If there's no room for it, the command exits with 2, and you can raise `--memory` or `--patch`. It takes up to 1.7 KB for each square of 8 by 8 patches that has a point, and nothing for empty land. With the default options on four cores, that allows about 1.6 square kilometers at 12M, 30 at 64M and 150 at 256M.

## How it works
The first pass counts the points in each tile (src/census.stet). In the second, every worker takes whichever job is ready, and only reads more of the scan when no tile is (src/pipeline.stet, src/board.stet). src/schedule.stet decides when that is. A tile's neighbors are itself and those of the eight around it that have points.

| A tile is | As soon as |
|-|-|
| sealed, and its raster completed | as many points have been binned into it as were counted |
| smoothed, and cut down to its edges and a shortlist of its own highest cells | its neighbors have their rasters |
| searched for treetops, by checking that shortlist against the neighbors' edges | its neighbors are smoothed |
| freed | its neighbors are searched, which takes its reference count to zero |

Both passes read the scan with vectors, a block of points at a time (src/las.stet, src/shapes.stet, src/locator.stet), and leave any point that's in doubt to plain code. Points in the order of a flight go straight into rasters. Scattered ones go into a bin for each group of tiles (src/binning.stet).

With `--elevations`, an extra pass comes before those two, and finds each patch's level (src/survey.stet, src/patches.stet). They then subtract the ground from each block as they read it (src/ground.stet).

With `--area`, both passes crop each block to the area and its margin, once it's been checked (src/scan.stet, src/block.stet). Trees that are found in the margin are dropped as the list is written.

The first pass also looks for a low point, and the second counts each tile's cells and gaps (src/coverage.stet). The warnings come from those.

src/budget.stet gives unfinished tiles, waiting rasters and found trees each a fixed share of the memory, and each spills to files of its own. A spilled point takes about 4 bytes.

On four cores with AVX-512, with the scan in the system's cache:

| Scan | Points | Time | Peak memory | With `--memory 64M` | Spilled |
|-|-|-|-|-|-|
| `plant --width 5000`, 7 GB | 350 million | 1.3 s | 29M | 1.3 s, 27M | only trees |
| `plant --width 5000 --shuffled`, 7 GB | 350 million | 2.1 s | 43M | 2.2 s, 34M | 1.4 GB |
| text, 2.9 GB | 100 million | 0.8 s | 27M | 0.8 s, 27M | only trees |
| shuffled text, 2.9 GB | 100 million | 1.0 s | 25M | 1.1 s, 25M | 0.4 GB |

A shuffled scan of 28 GB, which had to come from the disk, took 37 s and 79M.

With `--area` and `--memory 64M`, a 500 m square of the shuffled estate takes half as long as the whole and 15M, and spills 16 MB. With `--elevations` it saves little time, since most of that goes on the ground. An area that covers nearly all of the scan takes about a tenth longer than no `--area`.

With `--elevations --memory 64M`, the estate that's 5 km wide takes about 6 s, or 12 s if it's shuffled, and 39M, whether or not it's classed. Text takes up to five times as long as it does with heights.

Two things take several times as long: text with exponents or more than seven decimals, and points that are more than about 120 tiles from the middle of the scan. With the default options that's 15 km, and it's less with a low memory limit. A `--radius` in the hundreds is slower still.

## What's proved
The rules below are proved one step at a time. Three gaps apply to all of them:
- That each step is handed the right data, so that together they give the whole estate's list, is only tested.
- A rule is about what a step does when it finishes. It doesn't rule out a crash or a hang, unless it says so.
- Reading the scan is only tested, apart from the pieces that are named below.

The claims are beside the code, and the longer lemmas are in src/proofs/.

**When tiles are worked on,** in any order of events (src/census.stet, src/schedule.stet, src/board.stet):
- A tile's neighbors are just the counted tiles that it touches, each in its true direction, so an empty tile is never waited for. Counting the points is only tested.
- A tile is sealed exactly when all of its counted points have been reported.
- It's released for smoothing, and later for searching, as soon as all of its neighbors are ready and never before. Each released job is queued until one worker has it, and no second worker gets it.
- A worker is only told to read on, wait or stop if no tile's job is ready. If it's told to stop and all the points came, every tile has been searched. Waking a worker that waits is only tested.
- A tile's edges are only copied for its neighbors once it's sealed and its waiting points have been fetched, from memory and from the spill files. Nothing is added to its raster afterward. That no point is lost on the way is checked on every run, by counting them.
- Its edges are kept until all of its neighbors have been searched, and are freed then.
- When a worker spills points, each write begins where its last one ended. Reading them back is only tested.

**What's found in a tile** (src/raster.stet, src/smoothing.stet, src/peaks.stet):
- A tile's edges have every cell that its neighbors need, and each is copied to the right place beside the neighbor. Cutting them from a stored raster, and storing them in between, are only tested.
- Each smoothed cell is exactly its weighted mean, rounded down. No sum overflows, and just the empty cells stay empty.
- Searching a tile by itself, and then checking against its neighbors' edges, finds just the trees that one search of both would. Each comes once, in order and with its height.
- Of any two cells, exactly one outranks the other, even if they tie. If two tiles see the same two cells within `--radius` of each other, they don't both take theirs for a treetop.

**The fast arithmetic** (src/las.stet, src/shapes.stet, src/locator.stet, src/divisor.stet, src/packing.stet). The fast readers may leave any point to slower, plain code, which is only tested.
- If a LAS file counts in whole millimeters, the fast reader takes each number from the right field and gives its nearest millimeter. It never takes a withheld point, or one of a class that's left out. Which bits mark such a point or a ground point, files with other scales, and telling the two kinds of file apart are only tested.
- Once the fast reader has picked out a text line's digits, it gives their nearest millimeters. Picking them out is only tested.
- Each point that's been read is given the tile and the cell that it lies in, once.
- A point that's packed into 4 bytes comes back with the same tile, cell and height, and a cell ends up with the height of the highest point that it's given. Sending a point to the right bin is only tested.

**The ground** (src/echo.stet, src/patches.stet, src/ground.stet):
- Once plain code has read an elevation, it's accepted just if it's in range, and is rounded to the nearest millimeter, with a half going up. The fast reader rounds by itself for a LAS file with a scale such as 0.0005, and there this rule is only tested.
- A point is given the patch and the cell that it lies in.
- In whatever order a patch's points are added up, its level is the mean of its ground points, rounded down, or in a scan with no classes its lowest point. That each point is added once to its own patch, and telling whether a scan is classed, are only tested.
- Given the levels of the nine patches around it, a cell's ground is exactly their weighted mean, rounded down. It has none just if no patch counts, and always has some if its own patch has a level. Fetching those levels, and subtracting the ground, are only tested.
- Raising an elevation by whole millimeters doesn't change which way plain code rounds it, and raising those nine levels raises the cell's ground by just as much. That a raised scan gives the same list is only tested.

**An area** (src/main.stet, src/area.stet, src/pipeline.stet, src/block.stet):
- No tree whose cell's middle is outside the area is ever added to the list. Reading the option's numbers, and writing that middle as text, are only tested.
- The area and its margin take in every cell within `--smooth` plus `--radius` of a cell whose middle is in the area. That this gives the area the same trees as the whole estate does is only tested.
- Of the points that have been read, cropping keeps just those in the area or its margin, each once and unchanged.

**The warnings** (src/coverage.stet, src/block.stet, src/main.stet). Adding up the tiles and the blocks, and deciding from the totals whether to warn, are only tested.
- The cells of a tile that count toward the sparse warning are just those whose middles are in the area, or all of them if there's none.
- Of those, the ones with points are counted exactly. So are the ones that also have points just to their east, both inside the tile and across its border.
- A block of points is said to have a low one just if one of them is under 2.00 m, once it's rounded.
- No warning is given until the whole list has been saved or printed.

**Before the first pass** (src/scan.stet, src/main.stet):
- If the file doesn't change meanwhile, a text scan is read only if it's empty or ends with a line break, and such a scan is never called cut short.
- The scan isn't read until a spill file has been made. That it's made in the `--spill` folder is only tested.

**The plan for memory** (src/budget.stet). That the program follows this plan, and so stays within `--memory`, is only tested.
- The second pass's shares of memory, with fixed allowances for everything else, add up to no more than the limit. Dividing what the workers leave never crashes, and points and trees always get some room.
- The plan for finding the ground fits in the limit too, with the same kind of allowances. The plan for the later passes takes the ground off the limit, and still has room for one worker. It may not have room for the scan's tiles, and then the scan is refused.

## What's checked on every run
If one of these fails, the run stops and lists nothing.
- As many points were put in rasters as were counted, and no tile got more or fewer than its count. No point is above the tallest that the first pass saw, which packing relies on.
- The scan kept its size and modification time, and every pass read the same points, judging by a 32-bit checksum.
- Neighbors are mutual. A worker only finishes a job that was handed out, and has first written out the points that it spilled, or fetched the ones that were waiting.
- A tile's own raster and shortlist are only read after they're made and before they're freed, and nothing is still held at the end.

## What's only tested
Besides what's named above:
- The list matches a plain version that processes the whole estate at once (src/model.tests), and a tree on a border appears exactly once. That's tried with ties, gaps, several tile sizes, spilling and different orders of the workers.
- With `--elevations`, the list matches the plain version's too. An estate 5 km wide is listed at 64M in under ten times as long as its heights (slow/estate.sh, which has to be run by hand).
- With `--area`, the list is the whole list's lines in that area, and the errors and the warnings are the whole scan's, apart from the one for a sparse scan. A 500 m square of the shuffled estate spills under 100 MB at 64M, and takes no longer than the whole (slow/area.sh, which has to be run by hand).
- The warnings match the plain version's, whatever the order of the points, the tile size, the threads and the memory limit. test/sparse.sh checks the table of sparse scans.
- A LAS file is read just if it ends with its last part, and joined ones are refused if a later one has points. Only the file's size, its records' headers and its spare bytes are looked at. So a file that was cut, and then had just as many bytes added as it lost, isn't noticed.
- The bins, the pool, the spill files and the stores of rasters and trees give back what they were given, and the list is written as plain code would write it.
- The process really stays within its memory limit (test/memory.sh).
- A malformed scan, one that's changed or cut short during the run, or a failing read or write gives an error, and a saved list is complete or absent. Earlier damage that leaves a scan well formed, such as zeroed LAS records, isn't noticed.
- A text scan is refused if its first line names the columns out of order, and any other names leave its points as they are. An empty field between tabs is refused before the third number, and counts as a column among the names.
- LAS is read correctly. The files were laid out by hand or made by `plant`, and none came from a real scanner.
