# treetops

treetops lists the trees in an aerial laser scan of a forest, with their positions and heights. The scan's points can be in any order, and the scan can be far larger than the computer's memory.

## Listing the trees
These commands build the program, make up a scan of a square kilometer of pines (280 MB), and list its trees.

    stet build -o tmp/treetops
    tmp/treetops plant -o tmp/estate.las
    tmp/treetops find tmp/estate.las -o tmp/trees.csv
    head -3 tmp/trees.csv

The list is in meters, and runs from south to north and then from west to east.

    x,y,height
    512000.250,6710000.250,17.55
    512003.750,6710000.250,18.47

Your own scan can be an uncompressed LAS file (1.0 to 1.4), or text with a line of `x y height` for each point. It has to be in meters, with **heights measured from the ground**. If it has elevations above sea level, add `--elevations`.

`plant` also takes `--width METERS` and `--shuffled`. Take care with `plant -o`, which replaces an existing file, even a real scan.

## Options
| Option of `find` | Default | Meaning |
|-|-|-|
| `-o`, `--out FILE` | print it | Where to save the list |
| `--area WEST,SOUTH,EAST,NORTH` | the whole scan | List only the trees in this rectangle |
| `-m`, `--memory SIZE` | 256M | The most memory for the whole process. It can be as low as 12M |
| `--spill FOLDER` | `$TMPDIR` or /tmp | Where to put what doesn't fit. Choose a real disk if /tmp is in memory |
| `-j`, `--threads N` | every core | The most cores to use |
| `--cell METERS` | 0.5 | The width of a cell. Raise it for a sparse scan, so that most cells get a point |
| `--smooth CELLS` | 1 | The radius of the smoothing |
| `--radius CELLS` | 2 | A treetop is the highest place within this distance |
| `--min-height METERS` | 2 | Shorter trees are left out |
| `--tile CELLS` | 256 | The width of a tile, a power of two. It never changes the list |
| `--elevations` | | The scan has elevations above sea level, so work out the ground |
| `--patch CELLS` | 8 | With `--elevations`, the width of a patch of ground, from 1 to 256 |
| `--stats` | | Report on the run, to standard error |

The command exits with 1 for a bad scan or a failing disk, and with 2 for options that can't work, such as too little memory.

## What counts as a tree
1. A cell's height is that of its highest point. A cell with no points is ignored throughout.
2. Each cell is smoothed to a weighted mean of the square within `--smooth` of it.
3. A cell is a treetop if it's the highest smoothed cell in the circle within `--radius` of it. A tie goes to the cell further south, and then further west.
4. The tree is listed at the middle of that cell, with the height of the highest point in its smoothing square.

So a short pine right beside a taller crown can be missed. On the made-up estate that's 3.5% of them, or 0.1% with `--cell 0.25 --smooth 2 --radius 3`.

LAS points are always left out if they're withheld, or classed as noise (7 and 18) or as buildings, wires, pylons or bridges (6 and 13 to 17). **Unclassed buildings and birds are still listed,** and text has no classes.

## Listing one area
    tmp/treetops find tmp/estate.las --area 512100,6710100,512300,6710250

This gives just the lines of the whole list whose positions are in the rectangle. Its west and south sides are in, and its east and north sides are out. The numbers are in meters, each with at most three decimals and within 1e9 of zero. West has to be less than east, and south less than north.

If `--area` is given twice, only the last counts. An area with no trees gives just the header, and **one that misses the scan gets no warning.**

Only the area and a margin of `--smooth` plus `--radius` cells are worked on, so the rest isn't spilled, and its tiles need no room. The whole scan is still read and checked, and gives the same errors and warnings, apart from the one for a sparse scan. With `--elevations`, the whole scan's ground is still found and held. `--stats` counts the listed trees, the tiles that were worked on, and all of the scan's points.

## Scans of elevations
With `--elevations`, each point's third value is an elevation, and the ground comes from the scan itself. An elevation below -500 m or above 9,000 m fails the run.

    printf '1.5 1.5 100\n6.5 1.5 102\n3.9 2.1 120.003\n1.5 6.5 101\n6.5 6.5 105\n' > tmp/hill.xyz
    tmp/treetops find tmp/hill.xyz --elevations --cell 1 --patch 4     # lists 3.500,2.500,19.04

1. The map is divided into square patches, `--patch` cells wide and counted from the origin.
2. Elevations are rounded to the nearest millimeter, and a half goes up. Points that are withheld or left out for their class don't count.
3. If any remaining point in the scan is classed as ground (LAS class 2), a patch's level is the mean elevation of its ground points. A patch with none has no level.
4. Otherwise, as with all text, a patch's level is the elevation of its lowest point. A patch with no points has no level.
5. A cell's ground is the weighted mean of the patches' levels. With the patch's width `w`, and the distances `dx` and `dy` between its middle and the cell's exact middle, its weight is `(w - dx) * (w - dy)`. Patches that are `w` or more away along either axis, or have no level, don't count.
6. Both means are rounded down to the millimeter, also below sea level.

A point's height is its elevation less its cell's ground. As in any scan, a height below zero counts as ground, and one that's over 600 m either way fails the run. A cell for which no patch counts, as on a lake or a wide roof, has no ground and is empty. A warning then says how many points were left out, and a larger `--patch` reaches further.

**Bare ground can be listed as short trees.** That happens at a rock face, even if it's classed as ground, and on an unclassed slope of 45°.

**Lowest points are only a guess at the ground,** so use a classed scan if you can.
- One false low point spoils the ground around it. The points `0.2 0.2 100`, `1.2 1.2 120` and `2.2 2.2 0` list trees of 100 and 120 m.
- Trees on a slope come out too tall, by about half the fall across a patch. That's 0.6 m for the default 4 m on a slope of 30%. A smaller `--patch` lessens it.
- Trees come out too short in a patch where no pulse reached the ground. A larger `--patch` makes that rarer.

The ground counts toward `--memory`, and can't be spilled. If there's no room for it, the command exits with 2, and you can raise `--memory` or `--patch`. It takes up to 1.7 KB for each square of 8 by 8 patches that has a point. With the default options on four cores, that allows about 1.6 square kilometers at 12M, 30 at 64M and 150 at 256M.

## Warnings
A warning is one line on standard error, and is only given when the run succeeds. It changes neither the list nor the exit code. **It's only a guess:** a list that gets one may be right, and one that gets none may be wrong.

**The scan may have elevations** if it has points, and none has a height under 2.00 m once it's rounded. This goes by the whole scan, even with `--area`, and isn't given with `--elevations`. One low stray hides it, and so does land that goes down to the sea.

**The scan is sparse** if at least 100 cells have points, and more than a quarter of those have an empty cell just to their east. Gaps break a crown into pieces, and each piece is listed as a tree. With `--area`, only the cells whose middles are in it count, though the cell to the east may be outside.

The made-up square kilometer has 16 points to a square meter, and lists 53,340 of its 55,000 or so pines, which are 4 m apart. The table shows what it lists when it's thinned at random. A false tree is a further one on a pine that's already listed.

| Points to a square meter | Options | Trees | False ones | Warning |
|-|-|-:|-:|-|
| 4 | the defaults | 62,903 | 8,645 | yes |
| 4 | `--cell 0.6` | 52,626 | 1,360 | no |
| 2 | the defaults | 120,122 | 65,097 | yes |
| 2 | `--cell 0.85 --smooth 0` | 45,496 | 1,721 | no |
| 2 | `--radius 3` | 55,039 | 3,600 | yes |
| 1 | the defaults | 181,659 | 126,438 | yes |
| 1 | `--cell 1.5 --smooth 0 --radius 1` | 51,588 | 9,212 | no |
| 1 | `--radius 4` | 48,059 | 2,368 | yes |

`--smooth` and `--radius` count cells, so lower them as you raise `--cell`, or neighboring pines merge. At 2 points or fewer, a larger `--radius` finds more of them than a larger `--cell` does, though the warning stays.

## Which scans are refused
A scan is read more than once, so it can't be a pipe. A compressed scan (LAZ) has to be converted to LAS first.

**A LAS file** has to end where its last part does, which is its points, or the extended or waveform records that its header declares. So LAS files can't be joined with `cat`. Fewer spare bytes than one point's record still pass, unless they hold another LAS file with points.

**A text scan** has to end with a line break (LF or CR LF), unless it's empty. Further columns, blank lines and lines that begin with `#` are ignored.

Tabs can't be used to indent or align the first three columns. Where a line is split at blanks, a tab marks an empty field if only spaces, or nothing, come between it and the line's start or the tab before. A line with an empty field before its third number is refused.

The first three columns have to be x, y and height, and are never reordered. A first line with no digits is taken for the columns' names and checked, unless it begins with `#`.
- The line is split at commas if it has one, and an empty name counts as a column. Otherwise it's split at blanks, an empty field that a tab marks counts as a column, and a word that begins with `(` or `[` doesn't count.
- A name is its first run of ASCII letters, in any case, so `"X"`, `//X` and `X (m)` are all `x`.
- Column 1's names are `x` and `easting`, column 2's are `y` and `northing`, and column 3's are `z`, `height` and `elevation`. Other names mean nothing.
- The scan is refused if the line has one of a column's names, but that column holds none of them. So `id,x,y,z` and `,x,y,z` are refused, while `x,y,height,z` and `a,b,c` are read.

Some damage can't be noticed. That includes text that's cut right after a line break or cut to nothing, LAS records that have been zeroed, and a LAS file that was cut and then had just as many bytes added.

## Speed
These times are for four cores with AVX-512, with the scan in the system's cache.

| Scan | Points | Time | Peak memory | With `--memory 64M` | Spilled |
|-|-|-|-|-|-|
| `plant --width 5000`, 7 GB | 350 million | 1.3 s | 29M | 1.3 s, 27M | only trees |
| `plant --width 5000 --shuffled`, 7 GB | 350 million | 2.1 s | 43M | 2.2 s, 34M | 1.4 GB |
| text, 2.9 GB | 100 million | 0.8 s | 27M | 0.8 s, 27M | only trees |
| shuffled text, 2.9 GB | 100 million | 1.0 s | 25M | 1.1 s, 25M | 0.4 GB |

A shuffled scan of 28 GB, which had to come from the disk, took 37 s and 79M.

With `--area` and `--memory 64M`, a 500 m square of the shuffled estate takes half as long as the whole and 15M, and spills 16 MB. An area that covers nearly all of the scan takes about a tenth longer than no `--area`.

With `--elevations --memory 64M`, the estate that's 5 km wide takes about 6 s, or 12 s if it's shuffled, and 39M. An area saves little of that time. Text takes up to five times as long as it does with heights.

Some inputs are slower.
- Text with eastings of eight digits takes about eight times as long.
- Text with exponents or more than seven decimals takes several times as long.
- So do points that are more than about 120 tiles from the middle of the scan. With the default options that's 15 km, and it's less with a low memory limit.
- A `--radius` in the hundreds is slower still.

## How it works
The scan is read in two passes, or in three with `--elevations`.
1. The survey, which only a scan of elevations has, works out the ground (src/survey.stet). The other passes subtract it as they read.
2. The census counts the points in each tile (src/census.stet).
3. In the last pass, every worker takes whichever job is ready, and only reads more of the scan when no tile is (src/pipeline.stet, src/board.stet, src/schedule.stet).

A tile's neighbors are itself and those of the eight around it that have points.

| A tile is | As soon as |
|-|-|
| sealed, and its raster completed | as many points have been binned into it as were counted |
| smoothed, and cut down to its edges and a shortlist of its own highest cells | its neighbors have their rasters |
| searched for treetops, by checking that shortlist against the neighbors' edges | its neighbors are smoothed |
| freed | its neighbors are searched, which takes its reference count to zero |

Every pass reads a block of points at a time through src/scan.stet, which also crops them to any area and its margin. Fast readers use vectors, and leave any point that's in doubt to plain code (src/las.stet, src/xyz.stet, src/shapes.stet).

src/budget.stet gives unfinished tiles, waiting rasters and found trees each a fixed share of the memory, and each spills to files of its own. A spilled point takes about 4 bytes.

## What's proved
Single steps are proved, and the program as a whole isn't. Each rule says what a step does when it finishes, given the right data, so it doesn't rule out a crash or a hang. The claims are beside the code, and the longer lemmas are in src/proofs/.

- **The order of work.** A tile waits for just the counted tiles that it touches, so never for an empty one. It's sealed exactly when its counted points have been reported. It's released for smoothing, and then for searching, as soon as its neighbors are ready and never before, and each job goes to one worker. No worker is told to read on, wait or stop while a tile's job is ready.
- **A tile's edges.** They're only copied for its neighbors once its waiting points have been fetched. They have every cell that the neighbors need, each goes to the right place, and they're freed just when all the neighbors have been searched.
- **Treetops.** Each smoothed cell is exactly its weighted mean, rounded down. Searching a tile and then its neighbors' edges finds just the trees that one search of both would, each once. If two tiles see the same two cells within `--radius` of each other, they don't both take theirs for a treetop, even in a tie.
- **The fast arithmetic.** A number that a fast reader takes is given its nearest millimeter, if it's from a LAS file that counts in whole millimeters, or from the digits that were picked out of a line. A point gets the tile, patch and cell that it lies in, and keeps its tile, cell and height when it's packed.
- **The ground.** Plain code accepts an elevation just if it's in range, and rounds it as described. A patch's level follows the rule in any order of its points. Given the nine levels around it, a cell's ground is exactly their weighted mean, rounded down, and raising all nine raises it by just as much.
- **An area.** No tree whose cell's middle is outside the area is added to the list. The margin has every cell within `--smooth` plus `--radius`, and cropping keeps just the points in the area or its margin.
- **The warnings.** Each tile's cells and gaps are counted exactly, and a block is said to have a low point just if it has one. No warning comes before the whole list has been written.
- **Opening a scan.** If it doesn't change meanwhile, a text scan is read only if it's empty or ends with a line break. No scan is read until a spill file has been made.
- **The plans for memory.** The survey's plan and the last pass's shares each fit in the limit, with fixed allowances for everything else.

## What's checked on every run
If one of these fails, the run stops and lists nothing.
- As many points were put in rasters as were counted, and no tile got more or fewer than its count. No point is above the tallest that the census saw, which packing relies on.
- The scan kept its size and modification time, and every pass read the same points, judging by a 32-bit checksum.
- Neighbors are mutual. A worker only finishes a job that was handed out, and has first written out the points that it spilled, or fetched the ones that were waiting.
- A tile's own raster and shortlist are only read after they're made and before they're freed, and nothing is still held at the end.

## What's only tested
Everything else rests on tests, many of which compare the program with a plain version that processes the whole estate at once (src/model.tests).

- **The whole list.** It matches the plain version's, with and without `--elevations` and `--area`, and a tree on a border appears exactly once. That's tried with ties, gaps, several tile sizes, spilling and different orders of the workers.
- **Reading a scan.** This covers LAS headers and endings, other LAS scales, which bits mark a point's class, picking out a line's digits, the columns' names, tabs, the plain readers and the options. No LAS file came from a real scanner.
- **Moving data between the steps.** This covers counting and binning the points, waking a worker, cutting a tile's edges, storing and spilling, and writing the list as text.
- **The ground of a whole scan.** This covers adding each point to its patch, telling whether a scan is classed, fetching the levels and subtracting the ground. Raising a scan doesn't change its list.
- **Whether to warn.** The warnings match the plain version's, however the work is divided. test/sparse.sh checks the table of sparse scans.
- **Failures.** A malformed scan, one that changes during the run, or a failing read or write gives an error. A saved list is complete or absent.
- **Memory and speed.** The process really stays within `--memory` (test/memory.sh). The scripts in slow/, which have to be run by hand, time `--elevations` and `--area` on an estate 5 km wide.
