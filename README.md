# treetops

Lists the trees in an unsorted aerial scan of a forest, with their heights. The scan can be far larger than the computer's memory.

    stet build -o tmp/treetops
    tmp/treetops plant -o tmp/estate.las     # a made-up square kilometer of pines, in 280 MB
    tmp/treetops find tmp/estate.las --memory 32M --stats -o tmp/trees.csv
    head -3 tmp/trees.csv

The list is in meters, from south to north and then from west to east:

    x,y,height
    512000.250,6710000.250,17.55
    512003.750,6710000.250,18.47

A scan is an uncompressed LAS file (1.0 to 1.4), or text with a line of `x y height` for each point. It has to be in meters, with **heights measured from the ground**. It's read twice, so it can't be a pipe.

| Option of `find` | Default | Meaning |
|-|-|-|
| `-o`, `--out FILE` | print it | Where to save the list |
| `-m`, `--memory SIZE` | 256M | The most memory for the whole process. It can be as low as 12M |
| `--spill FOLDER` | `$TMPDIR` or /tmp | Where to put what doesn't fit. Choose a real disk if /tmp is in memory |
| `-j`, `--threads N` | every core | The most cores to use |
| `--cell METERS` | 0.5 | The width of a cell. Raise it for a sparse scan, so that most cells get a point |
| `--smooth CELLS` | 1 | The radius of the smoothing |
| `--radius CELLS` | 2 | A treetop is the highest place within this distance |
| `--min-height METERS` | 2 | Shorter trees are left out |
| `--tile CELLS` | 256 | The width of a tile, a power of two. It never changes the list |
| `--stats` | | Report on the run, to standard error |

It exits with 1 for a bad scan or a failing disk, and with 2 for options that can't work, such as too little memory.

## What counts as a tree
1. A cell's height is that of its highest point. A cell with no points is ignored throughout.
2. Each cell is smoothed to a weighted mean of the square within `--smooth` of it.
3. A cell is a treetop if it's the highest smoothed cell in the circle within `--radius` of it. A tie goes to the cell further south, and then further west.
4. The tree is listed at the middle of that cell, with the height of the highest point in its smoothing square.

So a short pine right beside a taller crown can be missed. On the made-up estate that's 3.5% of them, or 0.1% with `--cell 0.25 --smooth 2 --radius 3`.

## How it works
The first pass counts the points in each tile (src/census.stet). In the second, every worker takes whichever job is ready, and only reads more of the scan when no tile is (src/pipeline.stet, src/board.stet). src/schedule.stet decides when that is. A tile's neighbors are itself and those of the eight around it that have points.

| A tile is | As soon as |
|-|-|
| sealed, and its raster completed | as many points have been binned into it as were counted |
| smoothed, and cut down to its edges and a shortlist of its own highest cells | its neighbors have their rasters |
| searched for treetops, by checking that shortlist against the neighbors' edges | its neighbors are smoothed |
| freed | its neighbors are searched, which takes its reference count to zero |

Both passes read the scan with vectors, a block of points at a time (src/las.stet, src/shapes.stet, src/locator.stet), and leave any point that's in doubt to plain code. Points in the order of a flight go straight into rasters. Scattered ones go into a bin for each group of tiles (src/binning.stet).

src/budget.stet gives unfinished tiles, waiting rasters and found trees each a fixed share of the memory, and each spills to files of its own. A spilled point takes about 4 bytes.

On four cores with AVX-512, with the scan in the system's cache:

| Scan | Points | Time | Peak memory | With `--memory 64M` | Spilled |
|-|-|-|-|-|-|
| `plant --width 5000`, 7 GB | 350 million | 1.3 s | 29M | 1.3 s, 27M | only trees |
| `plant --width 5000 --shuffled`, 7 GB | 350 million | 2.1 s | 43M | 2.2 s, 34M | 1.4 GB |
| text, 2.9 GB | 100 million | 0.8 s | 27M | 0.8 s, 27M | only trees |
| shuffled text, 2.9 GB | 100 million | 1.0 s | 25M | 1.1 s, 25M | 0.4 GB |

A shuffled scan of 28 GB, which had to come from the disk, took 37 s and 79M.

Two things take several times as long: text with exponents or more than seven decimals, and points that are more than about 120 tiles from the middle of the scan. With the default options that's 15 km, and it's less with a low memory limit.

## What's proved
The first four are about the schedule, in any order of events.
- A tile is sealed exactly when all of its counted points have arrived.
- A tile is released for smoothing, and later for searching, as soon as all of its neighbors are ready and never before.
- A tile is named for freeing exactly when the last tile that needs it has been searched.
- No tile is left waiting: once all the points have arrived and no job is outstanding, every tile has been searched.
- Of any two cells, exactly one outranks the other, even if they tie.
- The shares of memory, with fixed allowances for everything else, add up to no more than the limit. Keeping within the allowances is only tested.

## What's only tested
- The list matches a plain version that processes the whole estate at once (src/model.tests), and a tree on a border appears exactly once. That's tried with ties, gaps, several tile sizes, spilling and different orders of the workers.
- The schedule is given the right neighbors, so empty tiles hold nothing up. Its test for "all neighbors are ready", which its claims share, is right, and the workers do what it says.
- The vector code for LAS, text, locating points, smoothing and writing the list agrees with plain versions.
- The process really stays within its memory limit (test/memory.sh).
- A damaged or changed scan, or a failing disk, gives an error, and a saved list is complete or absent.
- LAS is read correctly. The files were laid out by hand or made by `plant`, and none came from a real scanner.

Every run also checks that neighbors are mutual, that no raster is read before it's made or after it's freed, and that all are freed by the end.
