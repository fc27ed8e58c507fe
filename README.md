# treetops

Lists the trees in an unsorted aerial scan of a forest, with their heights. The scan can be far larger than the computer's memory.

    stet build -o tmp/treetops
    tmp/treetops plant -o tmp/estate.las     # a made-up square kilometer of pines, in 280 MB
    tmp/treetops find tmp/estate.las --memory 32M --stats -o tmp/trees.csv
    head -3 tmp/trees.csv

The list is in meters, from south to north and then from west to east:

    x,y,height
    512000.250,6710000.250,17.55
    512003.750,6710000.250,18.47

A scan is an uncompressed LAS file (1.0 to 1.4), or text with a line of `x y height` for each point. It has to be in meters, with **heights measured from the ground**. It's read twice, so it can't be a pipe.

A text scan has to end with a line break (LF or CR LF) unless it's empty, and is otherwise refused, since it may have been cut short. A cut right after a line break, or one that leaves nothing, can't be noticed.

Its first three columns have to be x, y and height, and are never reordered. A first line with no digits is taken for the columns' names, and is checked. **A `#` before the line skips the check.**
- The line is split at commas if it has one, and an empty name counts as a column. Otherwise it's split at blanks, and a word that begins with `(` or `[` doesn't count.
- A name is its first run of ASCII letters, in any case, so `"X"`, `//X` and `X (m)` are all `x`.
- Column 1's names are `x` and `easting`, column 2's are `y` and `northing`, and column 3's are `z`, `height` and `elevation`. Other names mean nothing.
- The scan is refused if the line has one of a column's names, but that column holds none of them. So `id,x,y,z` and `,x,y,z` are refused, while `x,y,height,z` and `a,b,c` are read.

| Option of `find` | Default | Meaning |
|-|-|-|
| `-o`, `--out FILE` | print it | Where to save the list |
| `-m`, `--memory SIZE` | 256M | The most memory for the whole process. It can be as low as 12M |
| `--spill FOLDER` | `$TMPDIR` or /tmp | Where to put what doesn't fit. Choose a real disk if /tmp is in memory |
| `-j`, `--threads N` | every core | The most cores to use |
| `--cell METERS` | 0.5 | The width of a cell. Raise it for a sparse scan, so that most cells get a point |
| `--smooth CELLS` | 1 | The radius of the smoothing |
| `--radius CELLS` | 2 | A treetop is the highest place within this distance |
| `--min-height METERS` | 2 | Shorter trees are left out |
| `--tile CELLS` | 256 | The width of a tile, a power of two. It never changes the list |
| `--stats` | | Report on the run, to standard error |

It exits with 1 for a bad scan or a failing disk, and with 2 for options that can't work, such as too little memory.

## What counts as a tree
1. A cell's height is that of its highest point. A cell with no points is ignored throughout.
2. Each cell is smoothed to a weighted mean of the square within `--smooth` of it.
3. A cell is a treetop if it's the highest smoothed cell in the circle within `--radius` of it. A tie goes to the cell further south, and then further west.
4. The tree is listed at the middle of that cell, with the height of the highest point in its smoothing square.

So a short pine right beside a taller crown can be missed. On the made-up estate that's 3.5% of them, or 0.1% with `--cell 0.25 --smooth 2 --radius 3`.

## How it works
The first pass counts the points in each tile (src/census.stet). In the second, every worker takes whichever job is ready, and only reads more of the scan when no tile is (src/pipeline.stet, src/board.stet). src/schedule.stet decides when that is. A tile's neighbors are itself and those of the eight around it that have points.

| A tile is | As soon as |
|-|-|
| sealed, and its raster completed | as many points have been binned into it as were counted |
| smoothed, and cut down to its edges and a shortlist of its own highest cells | its neighbors have their rasters |
| searched for treetops, by checking that shortlist against the neighbors' edges | its neighbors are smoothed |
| freed | its neighbors are searched, which takes its reference count to zero |

Both passes read the scan with vectors, a block of points at a time (src/las.stet, src/shapes.stet, src/locator.stet), and leave any point that's in doubt to plain code. Points in the order of a flight go straight into rasters. Scattered ones go into a bin for each group of tiles (src/binning.stet).

src/budget.stet gives unfinished tiles, waiting rasters and found trees each a fixed share of the memory, and each spills to files of its own. A spilled point takes about 4 bytes.

On four cores with AVX-512, with the scan in the system's cache:

| Scan | Points | Time | Peak memory | With `--memory 64M` | Spilled |
|-|-|-|-|-|-|
| `plant --width 5000`, 7 GB | 350 million | 1.3 s | 29M | 1.3 s, 27M | only trees |
| `plant --width 5000 --shuffled`, 7 GB | 350 million | 2.1 s | 43M | 2.2 s, 34M | 1.4 GB |
| text, 2.9 GB | 100 million | 0.8 s | 27M | 0.8 s, 27M | only trees |
| shuffled text, 2.9 GB | 100 million | 1.0 s | 25M | 1.1 s, 25M | 0.4 GB |

A shuffled scan of 28 GB, which had to come from the disk, took 37 s and 79M.

Two things take several times as long: text with exponents or more than seven decimals, and points that are more than about 120 tiles from the middle of the scan. With the default options that's 15 km, and it's less with a low memory limit. A `--radius` in the hundreds is slower still.

## What's proved
Each stage is proved by itself, for calls that return. That the stages together give the whole estate's list is only tested. The claims are beside the code, and the longer lemmas are in src/proofs/.

**When tiles are worked on,** in any order of events (src/census.stet, src/schedule.stet, src/board.stet):
- A tile's neighbors are just the counted tiles that it touches, each in its true direction, so an empty tile is never waited for. Counting the points is only tested.
- A tile is sealed exactly when all of its counted points have been reported.
- It's released for smoothing, and later for searching, as soon as all of its neighbors are ready and never before. Each released job is queued until one worker has it, and no second worker gets it.
- A worker is only told to read on, wait or stop if no tile's job is ready. If it's told to stop and all the points came, every tile has been searched. Waking a worker that waits is only tested.
- A tile's edges are cut only after it's sealed and its group's samples have then been taken from memory and from the spill files, even if it was sealed while its group was being gridded. Nothing is merged into its raster afterward. That no sample is lost on the way is checked on every run.
- Its edges are kept until all of its neighbors have been searched, and are freed then.
- A worker starts one spill for its whole run, and each write of it begins where the last one ended. Reading it back is only tested.

**What's found in a tile** (src/raster.stet, src/smoothing.stet, src/peaks.stet):
- A tile's edges have every cell that's in a neighbor's margin, and pasting them puts each in its place and changes no other. Storing them in between, and reading a stored raster's rows to cut them, are only tested.
- Each smoothed cell is exactly its weighted mean, rounded down. No sum overflows, and just the empty cells stay empty.
- The shortlist and the check against the neighbors' edges together find just the trees that one search of the whole circle would, each once, in order and with its height.
- Of any two cells, exactly one outranks the other, even if they tie. If two tiles see the same two cells within `--radius` of each other, they don't both take theirs for a treetop.

**The fast arithmetic** (src/las.stet, src/shapes.stet, src/locator.stet, src/packing.stet):
- If a LAS file counts in whole millimeters, the integer way to measure a number gives the millimeter that's nearest to its float, or leaves it to plain code. A row of records is read from the right fields, and any that's withheld or noise is left to plain code too. Which bits mark such a record, other scales, and choosing between the ways are only tested.
- Once a text line's digits are in their columns, they become the nearest millimeters, or the line is left to plain code. Recognizing a line's shape, and which digit goes to which column, are only tested.
- Each point of a block gets the tile and cell that plain division gives, or is listed once as a stray. No two tiles in the frame have the same key.
- A packed sample comes back with the same tile, cell and height, and gridding some samples leaves each cell at the highest. Routing a sample to its group's bin is only tested.

**Before the first pass** (src/scan.stet, src/main.stet):
- If the file doesn't change meanwhile, a text scan is read only if it's empty or ends with a line break, and such a scan is never called cut short. Reading its lines is only tested.
- The scan isn't read until a spill file has been made. That it's made in the `--spill` folder is only tested.

**Memory** (src/budget.stet):
- The shares, including the workers' bins and with fixed allowances for everything else, add up to no more than the limit. Working them out never panics, and the bins, the pool and the trees always get some room. Keeping within the shares and the allowances is only tested.

## What's checked on every run
If one of these fails, the run stops and lists nothing.
- As many points were put in rasters as were counted, and no tile got more or fewer than its count. No point is above the tallest that the first pass saw, which packing relies on.
- The scan kept its size and modification time, and both passes read the same points, judging by a 32-bit checksum.
- Neighbors are mutual. A worker only finishes a job that was handed out, and has first flushed its spill or taken its group's samples.
- A tile's own raster and shortlist are only read after they're made and before they're freed, and nothing is still held at the end.

## What's only tested
Besides what's named above:
- The list matches a plain version that processes the whole estate at once (src/model.tests), and a tree on a border appears exactly once. That's tried with ties, gaps, several tile sizes, spilling and different orders of the workers.
- The bins, the pool, the spill files and the stores of rasters and trees give back what they were given, and the list is written as plain code would write it.
- The process really stays within its memory limit (test/memory.sh).
- A malformed scan, one that's changed or cut short during the run, or a failing read or write gives an error, and a saved list is complete or absent. Earlier damage that leaves a scan well formed, such as zeroed LAS records, isn't noticed.
- A text scan is refused if its first line names the columns out of order, and any other names leave its points as they are.
- LAS is read correctly. The files were laid out by hand or made by `plant`, and none came from a real scanner.
