# Reviews

## 2027-01-09, a second look (4505d78)
**One bug found.**

### Bug: two LAS 1.4 files joined with `cat` give only the first one's trees, with no warning
`find` takes one scan, and text scans can be joined, so someone with an estate in several files may try it. This makes two files, each with one pine, and its projection in an extended record after the points:

```python
import struct
for name, mm in ("a.las", 1200), ("b.las", 50200):
    head = bytearray(b"LASF".ljust(375, b"\0"))
    struct.pack_into("<H16xBB", head, 6, 16, 1, 4)
    struct.pack_into("<HIIBH", head, 94, 375, 375, 0, 6, 30)
    struct.pack_into("<3d", head, 131, 0.001, 0.001, 0.001)
    struct.pack_into("<QIQ", head, 235, 405, 1, 1)
    point = struct.pack("<3i18x", mm, mm, 20000)
    projection = struct.pack("<H16sHQ32x", 0, b"LASF_Projection", 2112, 8) + b"PROJCS[]"
    open(name, "wb").write(head + point + projection)
```

- **Input:** `cat a.las b.las > both.las`, and then `treetops find both.las`.
- **Right answer:** exit 1 and no list. NOTES.md says that a file with more records than its header says is refused, and its rule 7 says that a malformed scan never gives a list that passes for complete. The same join is refused if the files have no extended record.
- **What it did:** exit 0 and nothing on standard error, with only `1.250,1.250,20.00`. The pine that `b.las` gives alone, `50.250,50.250,20.00`, is missing. The two halves of `plant`'s estate, saved and joined this way, list 26,733 of its 53,340 trees. So do halves whose headers have no extended records, but give the end of the points as the place where they'd start.

### What was tried, with the built program
- 153 scans of 0.3 to 3 million points, in about 1,800 runs, against a separate model. They were text and LAS, sorted by x, y or height, in strips, in chunks and shuffled, with tiles from 1 to 256, `--elevations`, `--area`, limits from 7M to 512M and up to 200 cores allowed. Each gave the model's list and count of left-out points, or (510 runs) was refused for lack of memory. None went over its limit.
- About 110,000 text scans with a byte or a line damaged, including lines at the length limit and across the borders of reads. Each gave the model's list, or an error for the right line. Ten were refused for a vertical tab, which only the model took for a blank.
- Both of those were shared among the plain build, one with `--no-avx512` and one with `--dev`.
- A LAS file with over 2^32 points, and a 3 km estate in up to 7.9 million tiles, or with `--smooth 15 --radius 256` at 12M.
- A reader of the list that stalls for 200 s, a run that's suspended for 130 s, signals, closed standard streams, too few file descriptors, and odd paths and values of `$TMPDIR`.

### For the owner to decide
These are besides the seven in the review below. The rules allow each, but each misleads, with exit 0 and no warning. The likeliest to hurt come first.
1. **A sparse scan lists far too many trees.** `plant`'s estate has 16 points to a square meter, and gives 53,340 trees. Thinned at random to 4, 2 and 1, it gives 62,852, 119,636 and 181,165. README.md says to raise `--cell`, but with `--cell 1` the last gives 37,442. Should there be a warning when many cells are empty?
2. **With `--elevations`, bare ground can be listed as trees.** A hectare with a 6 m rock face, and with every point classed as ground, lists 26 trees of up to 2.86 m. A bare, unclassed hectare that slopes at 45° lists 1,357.
3. **A LAS file whose second half is zeros,** as an unfinished download can be, lists 26,733 of the 53,340 trees. README.md names this gap.
4. **With `--area` given twice, only the last counts.** Someone who asks for two compartments gets one.

Smaller things:
- `plant -o` replaces an existing file, even a real scan.
- Text whose eastings have eight digits, such as 32512000 with a zone's prefix, takes about eight times as long. README.md's list of slow inputs doesn't have it.
- A sparse scan with small cells can spill far more than its own size, as NOTES.md implies. One of 17 MB spilled 358 MB with `--cell 0.05` at 64M.

## 2027-01-09, after `--area` (ffb8302)
**No bug found.**

### What was tried, with the built program
- About 25,000 small random scans, against a separate model written from README.md and NOTES.md. Every list and every count of left-out points matched. They covered LAS 1.0 to 1.4 in all 11 formats with odd scales and offsets, text in many layouts, ties, half millimeters, distant woods, cells from 1 mm to 1e9 m, `--elevations`, and areas whose sides are on a cell's middle or 1 mm from it.
- About 1,000 runs on 14 scans of 8 or 9 million points (shuffled, flown, flown twice, clumped, a long corridor), at 12M to 100M with 1 to 64 workers allowed, a quarter of them with `--area`. Each gave the list that 4G gives, or was refused for lack of room. None went over its limit, and nor did 27 searches for the least limit that a scan's tiles or ground allow.
- The shuffled 5 km estate. A 500 m square spills 16 MB, even at 12M, and the whole list is the same at 12M as at 64M.
- 5,000 damaged LAS files, and odd numbers in scans, `--area` and `--memory`. Nothing panicked. A bad line outside the area gives the same error as without it.
- A scan that's cut, added to, overwritten, replaced or removed during the run, and writes that fail. Each gave an error or the original's whole list, and a failed run left the old `--out` file as it was.
- Pipes, links, `--out` naming the scan, a scan joined to itself, and a list read back as a scan.

### For the owner to decide
README.md or NOTES.md allows each of these. But each gives a misleading list, with exit 0 and no warning. The likeliest to hurt come first.
1. **Elevations under 600 m, without `--elevations`.** `0.2 0.2 100` and `1.2 1.2 120` list trees of 100 and 120 m, where the option gives one of 20 m. Should a scan with no point near the ground get a warning?
2. **One false low point, with `--elevations` and no classes.** Adding the no-data point `2.2 2.2 0` to that scan also gives trees of 100 and 120 m. So does a zeroed LAS record that falls in the same patch.
3. **An empty field between tabs is skipped.** Under `x⇥y⇥z⇥intensity`, the line `10⇥20⇥⇥180` lists a tree of 180 m. With commas it's refused. Likewise `⇥x⇥y⇥z` over `0⇥10⇥20⇥21.4`, which has an unnamed index column, lists `0.250,10.250,20.00`, though `,x,y,z` is refused. That second case needs every y to be within 600 m of zero.
4. **Anything tall is a tree.** LAS points classed as a building (6) or a wire (14) are listed. An unclassed bird, `1.7 1.2 350`, is listed in place of the pine at `1.2 1.2 20`.
5. **Other units and unknown names.** Under `lat,lon,height`, degrees are read as meters, so two trees over 100 m apart become one. Under `N,E,H`, x and y are swapped.
6. **A text scan that's cut right after a line break.** The first half of a scan gave about half of its trees.
7. **An area that misses the scan,** as when its eastings and northings are swapped, gives just the header, as the ticket asks. It looks the same as a felled compartment. Should an area with no points get a warning?

One smaller thing: stopping a run with Ctrl-C leaves a hidden `.NAME.….saving~` file beside the `--out` file.
