# Reviews

## 2027-01-09, after `--area` (ffb8302)
**No bug found.**

### What was tried, with the built program
- About 25,000 small random scans, against a separate model written from README.md and NOTES.md. Every list and every count of left-out points matched. They covered LAS 1.0 to 1.4 in all 11 formats with odd scales and offsets, text in many layouts, ties, half millimeters, distant woods, cells from 1 mm to 1e9 m, `--elevations`, and areas whose sides are on a cell's middle or 1 mm from it.
- About 1,000 runs on 14 scans of 8 or 9 million points (shuffled, flown, flown twice, clumped, a long corridor), at 12M to 100M with 1 to 64 workers allowed, a quarter of them with `--area`. Each gave the list that 4G gives, or was refused for lack of room. None went over its limit, and nor did 27 searches for the least limit that a scan's tiles or ground allow.
- The shuffled 5 km estate. A 500 m square spills 16 MB, even at 12M, and the whole list is the same at 12M as at 64M.
- 5,000 damaged LAS files, and odd numbers in scans, `--area` and `--memory`. Nothing panicked. A bad line outside the area gives the same error as without it.
- A scan that's cut, added to, overwritten, replaced or removed during the run, and writes that fail. Each gave an error or the original's whole list, and a failed run left the old `--out` file as it was.
- Pipes, links, `--out` naming the scan, a scan joined to itself, and a list read back as a scan.

### For the owner to decide
README.md or NOTES.md allows each of these. But each gives a misleading list, with exit 0 and no warning. The likeliest to hurt come first.
1. **Elevations under 600 m, without `--elevations`.** `0.2 0.2 100` and `1.2 1.2 120` list trees of 100 and 120 m, where the option gives one of 20 m. Should a scan with no point near the ground get a warning?
2. **One false low point, with `--elevations` and no classes.** Adding the no-data point `2.2 2.2 0` to that scan also gives trees of 100 and 120 m. So does a zeroed LAS record that falls in the same patch.
3. **An empty field between tabs is skipped.** Under `x⇥y⇥z⇥intensity`, the line `10⇥20⇥⇥180` lists a tree of 180 m. With commas it's refused. Likewise `⇥x⇥y⇥z` over `0⇥10⇥20⇥21.4`, which has an unnamed index column, lists `0.250,10.250,20.00`, though `,x,y,z` is refused. That second case needs every y to be within 600 m of zero.
4. **Anything tall is a tree.** LAS points classed as a building (6) or a wire (14) are listed. An unclassed bird, `1.7 1.2 350`, is listed in place of the pine at `1.2 1.2 20`.
5. **Other units and unknown names.** Under `lat,lon,height`, degrees are read as meters, so two trees over 100 m apart become one. Under `N,E,H`, x and y are swapped.
6. **A text scan that's cut right after a line break.** The first half of a scan gave about half of its trees.
7. **An area that misses the scan,** as when its eastings and northings are swapped, gives just the header, as the ticket asks. It looks the same as a felled compartment. Should an area with no points get a warning?

One smaller thing: stopping a run with Ctrl-C leaves a hidden `.NAME.….saving~` file beside the `--out` file.
