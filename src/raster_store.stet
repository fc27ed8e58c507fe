// Holds what's kept of each tile between its jobs, until it's freed. Lists are moved in and out and
// not copied. One that doesn't fit in memory goes in a numbered slot of a spill file.
import io
import ./grid { TileSide }
import ./raster { Level, Margin, Window }
import ./schedule { Neighbors, TileId }

pub const level_bytes = 2

// What the allocator adds to a list, roughly.
const list_overhead_bytes = 32

// The canopy and the shortlist are taken by the tile's own next job. The rims are read by its
// neighbors' jobs, and are kept until its reference count is zero.
pub type Layer = canopy | canopy_rim | shortlist | smoothed_rim

type Slot = u32

type Entry = missing | held(List<Level>) | spilled(slot: Slot, size: u32)

pub type RasterStore {
  side: TileSide,
  free_bytes: Int,
  entries: List<[Entry; 4]>,
  spill: io.File,
  slots: Slot = 0,
  free_slots: List<Slot> = [],
  canopies: Int = 0,
  pub readonly most_canopies: Int = 0,
  pub readonly spilled_bytes: Int = 0,
}

pub fn RasterStore.new(
  tiles: Size,
  side: TileSide,
  memory_bytes: Int,
  take spill: io.File,
) -> RasterStore {
  entries = List.filled_by(tiles, _ => [Entry.missing, :missing, :missing, :missing])
  RasterStore { side, free_bytes: memory_bytes, entries, spill }
}

pub fn RasterStore.is_empty(self) -> Bool {
  @entries.all(layers => layers.all(entry => entry is :missing))
}

pub fn RasterStore.has(self, tile: TileId, layer: Layer) -> Bool {
  @entries[tile][Int(layer)] is not :missing
}

pub fn RasterStore.put(edit self, tile: TileId, layer: Layer, take levels: List<Level>) {
  require levels.size * level_bytes <= @slot_bytes()

  if layer == :canopy { @count_canopies(1) }
  if cost(levels) <= @free_bytes {
    @free_bytes -= cost(levels)
    @entries[tile][Int(layer)] = :held(levels)
    return
  }

  slot = @free_slots.pop() else replace(edit @slots, @slots + 1)
  var bytes = List<u8>()
  bytes.put_le16s(levels, level => level)
  @spill.write_at(slot * @slot_bytes(), bytes)
  @spilled_bytes += bytes.size
  @entries[tile][Int(layer)] = :spilled(slot, u32(levels.size))
}

// Returns none if the tile doesn't have that layer.
pub fn RasterStore.remove(edit self, tile: TileId, layer: Layer) -> List<Level>? {
  if @entries[tile][Int(layer)] is :spilled(slot, size) {
    levels = @read_spilled(slot, size)
    _ = @forget(tile, layer)
    return levels
  }

  if take @forget(tile, layer) is :held(levels) { levels } else { none }
}

// Makes the tile's canopy rim, once its canopy is complete.
pub fn RasterStore.cut_rim(edit self, tile: TileId, margin: Margin) {
  @put(tile, :canopy_rim, @with_levels(tile, :canopy, canopy => raster.rim(@side, margin, canopy)))
}

// Fills the window's margin from the rims of the tiles around the block's middle one.
pub fn RasterStore.surround(self, block: Neighbors, layer: Layer, edit window: Window) {
  for direction, neighbor in block {
    if direction != grid.middle and neighbor is some(tile) {
      @with_levels(tile, layer, rim => window.paste_rim(direction, rim))
    }
  }
}

pub fn RasterStore.release(edit self, tile: TileId) {
  for layer in [Layer.canopy_rim, :smoothed_rim] {
    if @forget(tile, layer) is :missing { panic("a tile is freed once, after it's smoothed") }
  }
}

inline fn RasterStore.with_levels<R: Owned>(
  self,
  tile: TileId,
  layer: Layer,
  use: fn([Level]) -> R,
) -> R {
  match @entries[tile][Int(layer)] {
    :held(levels) => use(levels)
    :spilled(slot, size) => use(@read_spilled(slot, size))
    :missing => panic("a raster is only read after it's made and before it's freed")
  }
}

fn RasterStore.forget(edit self, tile: TileId, layer: Layer) -> Entry {
  entry = replace(edit @entries[tile][Int(layer)], :missing)
  match entry {
    :held(levels) => @free_bytes += cost(levels)
    :spilled(slot, _) => @free_slots.push(slot)
    :missing => return entry
  }

  if layer == :canopy { @count_canopies(-1) }
  entry
}

fn RasterStore.count_canopies(edit self, change: Int) {
  @canopies += change
  @most_canopies = max(@most_canopies, @canopies)
}

fn RasterStore.read_spilled(self, slot: Slot, size: u32) -> List<Level> {
  bytes = @spill.read_exact(slot * @slot_bytes(), Int(size) * level_bytes)
    else fail @spill.error(:changed)
  bytes.load_le16s(level => level)
}

// The longest list is a shortlist of every other cell, with three numbers for each.
fn RasterStore.slot_bytes(self) -> Int { 3 * (@side * @side).ceil_div(2) * level_bytes }

fn cost(levels: [Level]) -> Int { levels.size * level_bytes + list_overhead_bytes }
