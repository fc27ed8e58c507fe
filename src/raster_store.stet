// Holds what's kept of each tile between its jobs, until it's freed. Each layer of a tile is a
// chain of blocks in one arena, or if that's full, it's in a numbered slot of a spill file.
//
// Layers are copied in and out. Moving lists between threads would be no faster, and each thread's
// allocator would keep what the others had freed, which can break the memory limit.
import io
import ./grid { TileSide }
import ./raster { Level, Margin, Window }
import ./schedule { Neighbors, TileId }

pub const level_bytes = 2
const link_bytes = 4

// The canopy and the shortlist are taken by the tile's own next job. The rims are read by its
// neighbors' jobs, and are kept until its reference count is zero.
pub type Layer = canopy | canopy_rim | shortlist | smoothed_rim

type Block = u32
type Slot = u32

type Entry = missing | held(first: Block, size: u32) | spilled(slot: Slot, size: u32)

pub type RasterStore {
  side: TileSide,
  entries: List<[Entry; 4]>,
  arena: Arena,
  spill: io.File,
  slots: Slot = 0,
  free_slots: List<Slot> = [],
  canopies: Int = 0,
  pub readonly most_canopies: Int = 0,
  pub readonly spilled_bytes: Int = 0,
}

pub fn RasterStore.new(
  tiles: Size,
  side: TileSide,
  memory_bytes: Int,
  take spill: io.File,
) -> RasterStore {
  // A block is some whole rows of a raster. No tile's layers ever take more than eight rasters.
  block_levels = side * side.ceil_div(64)
  enough = 8 * tiles * side * side / block_levels
  blocks =
    min(memory_bytes / (block_levels * level_bytes + link_bytes), min(enough, u32.max_value()))
  RasterStore {
    side,
    entries: List.filled(tiles, [Entry.missing; 4]),
    arena: Arena(u32(blocks), block_levels),
    spill,
  }
}

pub fn RasterStore.is_empty(self) -> Bool {
  claim if result {
    every tile: TileId {
      every layer: Layer { not @has(tile, layer) }
    }
  }

  @entries.all(layers => layers.all(entry => entry is :missing))
}

pub fn RasterStore.put(edit self, tile: TileId, layer: Layer, levels: [Level]) {
  require levels.size * level_bytes <= @slot_bytes()

  claim @differs_only_in(old self, tile, layer)
    and @has(tile, layer) == (succeeds or (old self).has(tile, layer))

  if layer == :canopy { @count_canopies(1) }
  if @arena.add(levels) is some(first) {
    @entries[tile][Int(layer)] = :held(first, u32(levels.size))
    return
  }

  slot = @free_slots.pop() else replace(edit @slots, @slots + 1)
  var bytes = List<u8>()
  bytes.put_le16s(levels, level => level)
  @spill.write_at(slot * @slot_bytes(), bytes)
  @spilled_bytes += bytes.size
  @entries[tile][Int(layer)] = :spilled(slot, u32(levels.size))
}

// Adds a raster of some of the tile's points to its canopy.
pub fn RasterStore.merge_canopy(edit self, tile: TileId, levels: [Level]) {
  claim @differs_only_in(old self, tile, :canopy)

  match @entries[tile][Int(Layer.canopy)] {
    :missing => @put(tile, :canopy, levels)
    :held(first, _) => @arena.merge(first, levels)
    :spilled(_, _) => {
      var merged = @remove(tile, :canopy)
      raster.merge(edit merged, levels)
      @put(tile, :canopy, merged)
    }
  }
}

// Makes the tile's canopy rim, once its canopy is complete.
pub fn RasterStore.cut_rim(edit self, tile: TileId, margin: Margin) {
  claim @differs_only_in(old self, tile, :canopy_rim) and if succeeds { @has(tile, :canopy_rim) }

  var rim = List<Level>()
  @each_row(tile, (row, cells) => raster.add_to_rim(edit rim, margin, row, cells))
  @put(tile, :canopy_rim, rim)
}

// Moves the tile's canopy to the middle of the window.
pub fn RasterStore.remove_canopy(edit self, tile: TileId, edit window: Window) {
  claim @differs_only_in(old self, tile, :canopy)

  @each_row(tile, (row, cells) => window.middle_row(row).copy_from(cells))
  @forget(tile, :canopy)
}

pub fn RasterStore.get(self, tile: TileId, layer: Layer) -> List<Level> {
  var levels = List<Level>()
  @each_piece(tile, layer, piece => levels.extend(piece))
  levels
}

pub fn RasterStore.remove(edit self, tile: TileId, layer: Layer) -> List<Level> {
  claim @differs_only_in(old self, tile, layer)

  levels = @get(tile, layer)
  @forget(tile, layer)
  levels
}

// Fills the window's margin from the rims of the tiles around the block's middle one.
pub fn RasterStore.surround(self, block: Neighbors, layer: Layer, edit window: Window) {
  proved require every direction in 0..9 {
    if block[direction] is some(tile) { @has(tile, layer) }
  }

  var rim = List<Level>()
  for direction, neighbor in block {
    if direction != grid.middle and neighbor is some(tile) {
      rim.clear()
      @each_piece(tile, layer, piece => rim.extend(piece))
      window.paste_rim(direction, rim)
    }
  }
}

pub fn RasterStore.release(edit self, tile: TileId) {
  proved require @has(tile, :canopy_rim) and @has(tile, :smoothed_rim)

  claim every other: TileId {
    every layer: Layer {
      is_released = other == tile and layer is :canopy_rim | :smoothed_rim
      @has(other, layer) == ((old self).has(other, layer) and not is_released)
    }
  }

  @forget(tile, :canopy_rim)
  @forget(tile, :smoothed_rim)
}

inline fn RasterStore.each_row(self, tile: TileId, visit: fn(Int, [Level])) {
  var row = 0
  @each_piece(tile, :canopy, piece => {
    for cells in piece.chunks(@side) { visit(replace(edit row, row + 1), cells) }
  })
}

inline fn RasterStore.each_piece(self, tile: TileId, layer: Layer, visit: fn([Level])) {
  match @entries[tile][Int(layer)] {
    :held(first, size) => @arena.each_piece(first, size, visit)
    :spilled(slot, size) => visit(@read_spilled(slot, size))
    :missing => panic("a raster is only read after it's made and before it's freed")
  }
}

fn RasterStore.forget(edit self, tile: TileId, layer: Layer) {
  claim @differs_only_in(old self, tile, layer) and not @has(tile, layer)

  match replace(edit @entries[tile][Int(layer)], :missing) {
    :held(first, size) => @arena.free(first, size)
    :spilled(slot, _) => @free_slots.push(slot)
    :missing => panic("a raster is freed once, after it's made")
  }

  if layer == :canopy { @count_canopies(-1) }
}

fn RasterStore.count_canopies(edit self, change: Int) {
  @canopies += change
  @most_canopies = max(@most_canopies, @canopies)
}

fn RasterStore.read_spilled(self, slot: Slot, size: u32) -> List<Level> {
  bytes = @spill.read_exact(slot * @slot_bytes(), Int(size) * level_bytes)
    else fail @spill.error(:changed)
  bytes.load_le16s(level => level)
}

// The longest layer is a shortlist of every other cell, with three numbers for each.
fn RasterStore.slot_bytes(self) -> Int { 3 * (@side * @side).ceil_div(2) * level_bytes }

pub spec fn RasterStore.has(self, tile: TileId, layer: Layer) -> Bool {
  tile < @entries.size and @entries[tile][Int(layer)] is not :missing
}

// No other layer of any tile has come or gone.
pub spec fn RasterStore.differs_only_in(
  self,
  before: RasterStore,
  tile: TileId,
  layer: Layer,
) -> Bool {
  every other: TileId {
    every kind: Layer {
      (other == tile and kind == layer) or @has(other, kind) == before.has(other, kind)
    }
  }
}

// The free blocks are one more chain. It ends with all those that have never been used, so that
// memory is only touched when it's needed.
type Arena {
  block_levels: Int,
  levels: List<Level>,
  next: List<Block>,
  free_count: Int,
  first_free: Block = 0,
  first_unused: Block = 0,
}

fn Arena.new(blocks: Block, block_levels: Int) -> Arena {
  Arena {
    block_levels,
    levels: List.filled(blocks * block_levels, raster.empty),
    next: List.filled(blocks, 0),
    free_count: blocks,
  }
}

// Returns the first block of the copy, or none if there's no room.
fn Arena.add(edit self, levels: [Level]) -> Block? {
  if levels.size > @free_count * @block_levels { return none }
  first = @first_free
  for piece in levels.chunks(@block_levels) {
    block = @first_free
    if block == @first_unused {
      @first_unused += 1
      @next[block] = @first_unused
    }

    @levels.chunk(block, @block_levels)[..piece.size].copy_from(piece)
    @first_free = @next[block]
    @free_count -= 1
  }

  first
}

fn Arena.merge(edit self, first: Block, levels: [Level]) {
  var block = first
  for piece in levels.chunks(@block_levels) {
    raster.merge(edit @levels.chunk(block, @block_levels), piece)
    block = @next[block]
  }
}

inline fn Arena.each_piece(self, first: Block, size: Int, visit: fn([Level])) {
  var block = first
  for done in 0..size by @block_levels {
    visit(@levels.chunk(block, @block_levels).first_items(size - done))
    block = @next[block]
  }
}

fn Arena.free(edit self, first: Block, size: Int) {
  if size == 0 { return }
  blocks = size.ceil_div(@block_levels)
  var last = first
  for _ in 1..blocks { last = @next[last] }
  @next[last] = replace(edit @first_free, first)
  @free_count += blocks
}
