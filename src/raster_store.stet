// Holds rasters until their tiles are freed. Each is in a numbered slot: the first slots are in
// memory, and the rest are in a spill file. Both kinds are reused.
import io
import ./grid { TileSide }
import ./raster { Level, Margin, Window }
import ./schedule { Neighbors, TileId }

pub const level_bytes = 2

pub type Layer = canopy | smoothed

type Slot = u32

pub type RasterStore {
  side: TileSide,
  memory_slots: Slot,
  arena: List<Level>,
  spill: io.File,

  // Where each tile's layers are.
  slots: List<[Slot?; 2]>,

  // The lowest is used first, so that a raster is only spilled when memory is full.
  free: Heap<Slot> = Heap(),
  pub readonly most_held: Slot = 0,
  pub readonly spilled_bytes: Int = 0,
}

pub fn RasterStore.new(
  tiles: Size,
  side: TileSide,
  memory_slots: Slot,
  take spill: io.File,
) -> RasterStore {
  RasterStore {
    side,
    memory_slots,
    arena: List.filled(memory_slots * side * side, raster.empty),
    spill,
    slots: List.filled(tiles, [none, none]),
  }
}

pub fn RasterStore.is_empty(self) -> Bool { @free.size == @most_held }

pub fn RasterStore.put(edit self, tile: TileId, layer: Layer, levels: [Level]) {
  slot = @free.pop(is_lower) else replace(edit @most_held, @most_held + 1)
  @slots[tile][Int(layer)] = slot
  if slot < @memory_slots {
    @arena.chunk(slot, levels.size).copy_from(levels)
    return
  }

  var bytes = List<u8>()
  bytes.put_le16s(levels, level => level)
  @spill.write_at(@offset_in_spill(slot), bytes)
  @spilled_bytes += bytes.size
}

// Returns a copy of one layer of the block's middle tile, with a margin from the others.
pub fn RasterStore.window(self, block: Neighbors, layer: Layer, margin: Margin) -> Window {
  var window = Window(@side, margin)
  for direction, neighbor in block {
    tile = neighbor else continue
    slot = @slots[tile][Int(layer)]
      else panic("a raster is only read after it's made and before it's freed")
    (from, to) = window.cells_needed(direction)
    if slot < @memory_slots {
      window.paste(direction, @arena.chunk(slot, @side * @side)[from..to])
    } else {
      window.paste(direction, @read_spilled(slot, from, to))
    }
  }

  window
}

pub fn RasterStore.release(edit self, tile: TileId) {
  for edit slot in @slots[tile] {
    @free.push(slot.take() else panic("a tile is freed once, after it's smoothed"), is_lower)
  }
}

fn RasterStore.read_spilled(self, slot: Slot, from: Int, to: Int) -> List<Level> {
  bytes = @spill.read_exact(@offset_in_spill(slot) + from * level_bytes, (to - from) * level_bytes)
    else fail @spill.error(:changed)
  bytes.load_le16s(level => level)
}

fn RasterStore.offset_in_spill(self, slot: Slot) -> Int {
  (slot - @memory_slots) * @side * @side * level_bytes
}

fn is_lower(first: Slot, second: Slot) -> Bool { first < second }
