// What the first pass finds: the tiles that have points, and how many each of them has.
import ./grid { Tile }
import ./schedule { Neighbors, Schedule, TileId }

// A tile's id is its position in `counts`, which is in order from south to north.
pub type Census { counts: Map<Tile, Int> }

pub fn Census.new(take counts: Map<Tile, Int>) -> Census {
  Census { counts: Map.of_pairs(counts.into_list().sorted()) }
}

pub fn Census.tile_count(self) -> Size { @counts.size }

pub fn Census.point_count(self) -> Int { @counts.values().sum() }

// Returns none for an empty tile.
pub fn Census.id_of(self, tile: Tile) -> TileId? { u32(try @counts.position(tile)) }

pub fn Census.tile(self, id: TileId) -> Tile { @counts.key_at(id) }

pub fn Census.schedule(self) -> Schedule {
  Schedule(@counts.values(), @counts.map((tile, _) => @neighbors_of(tile)))
}

fn Census.neighbors_of(self, tile: Tile) -> Neighbors {
  var block: Neighbors = [none; 9]
  for direction in 0..9 { block[direction] = @id_of(tile.neighbor(direction)) }
  block
}
