part of locator

proof fn frame_fits(layout: Grid, center: Coordinate, side: FrameSide) {
  require side <= square_mm / 2 / (layout.cell_mm * layout.tile_side)

  claim fits_in_square(layout, center, layout.tile_along(center) - side / 2, side)

  middle = layout.tile_along(center)
  tile_holds(layout, center)
}

proof fn tile_holds(layout: Grid, mm: Int) {
  require -(1 << 50) <= mm <= 1 << 50

  spec tile_mm = layout.cell_mm * layout.tile_side
  claim layout.tile_along(mm) * tile_mm <= mm < layout.tile_along(mm) * tile_mm + tile_mm
}

// What a lane computes along one axis, where `offset` is from the frame's corner and may wrap.
proof fn offset_is_exact(
  layout: Grid,
  center: Coordinate,
  corner: Int,
  side: FrameSide,
  by_cell: Divisor,
  stored: u32,
  offset: u32,
) {
  spec tile_mm = layout.cell_mm * layout.tile_side
  spec origin = center - square_mm / 2
  spec tile = layout.tile_along(origin + stored) - corner

  require side > 0, fits_in_square(layout, center, corner, side)
  require by_cell.is_for(min(layout.cell_mm, square_mm))
  require offset == stored -% u32.wrap(corner * tile_mm - origin)

  claim (offset < side * tile_mm) == (0 <= tile < side)
  claim if stored == absent { offset >= side * tile_mm }
  claim if offset < side * tile_mm {
    by_cell.divide(offset) == tile * layout.tile_side + layout.cell_along(origin + stored)
  }

  mm = origin + stored
  tile_holds(layout, mm)

  if offset < side * tile_mm {
    a_divisor_is_exact(by_cell, layout.cell_mm, offset)
    cell = mm.floor_div(layout.cell_mm)
    division_is_unique(
      offset,
      layout.cell_mm,
      cell - corner * layout.tile_side,
      mm - cell * layout.cell_mm,
    )
  }
}

// Shifts and masks take a count of cells apart, and put a key and a cell together.
proof fn bits_are_exact(
  layout: Grid,
  shift: Int,
  side: FrameSide,
  x: u32,
  y: u32,
  tile: Tile,
  row: Int,
  column: Int,
) {
  spec within = u32(layout.tile_side - 1)

  require shift == u32(layout.tile_side).trailing_zeros() & 15
  require 0 <= tile.row < side, 0 <= row < layout.tile_side, y == tile.row * layout.tile_side + row
  require 0 <= tile.column < side,
    0 <= column < layout.tile_side,
    x == tile.column * layout.tile_side + column

  claim (y >> shift) *% u32(side) +% (x >> shift) == tile.row * side + tile.column
  claim ((y & within) <<% shift) | (x & within) == row * layout.tile_side + column

  prove layout.tile_side == 1 << shift and shift <= 8
  prove y >> shift == tile.row and x >> shift == tile.column by { cases shift }
  prove y & within == row and x & within == column
  mul_monotonic(tile.row, max_frame_side, side)
}

proof fn lane_is_exact(
  frame: Frame,
  by_cell: Divisor,
  points: Block,
  place: Int,
  level_shift: Int,
  key: u32,
  sample: u32,
) {
  spec layout = frame.layout
  spec tile_mm = layout.cell_mm * layout.tile_side
  spec east = points.near.easts[place] -% u32.wrap(frame.corner.column * tile_mm - points.near.west)
  spec north = points.near.norths[place] -% u32.wrap(frame.corner.row * tile_mm - points.near.south)
  spec (x, y) = (by_cell.divide(east), by_cell.divide(north))
  spec (shift, within) = (u32(layout.tile_side).trailing_zeros() & 15, u32(layout.tile_side - 1))
  spec level = block.centimeters(points.near.thirds[place]) +% 1

  require 0 <= place < block_points, 0 <= level_shift < 32, points.near.is_around(frame.center)
  require by_cell.is_for(min(layout.cell_mm, square_mm))
  require key
    == if max(east, north) < frame.side * tile_mm {
      (y >> shift) *% u32(frame.side) +% (x >> shift)
    } else {
      frame.no_tile()
    }

  require sample == (level <<% level_shift) | ((y & within) <<% shift) | (x & within)

  claim key == frame.key_at(points, place) and key <= frame.no_tile()
  claim if key != frame.no_tile() { sample == frame.sample_at(points, place, level_shift) }

  if frame.side > 0 {
    offset_is_exact(
      layout,
      frame.center.x,
      frame.corner.column,
      frame.side,
      by_cell,
      points.near.easts[place],
      east,
    )
    offset_is_exact(
      layout,
      frame.center.y,
      frame.corner.row,
      frame.side,
      by_cell,
      points.near.norths[place],
      north,
    )
    if max(east, north) < frame.side * tile_mm {
      (x_mm, y_mm) = (points.near.x_at(place), points.near.y_at(place))
      tile = Tile {
        row: layout.tile_along(y_mm) - frame.corner.row,
        column: layout.tile_along(x_mm) - frame.corner.column,
      }

      bits_are_exact(
        layout,
        shift,
        frame.side,
        x,
        y,
        tile,
        layout.cell_along(y_mm),
        layout.cell_along(x_mm),
      )

      cell = layout.cell_along(y_mm) * layout.tile_side + layout.cell_along(x_mm)
      prove u32.wrap(cell) == ((y & within) <<% shift) | (x & within)
      or_is_associative(level <<% level_shift, (y & within) <<% shift, x & within)
      prove level == points.height_at(place) + 1
    }
  }
}

proof fn or_is_associative(a: u32, b: u32, c: u32) { claim a | b | c == a | (b | c) by bits }
