part of board

proof fn queued_jobs_are_not_out(state: State) {
  claim every tile in state.to_search.items() { not state.in_progress.has(:search(tile)) }
  claim every tile in state.to_smooth.items() { not state.in_progress.has(:smooth(tile)) }
  claim every group in state.to_grid.items() { not state.in_progress.has(:grid(group)) }

  prove every group in state.to_grid.items() { state.in_progress.count_of(:grid(group)) == 0 }
}

proof fn empty_queues_hide_nothing(state: State) {
  spec plan = state.schedule
  spec is_idle =
    state.to_search.is_empty() and state.to_smooth.is_empty() and state.to_grid.is_empty()

  claim if is_idle {
    every tile, stage in plan.stages { state.is_in_hand(u32.wrap(tile), stage) }
  }

  claim if is_idle
      and state.in_progress.is_empty()
      and (every count in plan.missing { count == 0 }) {
    every stage in plan.stages { stage == :searched }
  }

  if is_idle {
    prove every tile, stage in plan.stages { state.is_in_hand(u32.wrap(tile), stage) } by {
      an_unqueued_job_is_out(state, u32.wrap(tile))
    }

    if state.in_progress.is_empty() and (every count in plan.missing { count == 0 }) {
      schedule.no_tile_is_left_waiting(plan)
    }
  }
}

proof fn an_unqueued_job_is_out(state: State, tile: TileId) {
  require state.to_search.is_empty(), state.to_smooth.is_empty(), state.to_grid.is_empty()
  require tile < state.schedule.stages.size

  claim state.is_in_hand(tile, state.schedule.stages[tile])

  group = state.packing.group_of(tile)
  count_of_positive(state.groups[group].waiting, tile)
}

proof fn neighbors_have_rims(state: State, tile: TileId) {
  spec plan = state.schedule
  spec is_searching = state.in_progress.has(:search(tile))

  require state.in_progress.has(:smooth(tile)) or is_searching

  claim tile < plan.neighbors.size and every direction in 0..9 {
    if plan.neighbors[tile][direction] is some(other) {
      state.rasters.has(other, :canopy_rim)
        and (state.rasters.has(other, :smoothed_rim) or not is_searching)
    }
  }

  prove is_at(plan, tile, :smoothing) or is_at(plan, tile, :searching)
  prove every direction in 0..9 {
    if plan.neighbors[tile][direction] is some(other) {
      other < plan.neighbors.size
        and plan.neighbors[other][8 - direction] == tile
        and keeps_rims(state.rasters, plan, other)
    }
  } by {
    schedule.a_neighbor_sees_the_tile_too(plan, tile, direction)
  }
}
