// Decides where a pillar may stand. Every pillar goes through `raise`, whether the page proposed it
// or a person did. Lengths here are gaps between cells.
import ./doorways { Sill, is_sill }
import ./grid { Cell, cell_at, cell_size, column, gap, row, units_per_foot }
import ./layer { Layer }

// A pillar covers its own cell and those that touch it.
pub const girth = 1

const from_wall = 5
const from_doorway = 7
const from_shaft = 8
const from_pillar = 6

pub type Obstacle = no_chamber | doorway | shaft | wall | pillar

pub spec fn block_nothing(layer: Layer, standing: [Cell]) -> Bool {
  every pillar in standing {
    // There are five feet of clear floor between it and any part of any doorway, or any shaft.
    spares_doorways = every sill: Sill {
      if is_sill(layer.floor.regions, sill) { are_feet_apart(pillar, sill.inside, 5) }
    }

    spares_shafts = every landing in layer.landings { are_feet_apart(pillar, landing, 5) }

    // One can walk all the way round it, so it can't cut one doorway off from another.
    has_walkway = every cell: Cell {
      if gap(cell, pillar) <= girth + 3 {
        layer.ground(cell) == :chamber
          and every other in standing { other == pillar or gap(cell, other) > girth }
      }
    }

    spares_doorways and spares_shafts and has_walkway
  }
}

// There's a pillar on the wished-for cell, or else something is in its way.
pub spec fn is_heard(layer: Layer, standing: [Cell], wish: Cell) -> Bool {
  standing.has(wish) or not can_stand(layer, standing, wish)
}

// Stands a pillar on each of the wished-for cells that can take one, giving way to earlier wishes.
pub fn raise(layer: Layer, wishes: [Cell]) -> List<Cell> {
  claim block_nothing(layer, result)

  // Only wishes are granted, and a wish is only refused for a reason.
  claim every pillar in result { wishes.has(pillar) }
  claim every wish in wishes { is_heard(layer, result, wish) }

  var standing = List<Cell>()
  for wish in wishes {
    // The prover finds these by itself, but they're why the claims hold.
    invariant every pillar in standing { wishes.has(pillar) and has_room(layer, pillar) }

    // Their spacing is what leaves a way round each one.
    invariant every a in standing {
      every b in standing { a == b or gap(a, b) >= from_pillar }
    }

    if obstacle(layer, standing, wish) is none { standing.push(wish) }
  }

  standing
}

// What's in the way of a pillar on this cell, if anything is.
pub fn obstacle(layer: Layer, standing: [Cell], cell: Cell) -> Obstacle? {
  claim (result is none) == can_stand(layer, standing, cell)

  if layer.ground(cell) != :chamber { return :no_chamber }
  if layer.doorways.any(
    doorway => doorway.sills.any(sill => gap(cell, sill.inside) < from_doorway)
  ) {
    return :doorway
  }

  if layer.landings.any(landing => gap(cell, landing) < from_shaft) { return :shaft }
  if not is_clear_of_walls(layer, cell) { return :wall }
  if standing.any(pillar => gap(cell, pillar) < from_pillar) { return :pillar }
  none
}

fn is_clear_of_walls(layer: Layer, cell: Cell) -> Bool {
  claim result == is_in_the_open(layer, cell)

  if grid.gap_to_edge(cell) < from_wall { return false }
  for y in row(cell) - from_wall + 1..row(cell) + from_wall {
    invariant every near: Cell {
      if gap(near, cell) < from_wall and row(near) < y { layer.ground(near) == :chamber }
    }

    for x in column(cell) - from_wall + 1..column(cell) + from_wall {
      invariant every near: Cell {
        if gap(near, cell) < from_wall and row(near) == y and column(near) < x {
          layer.ground(near) == :chamber
        }
      }

      if layer.ground(cell_at(x, y)) != :chamber { return false }
    }
  }

  true
}

// The cells between the pillar's side and this one come to at least so many feet.
pub spec fn are_feet_apart(pillar: Cell, cell: Cell, feet: Int) -> Bool {
  (gap(pillar, cell) - girth - 1) * cell_size >= feet * units_per_foot
}

spec fn is_in_the_open(layer: Layer, cell: Cell) -> Bool {
  grid.gap_to_edge(cell) >= from_wall and every near: Cell {
    if gap(near, cell) < from_wall { layer.ground(near) == :chamber }
  }
}

spec fn has_room(layer: Layer, cell: Cell) -> Bool {
  is_in_the_open(layer, cell)
    and (every doorway in layer.doorways {
      every sill in doorway.sills { gap(cell, sill.inside) >= from_doorway }
    })
    and every landing in layer.landings { gap(cell, landing) >= from_shaft }
}

spec fn can_stand(layer: Layer, standing: [Cell], cell: Cell) -> Bool {
  has_room(layer, cell) and every pillar in standing { gap(cell, pillar) >= from_pillar }
}
