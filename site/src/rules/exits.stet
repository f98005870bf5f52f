// Works out the ways out of each room, and where they lead. A room is a chamber or an entrance, and
// goes by its region's seed. A shaft goes by its position in the plan.
import ./carving
import ./doorways { Doorway, Sill, is_real, is_sill }
import ./grid { Cell }
import ./layer { Layer }
import ./plan { Level, Shaft, Stroke, level_count }

pub type Workings { pub readonly layers: List<Layer>, pub readonly shafts: List<Shaft> }
  where layers.size == level_count
  claim every level: Level { @layers[level].has_landings_of(level, @shafts) }

pub fn Workings.new(strokes: [Stroke], shafts: [Shaft]) -> Workings {
  claim result.shafts == shafts
  claim every level: Level {
    identical(result.layers[level], Layer(level, carving.cuts(strokes), shafts))
  }

  cuts = carving.cuts(strokes)
  Workings.of(List.filled_by(level_count, level => Layer(level, cuts, shafts)), shafts)
}

pub fn Workings.of(take layers: List<Layer>, shafts: [Shaft]) -> Workings {
  proved require layers.size == level_count
  proved require every level: Level { layers[level].has_landings_of(level, shafts) }

  Workings { layers, shafts }
}

// One more stroke leaves every other level just as it was: its floor, its regions and its doorways.
pub proof fn stroke_keeps_to_its_level(
  strokes: [Stroke],
  more: [Stroke],
  shafts: [Shaft],
  level: Level,
) {
  require more.size == strokes.size + 1 and identical(more[..strokes.size], strokes)
  require more[strokes.size].level != level
  claim if Workings(strokes, shafts) returns before {
    if Workings(more, shafts) returns after { identical(after.layers[level], before.layers[level]) }
  }

  if carving.cuts(strokes) returns earlier {
    if carving.cuts(more) returns later {
      carving.earlier_cuts_stay(strokes, earlier, later)
      prove identical(layer.cuts_on(level, later), layer.cuts_on(level, earlier))
    }
  }
}

// The first rooms and shafts that someone comes to, by every way that they can walk from one spot.
pub data Reach { level: Level, rooms: List<Cell>, shafts: List<Size> }

pub type Way = doorway(Doorway) | shaft(Size)

pub data Exit { way: Way, beyond: Reach }

pub fn Workings.exits(self, level: Level, room: Cell) -> List<Exit> {
  spec layer = @layers[level]

  // Every exit is really there, and leads to just the places that it says.
  claim every exit in result { @is_exit(level, room, exit) }

  // Every step out of the room is part of an exit, and so is every shaft in it.
  claim every sill: Sill {
    if is_sill(layer.floor.regions, sill) and layer.region(sill.inside) == room {
      any exit in result { exit.way is :doorway(doorway) and doorway.sills.has(sill) }
    }
  }

  claim every i in 0..@shafts.size {
    if @has_shaft(level, room, i) {
      any exit in result { exit.way == :shaft(i) }
    }
  }

  // No way out is listed twice.
  claim every i in 0..result.size {
    every j in 0..i { not overlap(result[i].way, result[j].way) }
  }

  // Nobody is sent to another level except by a shaft between the two.
  claim every exit in result {
    exit.beyond.level == level
      or (exit.way is :shaft(i)
        and @shafts[i].opens_on(level)
        and @shafts[i].opens_on(exit.beyond.level))
  }

  doors = @layers[level].doorways.filter(doorway => doorway.from == room)
  doors.map(doorway => @through(level, doorway))
    + @shafts_in(level, room).map(i => @by_shaft(level, i))
}

fn Workings.through(self, level: Level, doorway: Doorway) -> Exit {
  Exit { way: :doorway(doorway), beyond: @reach(level, doorway.sills[0].outside()) }
}

// The way along a shaft, from its landing on this level to its other one.
pub fn Workings.by_shaft(self, level: Level, index: Size) -> Exit {
  shaft = @shafts[index]
  Exit { way: :shaft(index), beyond: @reach(shaft.other_end(level), shaft.cell) }
}

pub fn Workings.reach(self, level: Level, start: Cell) -> Reach {
  claim @is_reach(level, start, result)

  layer = @layers[level]
  region = layer.region(start)
  match layer.ground(start) {
    :rock => Reach { level, rooms: [], shafts: [] }
    :chamber | :entrance => Reach { level, rooms: [region], shafts: [] }
    :tunnel => Reach { level, rooms: rooms_off(layer, region), shafts: @shafts_in(level, region) }
  }
}

fn rooms_off(layer: Layer, tunnel: Cell) -> List<Cell> {
  claim every room: Cell { result.has(room) == opens_onto(layer, tunnel, room) }

  var rooms = List<Cell>()
  for done, doorway in layer.doorways {
    invariant every room in rooms { opens_onto(layer, tunnel, room) }
    invariant every i in 0..done {
      if layer.doorways[i].from == tunnel { rooms.has(layer.doorways[i].to) }
    }

    prove is_real(layer.floor.regions, doorway) and is_sill(layer.floor.regions, doorway.sills[0])
    if doorway.from == tunnel and not rooms.has(doorway.to) { rooms.push(doorway.to) }
  }

  rooms
}

fn Workings.shafts_in(self, level: Level, region: Cell) -> List<Size> {
  claim every i: Size { result.has(i) == @has_shaft(level, region, i) }
  claim result.all_distinct(i => i)

  var found = List<Size>()
  for at, shaft in @shafts {
    if shaft.opens_on(level) and @layers[level].region(shaft.cell) == region { found.push(at) }
  }

  found
}

// What follows says what an exit is, in terms of the cells that the map is drawn from.

spec fn Workings.is_exit(self, level: Level, room: Cell, exit: Exit) -> Bool {
  match exit.way {
    :doorway(doorway) => is_real(@layers[level].floor.regions, doorway)
      and doorway.from == room
      and @is_reach(level, doorway.sills[0].outside(), exit.beyond)
    :shaft(i) => @has_shaft(level, room, i)
      and @is_reach(@shafts[i].upper + @shafts[i].lower - level, @shafts[i].cell, exit.beyond)
  }
}

// From a room, one has arrived. From a tunnel, one gets to whatever that tunnel opens onto.
pub spec fn Workings.is_reach(self, level: Level, start: Cell, reach: Reach) -> Bool {
  layer = @layers[level]
  (ground, region) = (layer.ground(start), layer.region(start))
  has_rooms = every room: Cell {
    reach.rooms.has(room)
      == if ground == :tunnel {
        opens_onto(layer, region, room)
      } else {
        ground != :rock and room == region
      }
  }

  has_shafts = every i: Size {
    reach.shafts.has(i) == (ground == :tunnel and @has_shaft(level, region, i))
  }

  reach.level == level and has_rooms and has_shafts
}

spec fn opens_onto(layer: Layer, from: Cell, to: Cell) -> Bool {
  any sill: Sill {
    is_sill(layer.floor.regions, sill)
      and layer.region(sill.inside) == from
      and layer.region(sill.outside()) == to
  }
}

spec fn Workings.has_shaft(self, level: Level, region: Cell, i: Int) -> Bool {
  0 <= i < @shafts.size
    and (@shafts[i].upper == level or @shafts[i].lower == level)
    and @layers[level].region(@shafts[i].cell) == region
}

spec fn overlap(first: Way, second: Way) -> Bool {
  match (first, second) {
    (:doorway(a), :doorway(b)) => any sill in a.sills { b.sills.has(sill) }
    (:shaft(a), :shaft(b)) => a == b
    else => false
  }
}
