// Everything that's drawn on the sheet, worked out from a mine.
import ../rules/chart { Chart }
import ../rules/doors { Opening }
import ../rules/grid { Point, center }
import ../rules/mine { Mine }
import ../rules/plan { Level }
import ./hatching { Hatching }
import ./labels { Number, Sign, Wheel }
import ./leaves { Leaf }
import ./paths
import ./scene { Scene }
import ./walls

// One level's paths. What's hidden lies beneath a higher floor, and is drawn dashed.
pub data Storey {
  key level: Level,
  floor: Text,
  chambers: Text,
  pillars: List<Point>,
  hidden_walls: Text,
  hidden_pillars: List<Point>,
  doors: List<Leaf>,
}

pub data Picture {
  hatching: Hatching,
  // The deepest comes first, so that each is painted over by those above it.
  storeys: List<Storey>,
  numbers: List<Number>,
  wheels: List<Wheel>,
  signs: List<Sign>,
}

pub fn Picture.new(mine: Mine, levels: [Level], openings: [Opening] = []) -> Picture {
  claim labels.are_numbers_of(mine, levels, result.numbers)
  claim labels.are_wheels_of(mine.workings.shafts, levels, result.wheels)
  claim labels.are_signs_of(mine.entrances, levels, result.signs)

  // A level's pillars are drawn where they stand, and each of its doors has a leaf.
  claim every it in result.storeys { identical(it.pillars, mine.pillars[it.level].map(center)) }
  claim every it in result.storeys { leaves.are_leaves_of(openings, it.level, it.doors) }

  scene = Scene {
    floors: mine.workings.layers.map(it => it.floor),
    shafts: mine.workings.shafts,
    entrances: mine.entrances,
    pillars: mine.pillars,
    openings,
    walled: [],
    levels,
    is_lettered: true,
  }

  draw(scene, labels.place_numbers(scene, mine))
}

pub fn Picture.for_players(chart: Chart, levels: [Level]) -> Picture {
  claim result.numbers.is_empty() and every wheel in result.wheels { wheel.letter == "" }
  claim labels.are_wheels_of(chart.shafts, levels, result.wheels)
  claim labels.are_signs_of(chart.entrances, levels, result.signs)
  claim every it in result.storeys { identical(it.pillars, chart.pillars[it.level].map(center)) }
  claim every it in result.storeys { leaves.are_leaves_of(chart.openings, it.level, it.doors) }

  scene = Scene {
    floors: chart.floors.map(it => it),
    shafts: chart.shafts,
    entrances: chart.entrances,
    pillars: chart.pillars,
    openings: chart.openings,
    walled: chart.walled,
    levels,
    is_lettered: false,
  }

  draw(scene, [])
}

fn draw(scene: Scene, take numbers: List<Number>) -> Picture {
  Picture {
    hatching: hatching.around(cell => scene.has_floor(cell)),
    storeys: scene.levels.sorted()
      .reversed()
      .map(level => storey(scene, level))
      .filter(it => not it.floor.is_empty()),
    wheels: labels.place_wheels(scene, numbers.map(number => number.at)),
    numbers,
    signs: labels.place_signs(scene),
  }
}

fn storey(scene: Scene, level: Level) -> Storey {
  walled = scene.walled.filter(it => it.level == level).flat_map(it => it.doorway.sills)
  outlines = walls.of_floor(scene.floors[level], walled: walled)
  hidden = outlines.flat_map(
    outline => walls.hidden_stretches(outline, point => scene.hides_wall(level, point))
  )
  pillars = scene.pillars[level]
  Storey {
    level,
    floor: paths.all_closed(outlines),
    chambers: paths.all_closed(walls.of_chambers(scene.floors[level], walled: walled)),
    pillars: pillars.map(center),
    hidden_walls: paths.all_open(hidden),
    hidden_pillars: pillars.filter(cell => scene.is_covered(level, cell)).map(center),
    doors: leaves.on_level(scene, level),
  }
}
