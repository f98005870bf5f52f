// The survey as it was when saves gave no edition. It let a tunnel merge two chambers, and let
// backfill leave slivers. It's only used to find what the tags and doors in such a save refer to.
import ./carving { Cut, Workface }
import ./exits { Workings }
import ./grid { Cell }
import ./layer { Layer, cuts_on, landings_on }
import ./mine { Mine }
import ./parting
import ./plan { Plan, level_count }
import ./tidying

pub fn survey(drawn: Plan) -> Mine {
  cuts = carving.cuts(drawn.strokes)
  layers = List.filled_by(level_count, level => {
    dig_out(cuts_on(level, cuts), landings_on(level, drawn.shafts))
  })

  Mine.of(drawn, Workings.of(layers, drawn.shafts))
}

// These are today's steps, without filling slivers or parting chambers.
fn dig_out(own_cuts: [Cut], landings: [Cell]) -> Layer {
  claim result.landings == landings

  var face = Workface()
  for index, cut in own_cuts { face.make_cut(cut, index) }
  carved = face.finish(landings)
  ground = carved.ground()
  cores = parting.find_cores(ground, cell => carved.footprints.is_core(cell))
  Layer.of(carved, cores, tidying.settle(tidying.clear_up(ground)), landings)
}
