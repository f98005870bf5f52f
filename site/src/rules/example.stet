// The mine that a first visit opens on.
import math { tau }
import vectors { vec2 }
import ./document { Document, Note }
import ./grid { Point }
import ./plan { Bore, Level, Plan, Shaft, Spot, Stroke }
import ./rooms { Tag }

pub fn document() -> Document {
  Document(plan(), title: "The Old Salt Works", notes: [
    note(0, "Forty lamps on forty hooks. One is still warm."),
    note(4, "Every saint is carved from salt, and every one has been licked."),
  ])
}

fn plan() -> Plan {
  Plan {
    strokes: [
      chamber(0, (165, 150), (52, 40)),
      chamber(0, (470, 180), (128, 92)),
      chamber(0, (165, 400), (72, 48)),
      tunnel(0, :gallery, [(-40, 190), (50, 180), (150, 150)]),
      tunnel(0, :tunnel, [(190, 140), (270, 112), (380, 150)]),
      tunnel(0, :tunnel, [(160, 180), (178, 270), (160, 370)]),
      tunnel(0, :crawl, [(178, 270), (260, 292), (320, 270), (390, 225)]),
      tunnel(0, :tunnel, [(570, 150), (670, 105), (790, 100)]),
      tunnel(0, :gallery, [(520, 240), (600, 330), (632, 430), (640, 480)]),
      chamber(1, (935, 255), (74, 66)),
      chamber(1, (425, 520), (104, 84)),
      tunnel(1, :tunnel, [(790, 100), (880, 120), (925, 210)]),
      tunnel(1, :tunnel, [(890, 275), (770, 335), (620, 372), (500, 385), (450, 460)]),
      tunnel(1, :crawl, [(770, 335), (735, 260), (760, 205)]),
      tunnel(1, :tunnel, [(500, 560), (590, 615), (680, 620)]),
      chamber(2, (895, 560), (98, 72)),
      chamber(2, (130, 605), (56, 42)),
      tunnel(2, :tunnel, [(680, 620), (750, 630), (830, 590)]),
      tunnel(2, :crawl, [
        (850, 520), (770, 450), (660, 440), (560, 470), (470, 580), (390, 655), (270, 650),
        (160, 610),
      ]),
      tunnel(2, :crawl, [(930, 510), (975, 440), (960, 385)]),
    ],
    shafts: [shaft((790, 100), 0, 1), shaft((680, 620), 1, 2)],
  }
}

fn note(loop_number: Int, text: Str) -> Note { Note { tag: Tag { loop_number, piece: 0 }, text } }

fn point(at: (Int, Int)) -> Point { vec2(F64(at.0), F64(at.1)) }

fn shaft(at: (Int, Int), upper: Level, lower: Level) -> Shaft {
  Shaft { cell: grid.nearest_cell(point(at)), upper, lower }
}

// A lumpy oval, as a hand would draw it.
fn chamber(level: Level, middle: (Int, Int), radii: (Int, Int)) -> Stroke {
  spots = List.filled_by(37, i => {
    angle = tau * F64(i) / 36.0
    lump =
      1.0 + 0.06 * (3.0 * angle + F64(middle.0)).sin() + 0.04 * (5.0 * angle + F64(middle.1)).sin()
    Spot.near(point(middle) + vec2(angle.cos(), angle.sin()).times(point(radii)) * lump)
  })

  Stroke { level, work: :dig, bore: :tunnel, spots }
}

fn tunnel(level: Level, bore: Bore, bends: [(Int, Int)]) -> Stroke {
  spots = cut_corners(cut_corners(bends.map(point))).map(Spot.near)
  Stroke { level, work: :dig, bore, spots }
}

fn cut_corners(line: [Point]) -> List<Point> {
  var rounded: List<Point> = [line[0]]
  for i in 1..line.size {
    rounded.extend([line[i - 1].mix(line[i], 0.25), line[i - 1].mix(line[i], 0.75)])
  }

  rounded + [line[line.size - 1]]
}
