// Lists the kinds of thing that are in a picture, and no others.
import ../rules/doors { Kind }
import ../rules/names
import ../rules/plan { Level }
import ./picture { Picture, Storey }

pub type Symbol = level(Level) | beneath | shaft | pillar | door(Kind)

pub fn symbols_in(picture: Picture) -> List<Symbol> {
  storeys = picture.storeys
  var found = storeys.reversed().map(it => Symbol.level(it.level))
  if storeys.any(has_dashes)
      or picture.wheels.any(it => it.is_hidden)
      or picture.numbers.any(it => it.is_hidden) {
    found.push(:beneath)
  }

  if not picture.wheels.is_empty() { found.push(:shaft) }
  if storeys.any(it => not it.pillars.is_empty()) { found.push(:pillar) }
  for kind in Kind.all {
    if storeys.any(it => it.doors.any(door => door.kind == kind)) { found.push(:door(kind)) }
  }

  found
}

fn has_dashes(storey: Storey) -> Bool {
  not storey.hidden_walls.is_empty()
    or not storey.hidden_pillars.is_empty()
    or storey.doors.any(it => not it.hidden_outline.is_empty())
}

pub fn Symbol.words(self) -> Text {
  match self {
    :level(level) => "Level {names.numeral(level)}"
    :beneath => "Passes beneath"
    :shaft => "Shaft"
    :pillar => "Pillar"
    :door(kind) => names.capitalized(kind.noun)
  }
}

// How much of the row it takes up, with its words and the gap after them.
pub fn Symbol.width(self) -> F64 {
  match self {
    :level(_) => 104.0
    :beneath => 162.0
    :door(:locked) | :door(:secret) => 138.0
    else => 86.0
  }
}
