// What things are called, on the map and in its key.
import ./grid { Point }
import ./plan { Level }
import ./rooms { Entrance, Tag }

// Levels have Roman numerals, so that they aren't taken for chambers.
pub table numeral(level: Level) -> Str {
  0    => "I"
  1    => "II"
  2    => "III"
  else => "IV"
}

// A to Z, and then AA, AB and so on.
fn letters(index: Size) -> Text {
  last = "{Char(u8('A') + u8(index % 26))}"
  if index < 26 { last } else { letters(index / 26 - 1) + last }
}

pub fn shaft_letter(index: Size) -> Text { letters(index) }

// Entrances have small letters, but only on a side that has several.
pub fn entrance_letter(entrances: [Entrance], index: Size) -> Text? {
  side = entrances[index].side
  if entrances.count(it => it.side == side) == 1 { return none }
  letters(entrances[..index].count(it => it.side == side)).lower_ascii()
}

// Such as "west entrance" or "west entrance b".
pub fn entrance_name(entrances: [Entrance], index: Size) -> Text {
  name = "{entrances[index].side.name} entrance"
  if entrance_letter(entrances, index) is some(letter) { "{name} {letter}" } else { name }
}

pub fn capitalized(words: Str) -> Text {
  words.first_bytes(1).upper_ascii() + words[words.first_bytes(1).size..]
}

const chamber_names: List<Text> = [
  "Lamp Room", "Hall of Pillars", "Pony Stables", "Brine Cistern", "Chapel of Salt",
  "Crystal Grotto", "The Old Face", "Powder Store", "Whispering Vault", "Tally Office",
  "The Weeping Room", "Cooper's Yard", "Rose Hollow", "Pump House", "The Drowned Stope",
  "Foreman's Rest", "Mirror Pool", "The Long Dark", "Widow's Pocket", "Glitter Hall",
  "Firedamp Hollow", "The Pickling Room", "Rope Walk", "Canary Loft", "The King's Cellar",
  "Bitter Well", "Statue Garden", "The Last Shift", "Echo Chamber",
]

// The name that a chamber has until it's given one.
pub fn chamber_name(tag: Tag) -> Text {
  name = chamber_names[tag.loop_number % chamber_names.size]
  round = tag.loop_number / chamber_names.size
  numbered = if round == 0 { name } else { "{name} ({round + 1})" }
  if tag.piece == 0 { numbered } else { "{numbered}, part {tag.piece + 1}" }
}

const compass: List<Text> = [
  "N", "NNE", "NE", "ENE", "E", "ESE", "SE", "SSE", "S", "SSW", "SW", "WSW", "W", "WNW", "NW",
  "NNW",
]

// Degrees clockwise from north, which is up the sheet.
pub fn bearing(from: Point, to: Point) -> F64 {
  (to.x - from.x).atan2(from.y - to.y).to_degrees().floor_mod(360.0)
}

// Names each bearing by the eight points of the compass, or by sixteen where two would share one.
// Any that still do are counted, as in "N 1" and "N 2".
pub fn compass_points(bearings: [F64]) -> List<Text> {
  rough = bearings.map(degrees => compass_point(degrees, 8))
  fine = List.filled_by(bearings.size, i => {
    if rough.count(it => it == rough[i]) == 1 { rough[i] } else { compass_point(bearings[i], 16) }
  })

  List.filled_by(fine.size, i => {
    if fine.count(it => it == fine[i]) == 1 { return fine[i] }
    "{fine[i]} {fine[..=i].count(it => it == fine[i])}"
  })
}

fn compass_point(degrees: F64, points: Int) -> Text {
  nearest = (degrees * F64(points) / 360.0).round().to_int_clamped(0, points) % points
  compass[nearest * 16 / points]
}

// "2", "2 and 3", or "2, 3 and 5".
pub fn listed(items: [Text]) -> Text {
  last = items.last() else return ""
  if items.size == 1 { last } else { "{items[..items.size - 1].join(", ")} and {last}" }
}

expect [0, 25, 26, 27, 702].map(i => shaft_letter(i)) == ["A", "Z", "AA", "AB", "AAA"]
expect compass_points([350.0, 95.0, 200.0]) == ["N", "E", "S"]
expect compass_points([70.0, 110.0, 178.0, 183.0]) == ["ENE", "ESE", "S 1", "S 2"]
expect chamber_name(Tag { loop_number: 29, piece: 1 }) == "Lamp Room (2), part 2"
