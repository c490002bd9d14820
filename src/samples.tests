// Routes for the tests of several modules.
import ./degrees { Precision }
import ./route { Label, Route, Stop }

// The parts of a generated label, most of which mean something in CSV.
pub table Piece | text: Str {
  word          | "Depot"
  accented      | "Café 東京"
  comma         | ","
  quote         | "\""
  space         | " "
  formula       | "="
  order_mark    | "\u{feff}"
}

// Any values will do here, since `route_of` wraps them onto the map.
pub data Sketch { label: List<Piece>, north: Int, east: Int }

pub fn route_of(sketches: [Sketch], precision: Precision) -> Route {
  scale = Int(10).pow(precision)
  stops = sketches.map(sketch => Stop {
    label: Label(sketch.label.map(piece => piece.text).join("")),
    latitude: sketch.north % (90 * scale + 1),
    longitude: sketch.east % (180 * scale + 1),
  })

  Route { precision, stops }
}

// A route with a stop for each letter. The same letter is always the same stop.
pub fn lettered(letters: Str, precision: Precision = 5) -> Route {
  stops = letters.bytes.map(letter => Stop {
    label: Label("{Char(letter)}"),
    latitude: Int(letter) % 90,
    longitude: -Int(letter) % 180,
  })

  Route { precision, stops }
}

// There are few of these, so generated routes repeat their stops and share them with each other.
pub type Letter = u8 where 'a' <= it <= 'f'

pub fn spelled(letters: [Letter], precision: Precision) -> Route {
  lettered(letters.map(letter => "{Char(letter)}").join(""), precision)
}
