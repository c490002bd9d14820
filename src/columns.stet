// Finds a list's three columns by their names in its header. Any others are left out.
import ./degrees { Axis }

const latitude_names: List<Text> = ["latitude", "lat"]
const longitude_names: List<Text> = ["longitude", "lon", "lng"]

// The name that's sought for the label's column.
pub type LabelName = Text
  where not it.is_blank(), "can't be blank",
    not is_coordinate_name(it), "can't be the name of a coordinate"

pub const default_label: LabelName = "label"

// How many cells each row has, and where its three are, counted from 0.
pub data Columns { count: Size, label: Size, latitude: Size, longitude: Size }
  where label < count and latitude < count and longitude < count

pub fn Columns.is_packed(self, position: Int) -> Bool {
  position == @label or position == @latitude or position == @longitude
}

pub type Column = label(name: Text) | coordinate(Axis)
pub type Problem = missing(Column) | repeated(Column)

// If several columns are wrong, this fails with the first of label, latitude and longitude.
pub fn find(header: [Text], label_name: LabelName) -> Columns fails Problem {
  claim succeeds == has_columns(bytes_of(header), label_name)
  claim if succeeds { result.places() == places_in(bytes_of(header), label_name) }

  // No column is read as two things.
  claim if succeeds {
    result.label != result.latitude
      and result.label != result.longitude
      and result.latitude != result.longitude
  }

  Columns {
    count: header.size,
    label: position_of(:label(label_name), header),
    latitude: position_of(:coordinate(:latitude), header),
    longitude: position_of(:coordinate(:longitude), header),
  }
}

fn position_of(column: Column, header: [Text]) -> Size fails Problem {
  claim succeeds == is_once_in(bytes_of(header), column)
  claim if succeeds { result == place_in(bytes_of(header), column) }

  accepted = column.names()
  matches = header.map(name => accepted.has(normalized(name)))
  prove matches == bytes_of(header).map(name => is_name_of(name, column))
  position = matches.find(true) else fail :missing(column)
  if matches[position + 1..].has(true) { fail :repeated(column) }
  position
}

fn Column.names(self) -> List<Text> {
  match self {
    :label(name) => [normalized(name)]
    :coordinate(:latitude) => latitude_names
    :coordinate(:longitude) => longitude_names
  }
}

fn is_coordinate_name(name: Str) -> Bool {
  latitude_names.has(normalized(name)) or longitude_names.has(normalized(name))
}

fn normalized(name: Str) -> Text { name.trim().lower_ascii() }

// A column's name has no line break or other byte below a space, unless it was sought with one.
pub proof fn name_is_printable(header: [List<u8>], column: Column) {
  require is_once_in(header, column)
  require if column is :label(sought) {
    every byte in sought.bytes.trim() { byte >= ' ' }
  }

  claim every byte in header[place_in(header, column)].trim() { byte >= ' ' }
}

// ## What a header means

pub spec data Places { count: Int, label: Int, latitude: Int, longitude: Int }

pub spec fn Columns.places(self) -> Places {
  Places { count: @count, label: @label, latitude: @latitude, longitude: @longitude }
}

pub spec fn has_columns(header: [List<u8>], label_name: Str) -> Bool {
  is_once_in(header, :label(label_name))
    and is_once_in(header, :coordinate(:latitude))
    and is_once_in(header, :coordinate(:longitude))
}

pub spec fn places_in(header: [List<u8>], label_name: Str) -> Places {
  Places {
    count: header.size,
    label: place_in(header, :label(label_name)),
    latitude: place_in(header, :coordinate(:latitude)),
    longitude: place_in(header, :coordinate(:longitude)),
  }
}

pub spec fn bytes_of(cells: [Text]) -> List<List<u8>> { cells.map(cell => cell.bytes) }

spec fn is_once_in(header: [List<u8>], column: Column) -> Bool {
  header.any(name => is_name_of(name, column)) and every i, name in header {
    if is_name_of(name, column) { i == place_in(header, column) }
  }
}

spec fn place_in(header: [List<u8>], column: Column) -> Int {
  header.find_where(name => is_name_of(name, column)) else -1
}

// This repeats the names on purpose, so that a slip in their lists breaks a proof.
spec fn is_name_of(name: [u8], column: Column) -> Bool {
  key = key_of(name)
  match column {
    :label(sought) => key == key_of(sought)
    :coordinate(:latitude) => key == "latitude" or key == "lat"
    :coordinate(:longitude) => key == "longitude" or key == "lon" or key == "lng"
  }
}

spec fn key_of(name: [u8]) -> [u8] { name.trim().lower_ascii() }

pub fn Problem.message(self) -> Text {
  match self {
    :missing(column) => "the header has no {column.description()}"
    :repeated(column) => "the header has more than one {column.description()}"
  }
}

fn Column.description(self) -> Text {
  match self {
    :label(name) => "column called \"{name}\""
    :coordinate(axis) => "{axis.name} column ({@names().join(" or ")})"
  }
}
