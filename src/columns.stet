// Finds a list's three columns by their names in its header. Any others are left out.
import ./degrees { Axis }

const latitude_names: List<Text> = ["latitude", "lat"]
const longitude_names: List<Text> = ["longitude", "lon", "lng"]

// The name that's sought for the label's column.
pub type LabelName = Text
  where not it.is_blank(), "can't be blank",
    not is_coordinate_name(it), "can't be the name of a coordinate"

pub const default_label: LabelName = "label"

// How many cells each row has, and where its three are, counted from 0.
pub data Columns { count: Size, label: Size, latitude: Size, longitude: Size }
  where label < count and latitude < count and longitude < count

pub fn Columns.is_packed(self, position: Int) -> Bool {
  position == @label or position == @latitude or position == @longitude
}

pub type Column = label(name: Text) | coordinate(Axis)
pub type Problem = missing(Column) | repeated(Column)

// If several columns are wrong, this fails with the first of label, latitude and longitude.
pub fn find(header: [Text], label_name: LabelName) -> Columns fails Problem {
  names = header.map(name => normalized(name))
  Columns {
    count: header.size,
    label: position_of(:label(label_name), names),
    latitude: position_of(:coordinate(:latitude), names),
    longitude: position_of(:coordinate(:longitude), names),
  }
}

fn position_of(column: Column, names: [Text]) -> Size fails Problem {
  accepted = column.names()
  position = names.find_where(name => accepted.has(name)) else fail :missing(column)
  if names[position + 1..].any(name => accepted.has(name)) { fail :repeated(column) }
  position
}

fn Column.names(self) -> List<Text> {
  match self {
    :label(name) => [normalized(name)]
    :coordinate(:latitude) => latitude_names
    :coordinate(:longitude) => longitude_names
  }
}

fn is_coordinate_name(name: Str) -> Bool {
  latitude_names.has(normalized(name)) or longitude_names.has(normalized(name))
}

fn normalized(name: Str) -> Text { name.trim().lower_ascii() }

pub fn Problem.message(self) -> Text {
  match self {
    :missing(column) => "the header has no {column.description()}"
    :repeated(column) => "the header has more than one {column.description()}"
  }
}

fn Column.description(self) -> Text {
  match self {
    :label(name) => "column called \"{name}\""
    :coordinate(axis) => "{axis.name} column ({@names().join(" or ")})"
  }
}
