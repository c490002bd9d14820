// A route whose coordinates have been rounded. Both layouts hold one of these exactly.
import ./degrees { Precision, Steps }

// A label has no line breaks, so a stray quote in a list can't swallow the stops that follow it.
pub type Label = Text where it.bytes.all(byte => byte >= ' ' and byte != 0x7f)

pub data Stop { label: Label, latitude: Steps, longitude: Steps }

pub data Route { precision: Precision, stops: List<Stop> }
  where every stop in stops { stop.is_on_map(precision) }

pub fn Stop.is_on_map(self, precision: Precision) -> Bool {
  degrees.is_in_range(@latitude, :latitude, precision)
    and degrees.is_in_range(@longitude, :longitude, precision)
}
