// The rules about a whole trip, from a list to a packed file and back. This module is only proofs.
import ./columns { LabelName }
import ./degrees { Precision }
import ./left_out
import ./packed
import ./stop_list { later_rows, rows_of, stop_rows }

// Every row comes back in its place, with its label, and within half a step of what it said.
pub proof fn every_stop_comes_back(list: [u8], precision: Precision, label_name: LabelName) {
  require stop_list.is_list(list, label_name)

  spec file = packed.encode(stop_list.parse(list, precision, label_name))
  spec sent = stop_rows(list, label_name)
  spec back = later_rows(stop_list.format(packed.decode(file)))

  claim back.size == sent.size
  claim every i, row in sent { is_same_stop(row, back[i], precision) }

  prove every i, row in sent { is_same_stop(row, back[i], precision) } by {
    stop = stop_list.parse(list, precision, label_name).stops[i]
    degrees.exact_text_is_as_near(stop.latitude, back[i][1], row[1].trim(), precision)
    degrees.exact_text_is_as_near(stop.longitude, back[i][2], row[2].trim(), precision)
  }
}

// Stray quotes and zeroed bytes lose a stop by making one cell of two lines' text. No accepted list
// has such a cell, in any column, unless `--label` names a column with a control character.
pub proof fn no_line_is_swallowed(list: [u8], label_name: LabelName) {
  require stop_list.is_list(list, label_name), every byte in label_name.bytes.trim() { byte >= ' ' }

  claim every row in rows_of(list) {
    every cell in row { is_from_one_line(cell) }
  }

  prove every i, row in rows_of(list) {
    every cell in row { is_from_one_line(cell) }
  } by {
    places = stop_list.places_of(list, label_name)
    if i == 0 {
      columns.name_is_printable(row, :label(label_name))
      columns.name_is_printable(row, :coordinate(:latitude))
      columns.name_is_printable(row, :coordinate(:longitude))
    } else {
      prove row == later_rows(list)[i - 1]
      degrees.coordinate_is_printable(row[places.latitude].trim(), :latitude)
      degrees.coordinate_is_printable(row[places.longitude].trim(), :longitude)
    }

    prove is_from_one_line(row[places.label])
    prove is_from_one_line(row[places.latitude])
    prove is_from_one_line(row[places.longitude])
    prove left_out.are_sound(row, places)
  }
}

// An export packs to the same bytes as a plain list of its labels, latitudes and longitudes.
pub proof fn export_packs_as_its_plain_list(
  export: [u8],
  label_name: LabelName,
  plain: [u8],
  precision: Precision,
) {
  require stop_list.is_list(export, label_name), stop_list.is_plain_list(plain)
  require later_rows(plain) == stop_rows(export, label_name)

  claim packed.encode(stop_list.parse(export, precision, label_name))
    == packed.encode(stop_list.parse(plain, precision))

  stop_list.plain_list_is_read_as_it_stands(plain)
  exported = stop_list.parse(export, precision, label_name)
  listed = stop_list.parse(plain, precision)
  prove every i, stop in exported.stops { listed.stops[i] == stop } by {
    row = later_rows(plain)[i]
    degrees.rounding_is_unique(stop.latitude, listed.stops[i].latitude, row[1].trim(), precision)
    degrees.rounding_is_unique(stop.longitude, listed.stops[i].longitude, row[2].trim(), precision)
  }
}

// Any file that can be unpacked is packed again to the same bytes.
pub proof fn packs_again(file: [u8]) {
  claim if packed.decode(file) returns route {
    packed.encode(stop_list.parse(stop_list.format(route), route.precision)) == file
  }

  if packed.decode(file) returns route { stop_list.reads_back(route) }
}

spec fn is_same_stop(sent: [List<u8>], back: [List<u8>], precision: Int) -> Bool {
  sent.size == 3
    and back.size == 3
    and back[0] == sent[0]
    and degrees.are_within_half_a_step(back[1], sent[1].trim(), precision)
    and degrees.are_within_half_a_step(back[2], sent[2].trim(), precision)
}

// A zero byte may be where a line break was.
spec fn is_from_one_line(cell: [u8]) -> Bool {
  every byte in cell.trim() { byte != '\n' and byte != '\r' and byte != 0 }
}
