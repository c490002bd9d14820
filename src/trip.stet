// The rules about a whole trip, from a list to a packed file and back. This module is only proofs.
import ./columns { LabelName }
import ./degrees { Precision }
import ./packed
import ./stop_list { later_rows, stop_rows }

// Every row comes back in its place, with its label, and within half a step of what it said.
pub proof fn every_stop_comes_back(list: [u8], precision: Precision, label_name: LabelName) {
  require stop_list.is_list(list, label_name)

  spec file = packed.encode(stop_list.parse(list, precision, label_name))
  spec sent = stop_rows(list, label_name)
  spec back = later_rows(stop_list.format(packed.decode(file)))

  claim back.size == sent.size
  claim every i, row in sent { is_same_stop(row, back[i], precision) }

  prove every i, row in sent { is_same_stop(row, back[i], precision) } by {
    stop = stop_list.parse(list, precision, label_name).stops[i]
    degrees.exact_text_is_as_near(stop.latitude, back[i][1], row[1].trim(), precision)
    degrees.exact_text_is_as_near(stop.longitude, back[i][2], row[2].trim(), precision)
  }
}

// An export packs to the same bytes as a plain list of its labels, latitudes and longitudes.
pub proof fn export_packs_as_its_plain_list(
  export: [u8],
  label_name: LabelName,
  plain: [u8],
  precision: Precision,
) {
  require stop_list.is_list(export, label_name), stop_list.is_plain_list(plain)
  require later_rows(plain) == stop_rows(export, label_name)

  claim packed.encode(stop_list.parse(export, precision, label_name))
    == packed.encode(stop_list.parse(plain, precision))

  stop_list.plain_list_is_read_as_it_stands(plain)
  exported = stop_list.parse(export, precision, label_name)
  listed = stop_list.parse(plain, precision)
  prove every i, stop in exported.stops { listed.stops[i] == stop } by {
    row = later_rows(plain)[i]
    degrees.rounding_is_unique(stop.latitude, listed.stops[i].latitude, row[1].trim(), precision)
    degrees.rounding_is_unique(stop.longitude, listed.stops[i].longitude, row[2].trim(), precision)
  }
}

// Any file that can be unpacked is packed again to the same bytes.
pub proof fn packs_again(file: [u8]) {
  claim if packed.decode(file) returns route {
    packed.encode(stop_list.parse(stop_list.format(route), route.precision)) == file
  }

  if packed.decode(file) returns route { stop_list.reads_back(route) }
}

spec fn is_same_stop(sent: [List<u8>], back: [List<u8>], precision: Int) -> Bool {
  sent.size == 3
    and back.size == 3
    and back[0] == sent[0]
    and degrees.are_within_half_a_step(back[1], sent[1].trim(), precision)
    and degrees.are_within_half_a_step(back[2], sent[2].trim(), precision)
}
