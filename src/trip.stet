// The rules about a whole trip, from a list to a packed file and back. This module is only proofs.
import ./degrees { Precision }
import ./packed
import ./stop_list { stop_rows }

// Every row comes back in its place, with its label, and within half a step of what it said.
pub proof fn every_stop_comes_back(list: [u8], precision: Precision) {
  require stop_list.is_list(list)

  spec file = packed.encode(stop_list.parse(list, precision))
  spec back = stop_list.format(packed.decode(file))

  claim stop_rows(back).size == stop_rows(list).size
  claim every i, row in stop_rows(list) { is_same_stop(row, stop_rows(back)[i], precision) }

  prove every i, row in stop_rows(list) { is_same_stop(row, stop_rows(back)[i], precision) } by {
    stop = stop_list.parse(list, precision).stops[i]
    degrees.exact_text_is_as_near(stop.latitude, stop_rows(back)[i][1], row[1].trim(), precision)
    degrees.exact_text_is_as_near(stop.longitude, stop_rows(back)[i][2], row[2].trim(), precision)
  }
}

// Any file that can be unpacked is packed again to the same bytes.
pub proof fn packs_again(file: [u8]) {
  claim if packed.decode(file) returns route {
    packed.encode(stop_list.parse(stop_list.format(route), route.precision)) == file
  }

  if packed.decode(file) returns route { stop_list.reads_back(route) }
}

spec fn is_same_stop(sent: [List<u8>], back: [List<u8>], precision: Int) -> Bool {
  sent.size == 3
    and back.size == 3
    and back[0] == sent[0]
    and degrees.are_within_half_a_step(back[1], sent[1].trim(), precision)
    and degrees.are_within_half_a_step(back[2], sent[2].trim(), precision)
}
