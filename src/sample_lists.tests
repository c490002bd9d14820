// Lists for the tests of stop_list and left_out.
import csv
import random
import ./route { Route }
import ./stop_list { format, parse }

pub const first_line = "label,latitude,longitude\n"

// Returns the message that a list is refused with, or "accepted".
pub fn refusal(input: [u8]) -> Text {
  _ = parse(input, 5) catch mistake { return "{mistake}" }
  "accepted"
}

// The route's list, with a column more for each filler, and with its columns shuffled.
pub fn export_of(route: Route, fillers: [Text], seed: u64) -> Text {
  var order = List.filled_by(3 + fillers.size, i => i), rng = random.new(seed)
  rng.shuffle(edit order)

  var export = "\u{feff}"
  for i, row in csv.rows(format(route), ',') {
    cells = row + if i % 2 == 0 { fillers } else { fillers.reversed() }
    csv.add_exact_row(edit export, order.map(position => cells[position]), ',', :crlf)
  }

  export
}
