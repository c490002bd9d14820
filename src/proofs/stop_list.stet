// Lemmas about the lines of a list that `format` writes.
part of stop_list

spec fn line_of(row: [Text]) -> [u8] { csv.format_row(row, row.size, ',') + "\n" }
spec fn lines_of(rows: [List<Text>]) -> [u8] { rows.flat_map(row => line_of(row)) }

proof fn line_reads_back(row: [Text], rest: [u8]) {
  require row.size == 3

  claim csv.table_of(line_of(row) + rest, ',') == [bytes_of(row)] + csv.table_of(rest, ',')
  claim csv.is_table(line_of(row) + rest, ',', max_cells()) == csv.is_table(rest, ',', max_cells())

  csv.row_round_trip(row, ',', "\n", rest, false)
  csv.table_splits_at_first_record(row, line_of(row) + rest, ',')
}

proof fn lines_read_back(rows: [List<Text>]) {
  require every row in rows { row.size == 3 }

  claim csv.is_table(lines_of(rows), ',', max_cells())
  claim csv.table_of(lines_of(rows), ',') == rows.map(row => bytes_of(row))

  if rows.size > 0 {
    prove lines_of(rows) == line_of(rows[0]) + lines_of(rows[1..])
    line_reads_back(rows[0], lines_of(rows[1..]))
    lines_read_back(rows[1..])
  }
}

proof fn list_reads_back(list: [u8], rows: [List<Text>]) {
  require list == line_of(header) + lines_of(rows), every row in rows { row.size == 3 }

  claim is_csv(list) and rows_of(list).size > 0 and is_plain_header(rows_of(list)[0])
  claim later_rows(list) == rows.map(row => bytes_of(row))

  prove line_of(header) == "label,latitude,longitude\n"

  line_reads_back(header, lines_of(rows))
  lines_read_back(rows)
}
