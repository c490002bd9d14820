test "a coordinate goes to the nearest step, and a tie goes away from zero" {
  expect parse("52.520008", :latitude, 5) == 5_252_001
  expect parse("52.520004", :latitude, 5) == 5_252_000
  expect parse("52.520005", :latitude, 5) == 5_252_001
  expect parse("-52.520005", :latitude, 5) == -5_252_001
  expect parse("-0.000004", :latitude, 5) == 0
  expect parse("+007.5", :latitude, 0) == 8
  expect parse("13", :longitude, 3) == 13_000
  expect parse("179.9999999", :longitude, 5) == 18_000_000
}

test "digits that a float would lose still count" {
  expect parse("0.49999999999999999999999999999999", :latitude, 0) == 0
  expect parse("1.005", :latitude, 2) == 101
  expect parse("-179.99999999999999994", :longitude, 16) == -1_799_999_999_999_999_999
}

test "the edges of the map are in range, and nothing past them is" (precision: Precision) {
  expect parse("90.000", :latitude, precision) == 90 * Int(10).pow(precision)
  expect parse("-180", :longitude, precision) == -180 * Int(10).pow(precision)
  expect parse("90.00000000000000000001", :latitude, precision) fails :out_of_range
  expect parse("-91", :latitude, precision) fails :out_of_range
  expect parse("180.1", :longitude, precision) fails :out_of_range
  expect parse("99999999999999999999999", :longitude, precision) fails :out_of_range
}

test "only a plain decimal is a number" {
  text = each("", "-", ".", ".5", "5.", "1.2.3", "1,5", "--1", "1e-5", "NaN", "52N", " 1", "1.-5")
  expect parse(text, :latitude, 5) fails :not_a_number
}

test "a coordinate is written with all of its places" {
  expect format(5_252_000, 5) == "52.52000"
  expect format(-5, 5) == "-0.00005"
  expect format(0, 2) == "0.00"
  expect format(-74, 0) == "-74"
  expect format(-1_800_000_000_000_000_000, 16) == "-180.0000000000000000"
}
