fn find_in(header: Str, label_name: LabelName = default_label) -> Columns {
  find(header.split(',').map(name => "{name}"), label_name)
}

fn refusal(header: Str) -> Text {
  _ = find_in(header) catch problem { return problem.message() }
  "accepted"
}

test "each column is found by any of its names, whatever its capitals and spaces" {
  latitude = each("latitude", "lat", " LAT\t")
  longitude = each("longitude", "lon", "lng", "  Lng")
  expect find_in("{longitude}, Label ,{latitude}")
    == Columns { count: 3, label: 1, latitude: 2, longitude: 0 }
}

test "the other columns' names may be empty, repeated, or nearly one of the three" {
  expect find_in("kg,lon,,label,kg,lat,,long,lat 2,labels")
    == Columns { count: 10, label: 3, latitude: 5, longitude: 1 }
}

test "a column that's missing or there twice is named" {
  expect refusal("name,lat,lng") == "the header has no column called \"label\""
  expect refusal("label,lng") == "the header has no latitude column (latitude or lat)"
  expect refusal("label,lat,long") == "the header has no longitude column (longitude or lon or lng)"
  expect refusal("label,lat,lng,LABEL") == "the header has more than one column called \"label\""
  expect refusal("label,lat,lng,Latitude")
    == "the header has more than one latitude column (latitude or lat)"
  expect refusal("lng,lng,label,lat")
    == "the header has more than one longitude column (longitude or lon or lng)"
}

test "of several wrong columns, it's the first of label, latitude and longitude" {
  expect find_in("lng,lon,lat,lat") fails :missing(:label("label"))
  expect find_in("label,label") fails :repeated(:label("label"))
  expect find_in("lng,lon,label") fails :missing(:coordinate(:latitude))
  expect find_in("label,lat,lat") fails :repeated(:coordinate(:latitude))
}

test "with another name for the label, a column called label is just another column" {
  expect find_in("label,lat, ADDRESS,lng,Label", each("address", " Address\t"))
    == Columns { count: 5, label: 2, latitude: 1, longitude: 3 }
  expect find_in("label,lat,lng", "Customer") fails :missing(:label("Customer"))
  expect find_in("to,lat,lng,To", "to") fails :repeated(:label("to"))
}

test "only ASCII capitals, and spaces at the ends, are ignored in a name" {
  expect find_in("Arrêt à,lat,lng", "ARRêT à").label == 0
  expect find_in("Arrêt à,lat,lng", each("ARRÊT à", "Arrêt  à", "Arrêt")) fails :missing(:label(_))
}
