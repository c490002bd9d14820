test "the layout, worked by hand" {
  expect seal(:route, "hi") == ['P', 'S', 'R', 1, 2, 'h', 'i', 0x3e, 0xb5, 0xe1, 0xf9]
  expect open(:route, seal(:route, "hi")) == "hi".bytes
}

test "a file that's cut anywhere is reported as cut short" {
  kind = each(Kind.all)
  file = seal(kind, "x".repeat(200))
  for size in 0..file.size { expect open(kind, file[..size]) fails :cut_short }
}

test "each other kind of refusal" {
  file = seal(:route, "hi")
  expect open(:route, "label,latitude,longitude\n") fails :not_a_route
  expect open(:update, "label,latitude,longitude\n") fails :not_an_update
  expect open(:route, file.replace("PSR", "PSX")) fails :not_a_route
  expect open(:route, concat(["PSR", [2], file[4..]])) fails :unknown_version
  expect open(:route, concat([file, [0]])) fails :damaged
  expect open(:route, file.replace("hi", "ho")) fails :damaged
}

test "a file of the other kind is reported as what it is" {
  expect open(:update, seal(:update, "hi")) == "hi".bytes
  expect open(:route, seal(:update, "hi")) fails :is_an_update
  expect open(:update, seal(:route, "hi")) fails :is_a_route
}

test "damage to the letter doesn't turn one kind into the other" {
  expect open(each(Kind.all), seal(:route, "hi").replace("PSR", "PSU")) fails :damaged
  expect open(each(Kind.all), seal(:update, "hi").replace("PSU", "PSR")) fails :damaged
}
