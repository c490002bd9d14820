test "the layout, worked by hand" {
  expect seal("hi") == ['P', 'S', 'R', 1, 2, 'h', 'i', 0x3e, 0xb5, 0xe1, 0xf9]
  expect open(seal("hi")) == "hi".bytes
}

test "a file that's cut anywhere is reported as cut short" {
  file = seal("x".repeat(200))
  for size in 0..file.size { expect open(file[..size]) fails :cut_short }
}

test "each other kind of refusal" {
  file = seal("hi")
  expect open("label,latitude,longitude\n") fails :not_a_route
  expect open(concat(["PSR", [2], file[4..]])) fails :unknown_version
  expect open(concat([file, [0]])) fails :damaged
  expect open(file.replace("hi", "ho")) fails :damaged
}
