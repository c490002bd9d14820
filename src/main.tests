// These tests run the real main on a simulated machine.
import server/scenarios {
  CommandResult, check_all_or_nothing, check_concurrent, read_file, read_file_bytes, run_command,
  start_command, write_file,
}
import ./envelope

const header = "label,latitude,longitude\n"
const stops = header + "Depot,52.520008,13.404954\n\"Bakery, rear\",52.5203,13.40471\n"
const rounded = header + "Depot,52.52001,13.40495\n\"Bakery, rear\",52.52030,13.40471\n"

// The machine starts with stops.csv, and with the route.psr that's packed from it. It also has
// /dev/stdin, as a healthy system does.
fn with_tool(scene: fn()) {
  scenarios.run(main, autostart: false, files: [("stops.csv", stops), ("/dev/stdin", "")], () => {
    expect run_command("pack stops.csv -o route.psr") == CommandResult {}
    scene()
  })
}

fn contents_of(name: Str) -> List<u8> {
  read_file_bytes(name) else panic("the test made this file")
}

fn ended_with(exit_code: Int, message: Str) -> CommandResult {
  CommandResult { exit_code, stderr: "routepack: {message}\n" }
}

// A file that came on standard input has no name.
fn file_was_refused(name: Str?, reason: Str) -> CommandResult {
  prefix = if name is some(named) { "\"{named}\": " } else { "" }
  ended_with(1, "{prefix}the file was refused: {reason}")
}

// ## Packing and unpacking

test "a route comes back at five places, or at those that were asked for" with scenarios {
  with_tool(() => {
    expect run_command("unpack route.psr") == CommandResult { stdout: rounded }
    expect run_command("pack -p 1 -o coarse.psr", input: stops) == CommandResult {}
    expect run_command("unpack - -o coarse.csv", input: contents_of("coarse.psr"))
      == CommandResult {}
    expect read_file("coarse.csv") == header + "Depot,52.5,13.4\n\"Bakery, rear\",52.5,13.4\n"
  })
}

test "unpacking and packing again gives the same bytes" with scenarios {
  places = each(0..=16)
  with_tool(() => {
    expect run_command("pack stops.csv -p {places} -o first.psr") == CommandResult {}
    expect run_command("unpack first.psr -o back.csv") == CommandResult {}
    expect run_command("pack back.csv -p {places} -o second.psr") == CommandResult {}
    expect contents_of("second.psr") == contents_of("first.psr")
  })
}

test "a route at the map's edges goes from the coarsest precision to the finest" with scenarios {
  edges = "\u{feff}Label, Latitude ,LONGITUDE\r\n\r\n Pole ,90,-180\r\nTie, +0.5 ,-2.5\r\n"
    + ",-0.4,179.99999999999999995"
  finest = header
    + " Pole ,90.0000000000000000,-180.0000000000000000\n"
    + "Tie,0.5000000000000000,-2.5000000000000000\n"
    + ",-0.4000000000000000,180.0000000000000000\n"

  with_tool(() => {
    write_file("edges.csv", edges)
    expect run_command("pack edges.csv -p 0 -o coarse.psr") == CommandResult {}
    expect run_command("unpack coarse.psr")
      == CommandResult { stdout: header + " Pole ,90,-180\nTie,1,-3\n,0,180\n" }
    expect run_command("pack edges.csv --precision 16 --out fine.psr") == CommandResult {}
    expect run_command("diff coarse.psr fine.psr -o finer.psu") == CommandResult {}
    expect run_command("apply coarse.psr finer.psu -o got.psr") == CommandResult {}
    expect run_command("unpack got.psr") == CommandResult { stdout: finest }
    expect run_command("unpack finer.psu")
      == file_was_refused("finer.psu", "it's an update, not a packed route")
  })
}

test "a stop that's off the map is refused, even if rounding would bring it back" with scenarios {
  with_tool(() => {
    expect run_command("pack -p 0", input: header + "Depot,53.8,-1.5\n\nPole,90.000001,0\n")
      == ended_with(1, "line 4: the latitude isn't from -90 to 90")
  })
}

test "a refused file gives no stops, and leaves the output as it was" with scenarios {
  with_tool(() => {
    file = contents_of("route.psr")
    expect run_command("unpack", input: file[..file.size - 1])
      == file_was_refused(none, "it's cut short, or its header is damaged")
    expect run_command("unpack -o stops.csv", input: file.replace("Depot", "Depoy"))
      == file_was_refused(none, "it's damaged")
    expect run_command("unpack stops.csv")
      == file_was_refused("stops.csv", "it isn't a packed route")
    expect read_file("stops.csv") == stops
  })
}

test "unpack says that an update is one, and names it" with scenarios {
  with_tool(() => {
    write_file("1.psu", envelope.seal(:update, "any body"))
    expect run_command("unpack 1.psu")
      == file_was_refused("1.psu", "it's an update, not a packed route")
  })
}

test "a refused list leaves the output as it was" with scenarios {
  with_tool(() => {
    before = contents_of("route.psr")
    expect run_command("pack -o route.psr", input: stops + "Pole,90.1,0\n")
      == ended_with(1, "line 4: the latitude isn't from -90 to 90")
    expect contents_of("route.psr") == before
  })
}

// ## Files and streams

test "a command that can't be carried out says why" with scenarios {
  with_tool(() => {
    expect run_command("unpack missing") == ended_with(2, "\"missing\": no such file or folder")
    expect run_command("pack stops.csv -o ./stops.csv")
      == ended_with(2, "the output would replace the input")
    expect run_command("pack stops.csv -o missing/route.psr")
      == ended_with(3, "couldn't write the output: \"missing/route.psr\": no such file or folder")
    expect run_command("pack stops.csv -p 17 -o route.psr").exit_code == 2
    expect run_command("").exit_code == 2
    expect run_command("pack --help").stdout.contains("--precision")
  })
}

test "an output that can't even be looked at gives exit code 3" with scenarios {
  with_tool(() => {
    write_file("private/route.psr", "yesterday's route")
    scenarios.main_host().edit_disk(disk => disk.denied = ["private/route.psr"])
    expect run_command("pack stops.csv -o private/route.psr")
      == ended_with(3, "couldn't write the output: \"private/route.psr\": access is denied")
  })
}

test "no file is replaced if there's no telling what standard input is" with scenarios {
  (command, input_name) = each(("pack", "stops.csv"), ("unpack", "route.psr"))
  is_missing = each(true, false)
  with_tool(() => {
    scenarios.main_host().edit_disk(disk => {
      if is_missing {
        _ = disk.files.swap_remove("/dev/stdin")
      } else {
        disk.denied = ["/dev/stdin"]
      }
    })

    input = contents_of(input_name)
    write_file("old", "yesterday's route")
    expect run_command("{command} -o old", input: input) == ended_with(
      2,
      "can't tell whether the output would replace the input, so name the input file",
    )
    expect run_command("{command} missing -o old")
      == ended_with(2, "\"missing\": no such file or folder")
    expect read_file("old") == "yesterday's route"

    expect run_command("{command} -o new", input: input) == CommandResult {}
    expect run_command("{command} {input_name} -o old") == CommandResult {}
    expect contents_of("old") == contents_of("new")

    // These never read standard input, so it doesn't matter to them.
    expect run_command("diff route.psr route.psr -o old") == CommandResult {}
    expect run_command("apply route.psr old -o new") == CommandResult {}
    expect contents_of("new") == contents_of("route.psr")
  })
}

test "packed bytes aren't sent to a terminal" with scenarios {
  with_tool(() => {
    expect run_command("pack stops.csv", has_terminal: true)
      == ended_with(2, "a packed route isn't text, so name a file with -o")
  })
}

test "whatever fails, an output is the old one or the new one" with scenarios {
  command = each("pack stops.csv -p 2 -o route.psr", "unpack route.psr -o stops.csv")
  with_tool(() => check_all_or_nothing(command))
}

// What a file holds before a save, compared with what's about to be written.
type Held = no_file | nothing | another_route | a_part | the_same | more

// `check_all_or_nothing` allows a run that fails to leave either file, so this says which.
test "a failed save is reported by how far it got, whatever the file held" with scenarios {
  (fault, reason, is_replaced) = each<(scenarios.DiskFault, Str, Bool)>(
    (:full, "the disk is full", false),
    (:error, "the system reported an error", false),
    (:error_after(0), "the system reported an error", false),
    (:error_after(1), "the system reported an error", true),
  )

  (command, output) = each(("pack stops.csv", "route.psr"), ("unpack route.psr", "rounded.csv"))
  held = each(Held.all)
  outcome = if is_replaced {
    "the file has the whole new output, but a power cut may undo that"
  } else {
    "couldn't write the output"
  }

  with_tool(() => {
    write_file("rounded.csv", rounded)
    new = contents_of(output)
    before: List<u8>? = match held {
      :no_file => none
      :nothing => some([])
      :another_route => copy "yesterday's route".bytes
      :a_part => copy new[..new.size - 1]
      :the_same => copy new
      :more => concat([new, "\n"])
    }

    if before is some(bytes) { write_file("out", bytes) }
    scenarios.set_disk_fault(fault)
    expect run_command("{command} -o out") == ended_with(3, "{outcome}: \"out\": {reason}")
    expect read_file_bytes("out") == if is_replaced { some(new) } else { before }
  })
}

table Concurrent | arguments: Str {
  pack_coarse    | "pack stops.csv -p 2 -o route.psr"
  pack_fine      | "pack stops.csv -p 7 -o route.psr"
  unpack         | "unpack route.psr"
}

test "two commands at once act as if one ran after the other" (
  first: Concurrent,
  second: Concurrent,
) with scenarios {
  with_tool(() => check_concurrent(first.arguments, second.arguments))
}

test "a reader that goes away ends the tool with 141" with scenarios {
  with_tool(() => {
    process = start_command("unpack route.psr")
    process.close_output()
    expect process.wait_for_exit(1m) == 141
  })
}

// ## Exports

test "pack finds its columns by name, and leaves the others out" with scenarios {
  input = "kg, LON ,,Label,kg,Latitude,\n12,151.2153,x, Quay ,3,-33.8565,\n,151.2095,,,,-33.86,y\n"
  with_tool(() => {
    expect run_command("pack -p 3 -o quay.psr", input: input) == CommandResult {}
    expect run_command("unpack quay.psr")
      == CommandResult { stdout: header + " Quay ,-33.857,151.215\n,-33.860,151.210\n" }
  })
}

test "an export with a column twice, or with a short row, is refused" with scenarios {
  with_tool(() => {
    expect run_command("pack", input: "label,lat,lng,Latitude\nDepot,53.8,-1.5,53.8\n")
      == ended_with(1, "line 1: the header has more than one latitude column (latitude or lat)")
    input = "label,lat,lng,notes\nDepot,53.8,-1.5,\n7 Park Lane,53.82645,-1.56134\n"
    expect run_command("pack", input: input)
      == ended_with(1, "line 3: expected 4 cells, as in the header, but found 3")
  })
}

const export = "Order,Address,Lng,Lat,Notes\r\n"
  + "481201,\"4 Mill Road, Leeds\",-1.570205,53.820115,\"Ring twice, then \"\"wait\"\"\"\r\n"
  + "481202,Café Été,-1.566018,53.823904,\r\n"
  + ",Depot,-1.548567,53.801277,Back by 17:00\r\n"

test "--label names the label's column, and the export packs as its plain list does"
    with scenarios {
  stdout = """
    label,latitude,longitude
    "4 Mill Road, Leeds",53.82012,-1.57021
    Café Été,53.82390,-1.56602
    Depot,53.80128,-1.54857

    """

  with_tool(() => {
    write_file("export.csv", export)
    expect run_command("pack export.csv --label address -o export.psr") == CommandResult {}
    expect run_command("unpack export.psr") == CommandResult { stdout }
    expect run_command("pack -o plain.psr", input: stdout) == CommandResult {}
    expect contents_of("export.psr") == contents_of("plain.psr")
  })
}

test "a list without the column that --label names is refused" with scenarios {
  with_tool(() => {
    expect run_command("pack --label customer", input: "label,lat,lng\nDepot,53.8,-1.5\n")
      == ended_with(1, "line 1: the header has no column called \"customer\"")
    expect run_command("pack --label customer") == ended_with(
      1,
      "line 1: the list has to start with a header, such as customer,latitude,longitude",
    )
  })
}

test "--label can't be blank or a coordinate's name, and is only for pack" with scenarios {
  command = each(
    "pack --label",
    "pack --label=",
    "pack --label ' \t'",
    "pack --label '\u{a0}'",
    "pack --label latitude",
    "pack --label Lat",
    "pack --label LONGITUDE",
    "pack --label ' lon '",
    "pack --label lng",
    "unpack route.psr --label label",
    "diff route.psr route.psr --label label",
    "apply route.psr same.psu --label label",
  )

  with_tool(() => {
    expect run_command("diff route.psr route.psr -o same.psu") == CommandResult {}
    done = run_command(command, input: "label,lat,lng,\nDepot,53.8,-1.5,\n")
    expect done.exit_code == 2 and done.stdout == "" and done.stderr.contains("--label")
  })
}

// ## Faulty exports

test "stray quotes that would lose or move a stop refuse the list" with scenarios {
  (line, input) = each(
    (2, "label,notes,lat,lng\nFarm,\"Ring twice,,\nQuay,Pipe of 12\",53.9,-1.6\n"),
    (3, "label,latitude,longitude,notes\nA,1,2,ring bell\nB,3,4,\"\nC,,,\"\n"),
    (2, "label,lat,lng,notes,driver\nDepot,53.8,-1.5,,\"Al\nQuay,53.9,-1.6,Pipe of 12\"\n"),
    (2, "label,lat,lng,notes\nDepot,53.8,-1.5,\"Ring\n4 Mill Road, Leeds,53.9,-1.6,12\"\n"),
    (2, "label,lat,lng,notes\nA,1,2,\"x\rB,3,4,y\"\n"),
  )

  with_tool(() => {
    expect run_command("pack -o new.psr", input: input)
      == ended_with(1, "line {line}: a cell has a line break, so look for a stray quote")
    expect read_file_bytes("new.psr") is none
  })
}

test "a block of zero bytes that would lose a stop refuses the list" with scenarios {
  input = "Order,Address,Lng,Lat,Notes\n1,Depot,-1.5,53.8,\n2,Quay,-1.6,53.9,Ring"
    + "\u{0}".repeat(24)
    + "door\n4,Farm,-1.8,53.6,\n"

  with_tool(() => {
    expect run_command("pack --label address", input: input)
      == ended_with(1, "line 3: a cell has a zero byte, so the file may be damaged")
  })
}

test "a good row isn't blamed for a stray quote above it" with scenarios {
  input = """
    Order,Address,Lng,Lat,Notes
    1,Depot,-1.5,53.8,"Ring twice
    2,Quay,-1.6,53.9,
    3,"4 Mill Road, Leeds",-1.7,53.7,

    """

  with_tool(() => {
    expect run_command("pack --label address", input: input)
      == ended_with(1, "line 2: there's text after a cell's closing quote")
  })
}

test "an export that has lost its line breaks is refused" with scenarios {
  input = "Order,Address,Lng,Lat,Notes 481201,\"4 Mill Road, Leeds\",-1.570205,53.820115,"
    + "Ring twice ,Depot,-1.548567,53.801277,\n"

  with_tool(() => {
    expect run_command("pack --label address", input: input) == ended_with(
      1,
      "line 1: the header has a number for a column's name, and no row follows it, "
        + "so line breaks may be missing",
    )
  })
}

test "a sound export may have a number for a column's name, and tabs in its notes" with scenarios {
  no_rows = "Order,Address,Lng,Lat,Notes,2027\r\n"
  day = "Order,Address,Lng,Lat,Notes,12\r\n"
    + "1,Depot,-1.5485,53.8015,\"Flats 2, 4, 6, 8, 10\tPipe of 12\"\"\",x\r\n"
    + "2,Quay,-1.6,53.9,,\r\n"

  with_tool(() => {
    expect run_command("pack --label address -o none.psr", input: no_rows) == CommandResult {}
    expect run_command("unpack none.psr") == CommandResult { stdout: header }
    expect run_command("pack --label address -p 3 -o day.psr", input: day) == CommandResult {}
    expect run_command("unpack day.psr")
      == CommandResult { stdout: header + "Depot,53.802,-1.549\nQuay,53.900,-1.600\n" }
  })
}

// ## Updates

const morning = """
  label,latitude,longitude
  Depot,53.801277,-1.548567
  "4 Mill Road, Leeds",53.820115,-1.570205
  "18 Mill Road, Leeds",53.820342,-1.570611
  Café Été,53.823904,-1.566018
  7 Park Lane,53.826450,-1.561337
  9 York Close,53.829001,-1.559990
  Depot,53.801277,-1.548567

  """

const noon = """
  label,latitude,longitude
  Depot,53.801277,-1.548567
  7 Park Lane,53.826450,-1.561337
  9 York Close,53.829001,-1.559990
  "Pickup ""B"", rear door",53.827775,-1.563125
  "4 Mill Road, Leeds",53.820115,-1.570205
  Café Été,53.823954,-1.566018
  Depot,53.801277,-1.548567

  """

// This adds two packed routes to the machine. 1.psu leads from morning to noon, and 2.psu back.
fn with_updates(scene: fn()) {
  with_tool(() => {
    write_file("morning.csv", morning)
    write_file("noon.csv", noon)
    expect run_command("pack morning.csv -o morning.psr") == CommandResult {}
    expect run_command("pack noon.csv -o noon.psr") == CommandResult {}
    expect run_command("diff morning.psr noon.psr -o 1.psu") == CommandResult {}
    expect run_command("diff noon.psr morning.psr -o 2.psu") == CommandResult {}
    scene()
  })
}

test "diff writes the update from its first file to its second, and always the same one"
    with scenarios {
  with_updates(() => {
    route = packed.decode(contents_of("morning.psr"))
    expect packed.encode(update.apply(route, contents_of("1.psu"))) == contents_of("noon.psr")
    expect run_command("diff morning.psr noon.psr -o again.psu") == CommandResult {}
    expect contents_of("again.psu") == contents_of("1.psu")
  })
}

test "diff names the file that it refuses, and writes nothing" with scenarios {
  (name, reason) = each(
    ("cut.psr", "it's cut short, or its header is damaged"),
    ("damaged.psr", "it's damaged"),
    ("1.psu", "it's an update, not a packed route"),
    ("noon.csv", "it isn't a packed route"),
  )

  inputs = each("{name} noon.psr", "noon.psr {name}")
  with_updates(() => {
    write_file("cut.psr", contents_of("noon.psr")[..50])
    write_file("damaged.psr", contents_of("noon.psr").replace("Park", "Pork"))
    expect run_command("diff {inputs}") == file_was_refused(name, reason)
    expect run_command("diff {inputs} -o out") == file_was_refused(name, reason)
    expect read_file_bytes("out") is none
  })
}

test "diff takes just two named files, and no precision" with scenarios {
  arguments = each(
    "",
    "noon.psr",
    "- noon.psr",
    "noon.psr -",
    "-- noon.psr -",
    "noon.psr noon.psr noon.psr",
    "noon.psr noon.psr -p 5",
  )
  with_updates(() => {
    done = run_command("diff {arguments}", input: contents_of("noon.psr"))
    expect done.exit_code == 2 and done.stdout == ""
  })
}

test "diff writes neither to a terminal nor over an input" with scenarios {
  input = each("morning.psr", "noon.psr")
  with_updates(() => {
    before = contents_of(input)
    expect run_command("diff morning.psr noon.psr", has_terminal: true)
      == ended_with(2, "an update isn't text, so name a file with -o")
    expect run_command("diff morning.psr noon.psr -o {input}")
      == ended_with(2, "the output would replace the input")
    expect contents_of(input) == before
  })
}

test "a handheld catches up through several updates" with scenarios {
  with_updates(() => {
    expect run_command("apply morning.psr 1.psu 2.psu 1.psu -o got.psr") == CommandResult {}
    expect contents_of("got.psr") == contents_of("noon.psr")
    stdout = """
      label,latitude,longitude
      Depot,53.80128,-1.54857
      7 Park Lane,53.82645,-1.56134
      9 York Close,53.82900,-1.55999
      "Pickup ""B"", rear door",53.82778,-1.56313
      "4 Mill Road, Leeds",53.82012,-1.57021
      Café Été,53.82395,-1.56602
      Depot,53.80128,-1.54857

      """

    expect run_command("unpack got.psr") == CommandResult { stdout }
  })
}

table BadApply    | inputs: Str                     | at_fault: Str | reason: Str {
  repeated        | "morning.psr 1.psu 1.psu"       | "1.psu"       | "it was already applied"
  missed          | "morning.psr 1.psu 3.psu"       | "3.psu"       | "it was made from another route"
  cut_update      | "morning.psr 1.psu cut.psu"     | "cut.psu"     | "it's cut short, or its header is damaged"
  damaged_update  | "morning.psr damaged.psu 2.psu" | "damaged.psu" | "it's damaged"
  damaged_route   | "damaged.psr 1.psu"             | "damaged.psr" | "it's damaged"
  swapped         | "1.psu morning.psr"             | "1.psu"       | "it's an update, not a packed route"
  route_as_update | "morning.psr noon.psr"          | "noon.psr"    | "it's a packed route, not an update"
  list_as_update  | "morning.psr noon.csv"          | "noon.csv"    | "it isn't an update"
}

test "one refused file refuses the whole of apply, which names it" with scenarios {
  bad = each(BadApply.all)
  with_updates(() => {
    expect run_command("pack noon.csv -p 6 -o fine.psr") == CommandResult {}
    expect run_command("diff morning.psr fine.psr -o 3.psu") == CommandResult {}
    write_file("cut.psu", contents_of("2.psu")[..30])
    write_file("damaged.psu", contents_of("1.psu").replace("rear", "roar"))
    write_file("damaged.psr", contents_of("morning.psr").replace("Park", "Pork"))
    write_file("out", "yesterday's route")

    expected = file_was_refused(bad.at_fault, bad.reason)
    expect run_command("apply {bad.inputs}") == expected
    expect run_command("apply {bad.inputs} -o out") == expected
    expect read_file("out") == "yesterday's route"
  })
}

test "apply takes a named route and at least one named update, and no precision" with scenarios {
  arguments = each(
    "",
    "morning.psr",
    "- 1.psu",
    "morning.psr -",
    "noon.psr 2.psu -",
    "morning.psr 1.psu -p 5",
    "morning.psr 2.psu missing",
  )
  with_updates(() => {
    done = run_command("apply {arguments}", input: contents_of("1.psu"))
    expect done.exit_code == 2 and done.stdout == ""
  })
}

test "apply writes neither to a terminal nor over an input" with scenarios {
  input = each("noon.psr", "2.psu", "1.psu")
  with_updates(() => {
    before = contents_of(input)
    expect run_command("apply noon.psr 2.psu 1.psu", has_terminal: true)
      == ended_with(2, "a packed route isn't text, so name a file with -o")
    expect run_command("apply noon.psr 2.psu 1.psu -o {input}")
      == ended_with(2, "the output would replace the input")
    expect contents_of(input) == before
  })
}

test "whatever fails, an update or an updated route is the old one or the new one" with scenarios {
  command = each("diff noon.psr noon.psr -o 1.psu", "apply morning.psr 1.psu 2.psu -o noon.psr")
  with_updates(() => check_all_or_nothing(command))
}

test "apply sees a whole update, even while diff replaces it" with scenarios {
  with_updates(() => {
    check_concurrent("diff morning.psr morning.psr -o 1.psu", "apply morning.psr 1.psu -o got.psr")
  })
}
