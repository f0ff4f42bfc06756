// These tests run the real main on a simulated machine.
import server/scenarios { CommandResult, run_command }

// Runs the command on three files, each given with semicolons between its lines.
fn run(
  tracks: [u8],
  cars: [u8],
  waybills: [u8],
  options: Str = "",
  operands: Str = "tracks cars waybills",
) -> CommandResult {
  texts = [tracks, cars, waybills].map(text => text.replace("; ", "\n"))
  files: List<(Str, [u8])> = [("tracks", texts[0]), ("cars", texts[1]), ("waybills", texts[2])]
  var result: CommandResult? = none
  scenarios.run(main, autostart: false, files: files, () => {
    result = run_command("{operands} {options}".trim())
  })

  result else panic("the command has run")
}

fn refused(message: Str) -> CommandResult {
  CommandResult { exit_code: 2, stderr: "switchlist: {message}\n" }
}

// The result when the list is this work, and then these lines of its report.
fn printed(work: Str, report: [Text] = []) -> CommandResult {
  if report.is_empty() { return CommandResult { stdout: work } }
  CommandResult { exit_code: 1, stdout: "{work}\nNot delivered:\n  {report.join("\n  ")}\n" }
}

fn no_moves(train: Str, report: [Text] = []) -> CommandResult {
  printed("Start {train}\n\nNo moves.\n\nFinish {train}\n", report)
}

const one_spur = "Main - A 500; Spur A - 100"
const box_ahead = "on Main at 100; engine 60; BOX 50"

test "a finished job exits with 0" with scenarios {
  stdout = """
    Start on Main at 100 ft. Train, west to east: engine BOX

    1. Shove east onto Spur, to spot BOX on Spur at 0 ft.
    2. Uncouple engine from BOX, leaving BOX on Spur at 0 ft.
    3. Run light west along Main, until clear of switch A.

    Finish on Main at 440 ft. Train, west to east: engine

    """
  expect run(one_spur, box_ahead, "BOX to Spur") == CommandResult { stdout }
}

test "an undelivered car exits with 1" with scenarios {
  stdout = """
    Start on Main at 100 ft. Train, west to east: BOX engine

    No moves.

    Finish on Main at 100 ft. Train, west to east: BOX engine

    Not delivered:
      BOX to Spur stays in the train: the engine has to get to the car's other end, and there's no runaround.

    """
  expect run(one_spur, "on Main at 100; BOX 50; engine 60", "BOX to Spur")
    == CommandResult { exit_code: 1, stdout }
}

test "an engine that can't finish where it should exits with 1" with scenarios {
  result = run(one_spur, box_ahead, "engine to Spur")
  expect result.exit_code == 1
  expect result.stdout.ends_with(
    "Not delivered:\n  engine to Spur: Spur has no room (100 ft, needs 110 ft with the other cars that end there).\n"
  )
}

test "a comment doesn't hide the waybills below it when lines end in CR alone" with scenarios {
  expect run(one_spur, box_ahead, "# today\rBOX to Spur\r")
    == run(one_spur, box_ahead, "BOX to Spur\n")
}

test "bad input exits with 2, and names the file as it was given" with scenarios {
  expect run(one_spur, box_ahead, "# today; BOX to Spr", operands: "tracks cars ./waybills")
    == refused("./waybills:2: there's no track named Spr")
  expect run(one_spur, "", "BOX to Spur") == refused("cars: no car is named engine")
  expect run(one_spur, box_ahead, "BOX to Spur", operands: "x cars waybills")
    == refused("x: no such file or folder")
  expect run([0xff], box_ahead, "BOX to Spur").exit_code == 2
}

test "a wrong command line exits with 2" with scenarios {
  expect run(one_spur, box_ahead, "BOX to Spur", operands: "tracks cars").exit_code == 2
  expect run(one_spur, box_ahead, "BOX to Spur", "--effort 0").exit_code == 2
}

const town = "West - A 1200; Main A B 300; Siding A B 300; East B - 1200; Mill - B 110; Dock A - 80"
const town_cars = "on East at 100; BOX7 50; engine 60; on Mill at 0; HOP4 45"

test "a name that begins with # and a digit is refused, in any of the files" with scenarios {
  advice = "a word can't begin with # and a digit (drop the # for a name, or put a space after it for a comment)"
  (tracks, cars, waybills, line) = each(
    ("{town}", "{town_cars}; #12 50", "BOX7 to Mill", "cars:6"),
    ("{town}", "{town_cars}; 12 50", "#12 to train", "waybills:1"),
    ("{town} #2 door", "{town_cars}", "", "tracks:6"),
  )
  expect run(tracks, cars, waybills) == refused("{line}: {advice}")
}

test "other comments, and names with # inside them, are read as they're written" with scenarios {
  stdout = """
    Start on East at 100 ft. Train, west to east: BOX7 engine

    No moves.

    Finish on East at 100 ft. Train, west to east: BOX7 engine

    Not delivered:
      BOX7 to Mill stays in the train: Mill has no room (110 ft, needs 145 ft with the other cars that end there).

    """
  expect run("{town} # door #2", "{town_cars}; No#2 50; # 12 50", "#HOP4 to train; BOX7 to Mill")
    == CommandResult { exit_code: 1, stdout }
}

// The result when a light engine on Tail can do nothing, with these lines in its report.
fn stuck_on_tail(report: [Text]) -> CommandResult {
  no_moves("on Tail at 0 ft. Train, west to east: engine", report)
}

const short_tail = "Dock - A 50; Pocket - A 200; Tail A - 100"

test "a car that's trapped and has no room is reported with both" with scenarios {
  expect run(
    "Mill - A 110; {short_tail}",
    "on Tail at 0; engine 50; on Mill at 0; BOX1 50; FLAT2 60; on Dock at 0; BOX3 50",
    "BOX1 to Dock; BOX3 to Mill",
  )
    == stuck_on_tail([
      "BOX1 to Dock stays on Mill: no order of moves gets it past FLAT2 on Mill, and Dock has no room (50 ft, needs 100 ft with the other cars that end there).",
      "BOX3 to Mill stays on Dock: Mill has no room (110 ft, needs 160 ft with the other cars that end there).",
    ])
}

test "every car that traps another is named, and a harmless one isn't" with scenarios {
  expect run(
    "Mill - A 220; {short_tail}",
    "on Tail at 0; engine 50; on Mill at 0; BOX1 50; FLAT2 60; FLAT4 60; HOP5 50",
    "BOX1 to Dock",
  )
    == stuck_on_tail([
      "BOX1 to Dock stays on Mill: no order of moves gets it past FLAT2 FLAT4 on Mill.",
    ])
}

const branch =
  "Yard - A 500; Line A B 9000 road; Main B C 300; East C - 500; Dock B - 100; Mill - C 100"

const eastbound = "on Yard at 0; BOX7 50; engine 60"

test "a wrong road mark is refused" with scenarios {
  (right, wrong, message) = each(
    ("road", "raod", "2: expected `road` or nothing after the length, but found raod"),
    ("road", "road 2", "2: expected nothing after `road`, but found 2"),
    ("East C - 500", "East C - 500 road", "4: a road track can't have a dead end"),
    ("Yard - A 500", "Yard - A 500 road", "1: a road track can't have a dead end"),
  )
  expect run(branch.replace(right, wrong), eastbound, "BOX7 to Mill") == refused("tracks:{message}")
}

test "nothing begins or ends on a road track" with scenarios {
  no_cut = "Line is a road track, so no cut can begin on it"
  no_waybill = "Line is a road track, so nothing can be sent to it"
  (cars, waybills, message) = each(
    ("{eastbound}; on Line at 4000; HOP4 45", "BOX7 to Mill", "cars:4: {no_cut}"),
    ("on Line at 0; engine 60", "", "cars:1: {no_cut}"),
    ("{eastbound}", "BOX7 to Mill; engine to Line", "waybills:2: {no_waybill}"),
    ("{eastbound}", "BOX7 to Line", "waybills:1: {no_waybill}"),
  )
  expect run(branch, cars, waybills) == refused(message)
}

test "a train is pulled across a road track" with scenarios {
  stdout = """
    Start on Yard at 0 ft. Train, west to east: BOX7 engine

    1. Pull east through Line and Main onto East, until clear of switch C.

    Finish on East at 0 ft. Train, west to east: BOX7 engine

    """
  expect run(branch, eastbound, "engine to East") == CommandResult { stdout }
}

// The result when the train stays in the yard, with these lines in its report.
fn stuck_in_yard(consist: Str, report: [Text]) -> CommandResult {
  no_moves("on Yard at 0 ft. Train, west to east: {consist}", report)
}

test "a car that would have to be shoved across a road track is reported" with scenarios {
  expect run(branch, "on Yard at 0; engine 60; BOX7 50", "BOX7 to Dock")
    == stuck_in_yard("engine BOX7", [
      "BOX7 to Dock stays in the train: road rules on Line prevent it.",
    ])
}

test "a missing runaround comes first, and only the roads to blame are named" with scenarios {
  expect run(
    "Yard - A 500; Line1 A B 9000 road; Halt B C 300; Line2 C D 7000 road; Main D E 300; Mill - E 100; Line3 E F 8000 road; East F - 500; Dock D - 100",
    "{eastbound}; on Mill at 0; HOP4 45",
    "BOX7 to Dock; HOP4 to train",
  )
    == stuck_in_yard("BOX7 engine", [
      "BOX7 to Dock stays in the train: the engine has to get to the car's other end, and there's no runaround.",
      "HOP4 to the train stays on Mill: road rules on Line1 and Line2 prevent it.",
    ])
}

test "an engine that can't get ahead of its train stays where it began" with scenarios {
  expect run(branch, "on Yard at 0; engine 60; BOX7 50", "engine to East")
    == stuck_in_yard("engine BOX7", [
      "engine to East: no order of moves gets it past the other cars in the train.",
    ])
}

const loop_town =
  "Yard - A 500; Main A B 300; Siding A B 300; East B - 500; Dock A - 100; Mill - B 100"

// The result when the train runs from Yard to East by this track, with these lines in its report.
fn run_through(track: Str, report: [Text] = []) -> CommandResult {
  work = """
    Start on Yard at 0 ft. Train, west to east: BOX7 engine

    1. Pull east through {track} onto East, until clear of switch B.

    Finish on East at 0 ft. Train, west to east: BOX7 engine

    """
  printed(work, report)
}

test "the train goes around a closed track" with scenarios {
  expect run(loop_town, eastbound, "engine to East", "--closed Main") == run_through("Siding")
}

test "several tracks may be closed, one of them twice and one with a car on it" with scenarios {
  expect run(
    loop_town,
    "{eastbound}; on Mill at 0; HOP4 45",
    "engine to East",
    "--closed Siding --closed Mill --closed Siding",
  ) == run_through("Main")
}

test "a car for a closed track is reported with that alone, and the rest is done" with scenarios {
  expect run(loop_town, eastbound, "BOX7 to Dock; engine to East", "--closed Dock --closed Siding")
    == run_through("Main", ["BOX7 to Dock stays in the train: Dock is out of service."])
}

test "a car on a closed track is reported if its waybill is to anywhere else" with scenarios {
  (place, report): (Str, List<Text>) = each(
    ("train", ["HOP4 to the train stays on Mill: Mill is out of service."]),
    ("Yard", ["HOP4 to Yard stays on Mill: Mill is out of service."]),
    ("Dock", ["HOP4 to Dock stays on Mill: Dock is out of service."]),
    ("Mill", []),
  )
  expect run(
    loop_town,
    "{eastbound}; on Mill at 0; HOP4 45",
    "HOP4 to {place}; engine to East",
    "--closed Siding --closed Mill --closed Dock",
  ) == run_through("Main", report)
}

test "an engine that's billed to a closed track finishes where it began" with scenarios {
  expect run(loop_town, eastbound, "engine to East", "--closed East")
    == stuck_in_yard("BOX7 engine", ["engine to East: East is out of service."])
}

test "the other obstacles are judged on the open tracks" with scenarios {
  no_runaround = "the engine has to get to the car's other end, and there's no runaround"
  not_joined = "engine to East: no track joins Yard to East."
  (tracks, waybills, options, line) = each(
    (
      loop_town,
      "BOX7 to Dock",
      "--closed Siding",
      "BOX7 to Dock stays in the train: {no_runaround}.",
    ),
    (loop_town, "engine to East", "--closed Main --closed Siding", not_joined),
    (branch, "engine to East", "--closed Line", not_joined),
  )
  expect run(tracks, eastbound, waybills, options) == stuck_in_yard("BOX7 engine", [line])
}

test "a trap is named rightly when cars on a closed track are listed before it" with scenarios {
  expect run(
    "Mill - A 110; {short_tail}",
    "on Tail at 0; engine 50; on Pocket at 0; HOP4 45; on Mill at 0; BOX1 50; FLAT2 60",
    "HOP4 to train; BOX1 to Dock",
    "--closed Pocket",
  )
    == stuck_on_tail([
      "HOP4 to the train stays on Pocket: Pocket is out of service.",
      "BOX1 to Dock stays on Mill: no order of moves gets it past FLAT2 on Mill.",
    ])
}

test "a track can't be closed if it isn't in the diagram, or the train begins there"
    with scenarios {
  (waybills, options, message) = each(
    ("BOX7 to Dock", "--closed Dok", "--closed: there's no track named Dok"),
    ("engine to East", "--closed Yard", "cars:1: the train begins on Yard, so it can't be closed"),
  )
  expect run(loop_town, eastbound, waybills, options) == refused(message)
}

test "a mistake in the files is still one if it's about a closed track" with scenarios {
  (tracks, cars, waybills, message) = each(
    (
      branch.replace("Dock B", "Dock X"),
      "{eastbound}",
      "",
      "tracks:5: no track lies west of switch X (write - for a dead end)",
    ),
    (
      "{branch}",
      "{eastbound}; on Dock at 90; HOP4 45",
      "",
      "cars:4: these cars reach to 135 ft, but Dock is 100 ft",
    ),
    (
      "{branch}",
      "{eastbound}",
      "BOX7 to Line",
      "waybills:1: Line is a road track, so nothing can be sent to it",
    ),
  )
  expect run(tracks, cars, waybills, "--closed Dock --closed Line") == refused(message)
}

const exact_switchback = "Yard - A 110; Lead A X 100; Tail X - 110; Dock - X 50"
const one_box = "on Yard at 0; BOX 50; engine 60"

const box_to_dock = """
  Start on Yard at 0 ft. Train, west to east: BOX engine

  1. Pull east through Lead onto Tail, until clear of switch X.
  2. Shove west onto Dock, to spot BOX on Dock at 0 ft.
  3. Uncouple engine from BOX, leaving BOX on Dock at 0 ft.
  4. Run light east along Tail, until clear of switch X.
  5. Run light west through Lead onto Yard, until clear of switch A.

  Finish on Yard at 50 ft. Train, west to east: engine

  """

test "a switchback is served when its tail just holds the engine and the car" with scenarios {
  expect run(exact_switchback, one_box, "BOX to Dock") == printed(box_to_dock)
}

test "a switchback is served in the same way when a track beside it is closed" with scenarios {
  expect run(
    "{exact_switchback}; Mill - X 50",
    "{one_box}; on Mill at 0; HOP 50",
    "HOP to Yard; BOX to Dock",
    "--closed Mill",
  ) == printed(box_to_dock, ["HOP to Yard stays on Mill: Mill is out of service."])
}

test "a switchback that can't be served is reported with the obstacle" with scenarios {
  (tracks, cars, waybills, options, line) = each(
    (
      "{exact_switchback}",
      "{one_box}; on Tail at 60; OUT 50",
      "BOX to Dock",
      "",
      "BOX to Dock stays in the train: no order of moves gets it past OUT on Tail.",
    ),
    (
      exact_switchback.replace("X - 110", "X - 109"),
      "{one_box}",
      "BOX to Dock",
      "",
      "BOX to Dock stays in the train: Tail is too short (109 ft, needs 110 ft).",
    ),
    (
      "{exact_switchback}",
      "{one_box}; on Dock at 0; HOP 50",
      "HOP to train",
      "--closed Dock",
      "HOP to the train stays on Dock: Dock is out of service.",
    ),
  )
  expect run(tracks, cars, waybills, options) == stuck_in_yard("BOX engine", [line])
}

const long_mill =
  "West - A 1200; Main A B 300; Siding A B 300; East B - 1200; Mill - B 160; Dock A - 80"

const hoppers = "on East at 100; engine 60; on Mill at 20; HOP4 45; HOP9 45"

test "cars that are already where they're billed need no moves" with scenarios {
  expect run(
    long_mill,
    "on West at 100; BOX7 50; engine 60; on Mill at 20; HOP4 45",
    "HOP4 to Mill; BOX7 to train",
  ) == no_moves("on West at 100 ft. Train, west to east: BOX7 engine")
}

test "a whole cut is picked up by one coupling, with a larger --effort" with scenarios {
  work = """
    Start on East at 100 ft. Train, west to east: engine

    1. Run light west onto Mill, up to HOP9.
    2. Couple engine to HOP9, picking up HOP4 HOP9.
    3. Pull east along East, until clear of switch B.

    Finish on East at 0 ft. Train, west to east: HOP4 HOP9 engine

    """
  expect run(long_mill, hoppers, "HOP4 to train; HOP9 to train", "--effort 2") == printed(work)
}

test "a car that's in the way is put back on its track, though at another spot" with scenarios {
  work = """
    Start on East at 100 ft. Train, west to east: engine

     1. Run light west onto Mill, up to HOP9.
     2. Couple engine to HOP9, picking up HOP4 HOP9.
     3. Pull east along East, until clear of switch B.
     4. Shove west onto Siding, to spot HOP4 on Siding at 255 ft.
     5. Uncouple HOP9 from HOP4, leaving HOP4 on Siding at 255 ft.
     6. Pull east along East, until clear of switch B.
     7. Shove west onto Mill, to spot HOP9 on Mill at 115 ft.
     8. Uncouple engine from HOP9, leaving HOP9 on Mill at 115 ft.
     9. Run light east along East, until clear of switch B.
    10. Run light west onto Siding, up to HOP4.
    11. Couple engine to HOP4.
    12. Pull east along East, until clear of switch B.

    Finish on East at 0 ft. Train, west to east: HOP4 engine

    """
  expect run(long_mill, hoppers, "HOP4 to train") == printed(work)
}

test "the engine runs around a car for a facing spur" with scenarios {
  work = """
    Start on West at 900 ft. Train, west to east: BOX7 engine

     1. Pull east through Siding onto East, to spot BOX7 on Siding at 250 ft.
     2. Uncouple engine from BOX7, leaving BOX7 on Siding at 250 ft.
     3. Run light east along East, until clear of switch B.
     4. Run light west through Main onto West, until clear of switch A.
     5. Run light east onto Siding, up to BOX7.
     6. Couple engine to BOX7.
     7. Pull west onto West, until clear of switch A.
     8. Shove east onto Dock, to spot BOX7 on Dock at 0 ft.
     9. Uncouple engine from BOX7, leaving BOX7 on Dock at 0 ft.
    10. Run light west along West, until clear of switch A.

    Finish on West at 1140 ft. Train, west to east: engine

    """
  expect run(long_mill, "on West at 900; BOX7 50; engine 60", "BOX7 to Dock") == printed(work)
}

test "a car for the finishing track is left there after the last crossing" with scenarios {
  work = """
    Start on Yard at 0 ft. Train, west to east: BOX7 CAB engine

    1. Pull east through Line onto East, to spot BOX7 on East at 0 ft.
    2. Uncouple CAB from BOX7, leaving BOX7 on East at 0 ft.

    Finish on East at 50 ft. Train, west to east: CAB engine

    """
  expect run(
    "Yard - A 500; Line A B 9000 road; East B - 500",
    "on Yard at 0; BOX7 50; CAB 30; engine 60",
    "BOX7 to East; engine to East",
  ) == printed(work)
}

test "every track that's too short is named" with scenarios {
  expect run(
    "West - A 500; Tail A - 100; Mill - A 40",
    "on West at 0; BOX7 50; engine 60",
    "BOX7 to Mill",
  )
    == no_moves("on West at 0 ft. Train, west to east: BOX7 engine", [
      "BOX7 to Mill stays in the train: Mill is too short (40 ft, needs 50 ft) and Tail is too short (100 ft, needs 110 ft).",
    ])
}

test "cuts that overlap by a foot are refused" with scenarios {
  expect run(
    long_mill,
    "on West at 100; BOX7 50; engine 60; on West at 209; HOP4 45",
    "BOX7 to Mill",
  ) == refused("cars:4: these cars overlap the cut with BOX7")
}

test "an --effort of 0 is refused by name" with scenarios {
  result = run(long_mill, "on West at 100; BOX7 50; engine 60", "BOX7 to Mill", "--effort 0")
  expect result.exit_code == 2 and result.stdout.is_empty() and result.stderr.contains("effort")
}
