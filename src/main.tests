// These tests run the real main on a simulated machine.
import server/scenarios { CommandResult, run_command }

fn with_files(scene: fn()) {
  files: List<(Str, [u8])> = [
    ("tracks", "Main - A 500\nSpur A - 100\n"),
    ("cars", "on Main at 100\nengine 60\nBOX 50\n"),
    ("waybills", "BOX to Spur\n"),
    ("stranded", "on Main at 100\nBOX 50\nengine 60\n"),
    ("overlong", "engine to Spur\n"),
    ("misspelled", "# today\nBOX to Spr\n"),
    ("old_mac", "# today\rBOX to Spur\r"),
    ("empty", ""),
    ("binary", [0xff]),
  ]
  scenarios.run(main, autostart: false, files: files, scene)
}

test "a finished job exits with 0" with scenarios {
  stdout = """
    Start on Main at 100 ft. Train, west to east: engine BOX

    1. Shove east onto Spur, to spot BOX on Spur at 0 ft.
    2. Uncouple engine from BOX, leaving BOX on Spur at 0 ft.
    3. Run light west along Main, until clear of switch A.

    Finish on Main at 440 ft. Train, west to east: engine

    """
  with_files(() => {
    expect run_command("tracks cars waybills") == CommandResult { stdout }
  })
}

test "an undelivered car exits with 1" with scenarios {
  stdout = """
    Start on Main at 100 ft. Train, west to east: BOX engine

    No moves.

    Finish on Main at 100 ft. Train, west to east: BOX engine

    Not delivered:
      BOX to Spur stays in the train: the engine has to get to the car's other end, and there's no runaround.

    """
  with_files(() => {
    expect run_command("tracks stranded waybills") == CommandResult { exit_code: 1, stdout }
  })
}

test "an engine that can't finish where it should exits with 1" with scenarios {
  with_files(() => {
    result = run_command("tracks cars overlong")
    expect result.exit_code == 1
    expect result.stdout.ends_with(
      "Not delivered:\n  engine to Spur: Spur has no room (100 ft, needs 110 ft with the other cars that end there).\n"
    )
  })
}

test "a comment doesn't hide the waybills below it when lines end in CR alone" with scenarios {
  with_files(() => {
    expect run_command("tracks cars old_mac") == run_command("tracks cars waybills")
  })
}

fn refused(message: Str) -> CommandResult {
  CommandResult { exit_code: 2, stderr: "switchlist: {message}\n" }
}

test "bad input exits with 2, and names the file" with scenarios {
  with_files(() => {
    expect run_command("tracks cars misspelled")
      == refused("misspelled:2: there's no track named Spr")
    expect run_command("tracks empty waybills") == refused("empty: no car is named engine")
    expect run_command("x cars waybills") == refused("x: no such file or folder")
    expect run_command("binary cars waybills").exit_code == 2
    expect run_command("tracks cars").exit_code == 2
    expect run_command("tracks cars waybills --effort 0").exit_code == 2
  })
}
