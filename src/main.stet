import cli
import io
import system
import ./budget { steps_per_effort }
import ./diagram
import ./job { Job }
import ./lines { Mistake }
import ./planner
import ./positions
import ./switchlist

// Prints the switching moves that take each car to where its waybill says. Exits with 1 if a car
// can't be delivered, and with 2 for a mistake in the input.
data Options {
  tracks: cli.File,    // the track diagram
  cars: cli.File,      // the position and length of every car, and of the engine
  waybills: cli.File,  // where each car must go
  effort: Effort = 1,  // search N times as long before giving up on a car
  closed: List<Text>,  // take this track out of service for the day
}

Options is cli.Cli {
  tracks as "TRACKS", cars as "CARS", waybills as "WAYBILLS", closed as "--closed TRACK"
}

type Effort = Int where 1 <= it <= 1000

type BadInput { message: Text }

fn read<T: Owned>(file: cli.File, parse: fn(Str) -> T fails Mistake) -> T {
  text = io.read_text(file.path()) catch e { fail BadInput { message: "{e.unquoted()}" } }
  parse(text) catch mistake {
    line = if mistake.line is some(number) { ":{number}" } else { "" }
    fail BadInput { message: "{file.text()}{line}: {mistake.message}" }
  }
}

fn read_job(options: Options) -> Job {
  var tracks = read(options.tracks, text => diagram.parse(text))
  for name in options.closed {
    if not tracks.close(name) {
      fail BadInput { message: "--closed: there's no track named {name}" }
    }
  }

  start = read(options.cars, text => positions.parse(text, tracks))
  read(options.waybills, text => job.parse(text, start))
}

fn main() -> u8 {
  // Apart from --help, it exits with 0 or 1 only after printing the checked switchlist for the job
  // that it read, and with 0 only if that list delivers everything.
  claim if result <= 1 {
    cli.read<Options> failed _ or any switchlist.write(checked, _) returned list {
      (any read_job(_) returned given { identical(given, checked) })
        and io.printed() == list.text()
        and (result == 0) == list.is_complete()
    }
  }

  options = cli.read<Options>("switchlist") catch e { return cli.report(e) }
  work = read_job(options) catch e {
    return io.report(2, "switchlist: {system.unquoted_line(e.message)}")
  }

  plan = planner.plan(work, options.effort * steps_per_effort)
  list = switchlist.write(work, plan) catch fault { panic("the plan failed its check: {fault}") }
  io.with_stdout(add => add(list.text())) catch e {
    return io.report(3, "switchlist: the output is incomplete: {e}")
  }

  if list.is_complete() { 0 } else { 1 }
}
