import ./crew
import ./job { Job }
import ./samples
import ./wording

fn solve(job: Job, steps: Int = 100_000) -> Outcome {
  goal = Goal { places: job.shipments.map(each => each.destination), finish: job.finish }
  var budget = Budget.new(job, steps)
  Searcher.new(job, job.finish).find(edit budget, Progress { sketch: Sketch.new(job) }, goal)
}

fn instructions(job: Job) -> List<Text> {
  :found(progress) = solve(job) else panic("no plan was found")
  moves = crew.moves_for(job, progress.steps, car => job.shipments[car].destination is :train)
  wording.instructions(job.start, moves)
}

const one_car = "on West at 400; BOX 50; engine 50"

expect instructions(samples.read(samples.station, one_car)).is_empty()

test "a trailing spur is served by backing in" {
  expect instructions(samples.read(samples.station, one_car, "BOX to Mill; engine to East")) == [
    "Pull east through Main onto East, until clear of switch B.",
    "Shove west onto Mill, to spot BOX on Mill at 50 ft.",
    "Uncouple engine from BOX, leaving BOX on Mill at 50 ft.",
    "Run light east along East, until clear of switch B.",
  ]
}

test "a facing spur can't be served without a runaround" {
  expect solve(samples.read("West - A 500; East A - 500; Dock A - 100", one_car, "BOX to Dock"))
    is :impossible
  expect solve(samples.read(samples.station, one_car, "BOX to Dock")) is :found(_)
}

test "running out of budget isn't mistaken for being impossible" {
  expect solve(samples.read(samples.station, one_car, "BOX to Dock"), steps: 5) == :gave_up
}

test "a train that's three times as long as its runaround is turned in pieces, in few steps" {
  train = List.filled_by(12, car => "C{car} {39 + car};").join("")
  job = samples.read(
    "Yard - A 900; Line A B 9000 road; Main B C 200; Pass B C 200; East C - 900",
    "on East at 0; {train} engine 60",
    "engine to Yard",
  )
  goal = Goal.nothing_delivered(job, job.finish)
  searcher = Searcher.new(job, job.finish)
  var budget = Budget.new(job, 100_000)
  start = Progress { sketch: Sketch.new(job) }
  expect searcher.find(edit budget, start, goal, :hasty) == :gave_up
  expect searcher.find(edit budget, start, goal, :piecemeal) is :found(_)
}
