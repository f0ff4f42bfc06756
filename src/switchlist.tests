import random
import ./conductor
import ./footprint { Span }
import ./planner
import ./railroad { Move }
import ./samples

// The last line of a job's switchlist.
fn reported(tracks: Str, cars: Str, waybills: Str, budget: Int = 200_000) -> Text {
  job = samples.read(tracks, cars, waybills)
  switchlist = write(job, planner.plan(job, budget))
  expect not switchlist.is_complete()
  (switchlist.text().lines().last() else panic("it has lines")).trim()
}

const one_car = "on West at 0; BOX 50; engine 60"

test "each obstacle has its words" {
  expect reported("West - - 500; Island - - 50", one_car, "engine to Island")
    == "engine to Island: no track joins West to Island."
  expect reported("West - A 500; Dock A - 500", one_car, "BOX to Dock")
    == "BOX to Dock stays in the train: the engine has to get to the car's other end, and there's no runaround."
  expect reported("West - A 500; Tail A - 100; Mill - A 40", one_car, "BOX to Mill")
    == "BOX to Mill stays in the train: Mill is too short (40 ft, needs 50 ft) and Tail is too short (100 ft, needs 110 ft)."
  expect reported(samples.station, "{one_car}; on Mill at 0; HOP 51", "BOX to Mill")
    == "BOX to Mill stays in the train: Mill has no room (100 ft, needs 101 ft with the other cars that end there)."
  expect reported(
    "Mill - A 150; Pocket - A 50; Tail A - 100",
    "on Tail at 0; engine 50; on Mill at 0; A 50; B 50; C 50",
    "A to train",
  ) == "A to the train stays on Mill: no order of moves gets it past B C on Mill."
  expect reported(
    "Mill - A 100; Pocket - A 50; Dock - A 50; Tail A - 100",
    "on Tail at 0; C 50; engine 50; on Mill at 0; A 50; B 50",
    "A to Dock",
  )
    == "A to Dock stays on Mill: no order of moves gets it past B on Mill and the other cars in the train."
  expect reported(samples.station, "{one_car}; on Dock at 0; HOP 50", "BOX to Dock", budget: 3)
    == "BOX to Dock stays in the train: the search gave up before it found a way past HOP on Dock (try a larger --effort)."
}

fn write_moves(take moves: List<Move>) -> Switchlist {
  job = samples.read(samples.station, "on West at 390; BOX 50; engine 60", "BOX to Mill")
  write(job, Plan { moves, obstacles: Map() })
}

test "a bad plan is never printed" {
  expect write_moves([]) fails :car_unexplained
  expect write_moves([:uncouple(:west, 1)]) fails :car_astray
  expect write_moves([:couple(:west, 0)]) fails :impossible_move
  expect write_moves([:run(:east, [Span { track: 1, west: 0, east: 1 }])]) fails :train_fouls_switch
}

test "a train that doesn't get to its finishing track has to end where it began" {
  job = samples.read(samples.station, "on West at 440; engine 60", "engine to East")
  var obstacles = Map<CarId, Obstacle>()
  obstacles[engine] = :gave_up(Blockers { cars: [], has_train: false })
  halfway: Move = :run(:east, [Span { track: 1, west: 0, east: 60 }])
  back: Move = :run(:west, [Span { track: 0, west: 440, east: 500 }])
  expect write(job, Plan { moves: [halfway], obstacles }) fails :train_astray
  expect not write(job, Plan { moves: [halfway, back], obstacles }).is_complete()
  expect write(job, Plan { moves: [], obstacles: Map() }) fails :car_unexplained
}

test "a crew can follow any switchlist to the letter" (seed: u32) {
  var rng = random.new(seed)
  job = samples.tangle(edit rng, 7)
  _ = conductor.follow(job, write(job, planner.plan(job, 2000)).text())
}

test "every switchlist keeps the road rules" (seed: u32) {
  var rng = random.new(seed)
  job = samples.road_tangle(edit rng, 7, are_short: each(false, true))
  _ = conductor.follow(job, write(job, planner.plan(job, 2000)).text())
}

test "lengths may be as large as the limit, and what a track needs may be larger" {
  (most, half) = (1_000_000_000, 500_000_000)
  tracks = "West - A {most}; Main A B {most}; Siding A B 1; East B - {most}; Dock A - {most}"
  cars = "on West at 0; A {half}; engine {half}; on East at 0; B 1"
  job = samples.read(tracks, cars, "A to Dock")
  expect write(job, planner.plan(job, 200_000)).is_complete()
  expect reported(tracks, "{cars}; on Dock at 0; C {most}", "C to Main")
    == "C to Main stays on Dock: West is too short ({most} ft, needs {most + half} ft)."
}

// The list has to be the one for the hand-cut job, with just the closed tracks' own lines added.
fn expect_as_if_cut_out(job: Job, budget: Int) {
  list = write(job, planner.plan(job, budget))
  _ = conductor.follow(job, list.text())
  cut = samples.cut_by_hand(job)
  by_hand = write(cut, planner.plan(cut, budget))
  expect list.work == by_hand.work
  expect list.report.filter(line => not line.ends_with(" is out of service.\n")) == by_hand.report
}

test "a day is planned as if its closed tracks had been cut out of the diagram" (seed: u32) {
  var rng = random.new(seed)
  job = match each(0..3) {
    0 => samples.tangle(edit rng, 7)
    kind => samples.road_tangle(edit rng, 7, are_short: kind == 2)
  }

  expect_as_if_cut_out(samples.with_closures(edit rng, job), 2000)
}

test "an ordinary day with road tracks is planned as if its closed tracks had been cut out" {
  set_time_limit(300s)
  var rng = random.new(each(0..4))
  job = samples.road_turn(edit rng, ["train"])
  expect_as_if_cut_out(samples.with_closures(edit rng, job), 200_000)
}
