import random
import ./conductor
import ./footprint { Span }
import ./model
import ./planner
import ./railroad { Move }
import ./samples

// The last line of a job's switchlist.
fn reported(tracks: Str, cars: Str, waybills: Str, budget: Int = 200_000) -> Text {
  job = samples.read(tracks, cars, waybills)
  switchlist = write(job, planner.plan(job, budget))
  expect not switchlist.is_complete()
  (switchlist.text().lines().last() else panic("it has lines")).trim()
}

const one_car = "on West at 0; BOX 50; engine 60"

test "each obstacle has its words" {
  expect reported("West - - 500; Island - - 50", one_car, "engine to Island")
    == "engine to Island: no track joins West to Island."
  expect reported("West - A 500; Dock A - 500", one_car, "BOX to Dock")
    == "BOX to Dock stays in the train: the engine has to get to the car's other end, and there's no runaround."
  expect reported("West - A 500; Tail A - 100; Mill - A 40", one_car, "BOX to Mill")
    == "BOX to Mill stays in the train: Mill is too short (40 ft, needs 50 ft) and Tail is too short (100 ft, needs 110 ft)."
  expect reported(samples.station, "{one_car}; on Mill at 0; HOP 51", "BOX to Mill")
    == "BOX to Mill stays in the train: Mill has no room (100 ft, needs 101 ft with the other cars that end there)."
  expect reported(
    "Mill - A 150; Pocket - A 50; Tail A - 100",
    "on Tail at 0; engine 50; on Mill at 0; A 50; B 50; C 50",
    "A to train",
  ) == "A to the train stays on Mill: no order of moves gets it past B C on Mill."
  expect reported(
    "Mill - A 100; Pocket - A 50; Dock - A 50; Tail A - 100",
    "on Tail at 0; C 50; engine 50; on Mill at 0; A 50; B 50",
    "A to Dock",
  )
    == "A to Dock stays on Mill: no order of moves gets it past B on Mill and the other cars in the train."
  expect reported(samples.station, "{one_car}; on Dock at 0; HOP 50", "BOX to Dock", budget: 3)
    == "BOX to Dock stays in the train: the search gave up before it found a way past HOP on Dock (try a larger --effort)."
}

fn write_moves(take moves: List<Move>) -> Switchlist {
  job = samples.read(samples.station, "on West at 390; BOX 50; engine 60", "BOX to Mill")
  write(job, Plan { moves, obstacles: Map() })
}

test "a bad plan is never printed" {
  expect write_moves([]) fails :car_unexplained
  expect write_moves([:uncouple(:west, 1)]) fails :car_astray
  expect write_moves([:couple(:west, 0)]) fails :impossible_move
  expect write_moves([:run(:east, [Span { track: 1, west: 0, east: 1 }])]) fails :train_fouls_switch
}

test "a train that doesn't get to its finishing track has to end where it began" {
  job = samples.read(samples.station, "on West at 440; engine 60", "engine to East")
  var obstacles = Map<CarId, Obstacle>()
  obstacles[engine] = :gave_up(Blockers { cars: [], has_train: false })
  halfway: Move = :run(:east, [Span { track: 1, west: 0, east: 60 }])
  back: Move = :run(:west, [Span { track: 0, west: 440, east: 500 }])
  expect write(job, Plan { moves: [halfway], obstacles }) fails :train_astray
  expect not write(job, Plan { moves: [halfway, back], obstacles }).is_complete()
  expect write(job, Plan { moves: [], obstacles: Map() }) fails :car_unexplained
}

test "a crew can follow any switchlist to the letter" (seed: u32) {
  var rng = random.new(seed)
  job = samples.tangle(edit rng, 7)
  _ = conductor.follow(job, write(job, planner.plan(job, 2000)).text())
}

test "every switchlist keeps the road rules" (seed: u32) {
  var rng = random.new(seed)
  job = samples.road_tangle(edit rng, 7, are_short: each(false, true))
  _ = conductor.follow(job, write(job, planner.plan(job, 2000)).text())
}

test "a crew can follow the switchlist for a long line, and it delivers every car" {
  var rng = random.new(each(1, 2))
  job = samples.branch_line(edit rng, 4)
  expect conductor.follow(job, write(job, planner.plan(job, 200_000)).text())
    == model.wanted_places(job)
}

test "buried cars come out of deep spurs, and the cars in front are put back" {
  set_time_limit(120s)
  var rng = random.new(each(0..4))
  job = samples.deep_line(edit rng, 3, is_turn: each(false, true))
  expect conductor.follow(job, write(job, planner.plan(job, 2_000_000)).text())
    == model.wanted_places(job)
}

test "a town is worked in full, though its runaround and its tail are shorter than the train" {
  set_time_limit(300s)
  var rng = random.new(each(0..6))
  job = samples.short_tail_turn(edit rng)
  expect conductor.follow(job, write(job, planner.plan(job, 2_000_000)).text())
    == model.wanted_places(job)
}

test "lengths may be as large as the limit, and what a track needs may be larger" {
  (most, half) = (1_000_000_000, 500_000_000)
  tracks = "West - A {most}; Main A B {most}; Siding A B 1; East B - {most}; Dock A - {most}"
  cars = "on West at 0; A {half}; engine {half}; on East at 0; B 1"
  job = samples.read(tracks, cars, "A to Dock")
  expect write(job, planner.plan(job, 200_000)).is_complete()
  expect reported(tracks, "{cars}; on Dock at 0; C {most}", "C to Main")
    == "C to Main stays on Dock: West is too short ({most} ft, needs {most + half} ft)."
}

// Returns the list, which delivers everything and has no shove of over a mile.
fn expect_full_day(job: Job) -> Text {
  text = write(job, planner.plan(job, 2_000_000)).text()
  expect conductor.follow(job, text, longest_shove: 5280) == model.wanted_places(job)
  text
}

test "a car rides past its spur to a runaround, and is brought back while the train waits" {
  _ = expect_full_day(
    samples.read(
      "Yard - A 500; Line1 A B 9000 road; Main1 B C 300; Dock B - 100; Line2 C D 7000 road; Main2 D E 300; Pass2 D E 300; East E - 500",
      "on Yard at 0; FLAT5 55; BOX7 50; engine 60",
      "BOX7 to Dock; engine to East",
    )
  )
}

test "a train comes home with the engine at its other end" {
  text = expect_full_day(
    samples.read(
      "Yard - Y 3000; Line0 Y W0 8000 road; Main0 W0 E0 600; Line1 E0 W1 24419 road; Pass0 W0 E0 600; Ind0a - E0 310; Ind0b W0 - 124; Main1 W1 E1 900; Line2 E1 W2 6016 road; Ind1a - E1 248; Ind1b - E1 62; Main2 W2 E2 900; Line3 E2 - 3000; Pass2 W2 E2 900; Ind2a - E2 248; Ind2b W2 - 124; Ind2c W2 - 186",
      "on Yard at 0; C5 60; C6 50; C20 42; C7 50; C13 60; engine 60; on Ind0a at 4; C1 42; C2 60; C3 50; C4 60; on Ind0b at 0; C8 42; C9 42; on Ind1a at 45; C10 60; C11 60; C12 50; on Ind2a at 0; C14 50; C15 42; C16 50; C17 55; on Ind2b at 0; C18 55; C19 60; on Ind2c at 0; C21 42; C22 60; C23 42",
      "C2 to train; C3 to train; C4 to train; C5 to Ind0a; C6 to Ind0a; C7 to Ind0a; C9 to train; C10 to train; C13 to Ind1b; C18 to train; C20 to Ind2b; C21 to train",
    )
  )
  expect text.lines().last() is some(finish) and finish.contains("west to east: engine ")
}

test "cars that wait on a road track aren't left at its far end, miles from the work" {
  _ = expect_full_day(
    samples.read(
      "Line0 Y W0 15921 road; Pass3 W3 E3 900; Pass1 W1 E1 400; Ind2a - E2 310; Ind0b W0 - 62; Ind1a - E1 124; Ind0a - E0 310; Ind1c W1 - 248; Yard - Y 3000; Ind3a - E3 62; Ind2b W2 - 124; Ind3c - E3 124; Ind3b - E3 62; Main1 W1 E1 400; Main3 W3 E3 900; Main0 W0 E0 900; Pass2 W2 E2 900; Main2 W2 E2 900; Tail E3 - 3000; Ind2c - E2 248; Line3 E2 W3 6106 road; Ind1b W1 - 124; Line1 E0 W1 22665 road; Line2 E1 W2 10288 road",
      "on Yard at 0; C16 55; C17 55; C14 60; C13 42; C11 60; C10 42; C19 50; C15 50; C12 42; C18 50; engine 60; on Ind0a at 119; C1 60; on Ind1c at 0; C2 50; on Ind2a at 0; C3 42; C4 55; C5 50; C6 42; on Ind2b at 0; C7 50; on Ind3b at 6; C8 55; on Ind3c at 9; C9 60",
      "C3 to train; C4 to train; C5 to train; C9 to train; C10 to Ind0a; C11 to Ind0a; C12 to Ind1a; C13 to Ind1c; C14 to Ind1c; C15 to Ind2a; C16 to Ind2a; C17 to Ind2c; C18 to Ind3a; C19 to Ind3c",
    )
  )
}

test "an ordinary day on a line with road tracks is delivered in full, in one round trip" {
  set_time_limit(300s)
  var rng = random.new(each(0..8))
  text = expect_full_day(samples.road_turn(edit rng, ["train"]))
  expect text.lines().count(line => line.contains("onto Yard")) == 1
}

test "towns that are close together are still worked one at a time" {
  set_time_limit(300s)
  var rng = random.new(each(0..2))
  job = samples.road_turn(edit rng, ["train"])
  tracks = job.start.diagram.tracks
  roads = List.filled_by(tracks.size, track => track).filter(track => tracks[track].is_road)
  [near, far] = [2000, 8000].map(feet => {
    lengths = tracks.map(track => if track.is_road { feet } else { Int(track.length) })
    expect_full_day(samples.altered(job, lengths, roads, model.wanted_places(job), _ => true))
  }) else panic("there are two lists")

  expect near.lines().size == far.lines().size
}

test "cars for the yard are sorted from those that stay coupled, before the last crossing" {
  set_time_limit(300s)
  var rng = random.new(each(0..4))
  _ = expect_full_day(samples.road_turn(edit rng, ["train", "Yard"]))
}

// The list has to be the one for the hand-cut job, with just the closed tracks' own lines added.
fn expect_as_if_cut_out(job: Job, budget: Int) {
  list = write(job, planner.plan(job, budget))
  _ = conductor.follow(job, list.text())
  cut = samples.cut_by_hand(job)
  by_hand = write(cut, planner.plan(cut, budget))
  expect list.work == by_hand.work
  expect list.report.filter(line => not line.ends_with(" is out of service.\n")) == by_hand.report
}

test "a day is planned as if its closed tracks had been cut out of the diagram" (seed: u32) {
  var rng = random.new(seed)
  job = match each(0..3) {
    0 => samples.tangle(edit rng, 7)
    kind => samples.road_tangle(edit rng, 7, are_short: kind == 2)
  }

  expect_as_if_cut_out(samples.with_closures(edit rng, job), 2000)
}

test "so is an ordinary day on a line with road tracks" {
  set_time_limit(300s)
  var rng = random.new(each(0..4))
  job = samples.road_turn(edit rng, ["train"])
  expect_as_if_cut_out(samples.with_closures(edit rng, job), 200_000)
}
