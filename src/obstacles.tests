import ./samples

const one_car = "on West at 0; BOX 50; engine 60"

fn obstacle(tracks: Str, waybills: Str) -> Obstacle? {
  job = samples.read(tracks, one_car, waybills)
  Errand.new(job, 1, job.finish).track_obstacle(Searcher.new(job, job.finish))
}

expect obstacle(samples.station, "BOX to Dock") is none
expect obstacle("West - - 500; Island - - 500", "BOX to Island") == :not_joined(0, 1)
expect obstacle("West - A 500; Dock A - 500", "BOX to Dock") == :no_runaround

test "pulling a car into a dead end isn't a delivery, unless the engine finishes there" {
  expect obstacle("West - A 500; Dock A - 500", "BOX to Dock; engine to Dock") is none
}

fn runaround(loop_length: Int, tail_length: Int) -> Text {
  "West - A 500; Main A B {loop_length}; Siding A B 30; Tail B - {tail_length}; Dock A - 100"
}

test "a runaround has to hold the car, and its tail has to hold the engine" {
  expect obstacle(runaround(50, 60), "BOX to Dock") is none
  expect obstacle(runaround(49, 60), "BOX to Dock")
    == :too_short([Shortfall { track: 1, needed: 50 }])
  expect obstacle(runaround(50, 20), "BOX to Dock")
    == :too_short([Shortfall { track: 3, needed: 60 }])
}

test "a switchback's tail has to hold the engine and the car" {
  expect obstacle("West - A 500; Tail A - 100; Mill - A 100", "BOX to Mill")
    == :too_short([Shortfall { track: 1, needed: 110 }])
}

test "only cars on the route are blockers" {
  cars = "{one_car}; CAB 30; on Mill at 0; A 40; on Dock at 0; B 40"
  job = samples.read(samples.station, cars, "BOX to Mill")
  expect Errand.new(job, 1, 0)
      .blockers(Searcher.new(job, job.finish), job, Goal.nothing_delivered(job, 0))
    == Blockers { cars: [Blocker { car: 3, track: 4 }], has_train: true }
}

test "a car on a track that the search only wandered into isn't a blocker" {
  tracks = "T0 - S 3; T1 S - 2; T2 S - 3; T3 - S 4"
  cars = "on T0 at 0; engine 2; on T1 at 0; ASIDE 1; on T3 at 0; A 1; B 1; C 2"
  job = samples.read(tracks, cars, "B to T0")
  expect Errand.new(job, 3, 0)
      .blockers(Searcher.new(job, job.finish), job, Goal.nothing_delivered(job, 0))
    == Blockers {
      cars: [Blocker { car: 2, track: 3 }, Blocker { car: 4, track: 3 }],
      has_train: false,
    }
}

test "a track is too short or not, as if no track were marked" {
  tracks = "West - A 500; Line A B 900 road; Dock B - 40"
  job = samples.read(tracks, "on West at 0; engine 60; BOX 50", "BOX to Dock")
  expect Errand.new(job, 1, 0).track_obstacle(Searcher.new(job, 0))
    == :too_short([Shortfall { track: 2, needed: 50 }])
}

test "of two road tracks side by side, only one is blamed" {
  tracks = "West B - 500; North A B 900 road; South A B 900 road; Dock - A 100"
  expect obstacle(tracks, "BOX to Dock") == :road_rules([2])
}
