import random
import ./samples

fn work(job: Job) -> Staged {
  goal = Goal { places: job.shipments.map(each => each.destination), finish: job.finish }
  var budget = Budget.new(job, 200_000)
  work_through(Searcher.new(job, job.finish), edit budget, job, goal)
}

test "a long line is worked in order, without running back and forth" {
  var rng = random.new(each(1, 2))
  job = samples.branch_line(edit rng, 5)
  :found(progress) = work(job) else panic("every car can be delivered")
  tracks = job.start.diagram.tracks
  last_visit =
    progress.steps.find_last_where(step => step.motion is :enter(to) and tracks[to].name == "Main0")
  first_visit =
    progress.steps.find_where(step => step.motion is :enter(to) and tracks[to].name == "Main3")
  expect (last_visit else panic("it starts there")) < (first_visit else panic("it passes there"))
}

test "cars come out of a switchback one at a time, before another goes in" {
  tracks = "{samples.station}; Lead A C 100; Tail C - 120; Pit - C 180"
  cars = "on West at 0; CAB 30; IN 50; engine 60; on Pit at 0; A 60; B 60; C 60"
  expect work(samples.read(tracks, cars, "A to train; B to train; C to train; IN to Pit"))
    is :found(_)
}

test "a car that can't be moved is named" {
  cars = "on Tail at 0; engine 50; on Mill at 0; A 50; B 50; C 50"
  job = samples.read("Mill - A 150; Pocket - A 50; Tail A - 100", cars, "A to Pocket")
  expect work(job) == :stuck([1])
}
