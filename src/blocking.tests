import ./samples

// Whether a stage may change the train from one order to another. A and B are for the finish.
fn allows(before: Str, after: List<CarId>) -> Bool {
  job = samples.read(
    samples.station,
    "on West at 0; {before}; engine 9",
    "A to West; B to West; IN to Mill",
  )
  start = Sketch.new(job)
  goal = Goal.nothing_delivered(job, job.finish).delivering(job, job.car_ids())
  Blocking.new(start, goal).accepts(Sketch { ..start, string: after })
}

expect allows("A 9; B 9; IN 9; CAB 9", [0, 4, 1, 3, 2])
expect not allows("A 9; B 9; IN 9; CAB 9", [0, 1, 2, 3, 4])
expect not allows("A 9; B 9; IN 9; CAB 9", [1, 4, 2, 0])
expect allows("A 9; CAB 9; B 9; IN 9", [1, 2, 3, 0])
