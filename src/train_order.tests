import ./samples

// Whether a stage may change the train from one order to another. A and B are for the finish.
fn allows(before: Str, after: List<CarId>) -> Bool {
  job = samples.read(
    samples.station,
    "on West at 0; {before}; engine 9",
    "A to West; B to West; IN to Mill",
  )
  start = Sketch.new(job)
  goal = Goal.nothing_delivered(job, job.finish).delivering(job, job.car_ids())
  TrainOrder.no_worse(start, goal).accepts(Sketch { ..start, string: after })
}

expect allows("A 9; B 9; IN 9; CAB 9", [0, 4, 1, 3, 2])
expect not allows("A 9; B 9; IN 9; CAB 9", [0, 1, 2, 3, 4])
expect not allows("A 9; B 9; IN 9; CAB 9", [1, 4, 2, 0])
expect allows("A 9; CAB 9; B 9; IN 9", [1, 2, 3, 0])

// The cars at which a train is cut to close its next gap. Those named Y are for the finish.
fn cuts_to_sort(train: Str) -> Text? {
  job = samples.read(
    samples.station,
    "on West at 0; {train.replace(" ", " 9;")} 9",
    "Y1 to West; Y2 to West; Y3 to West",
  )
  goal = Goal.nothing_delivered(job, job.finish).delivering(job, job.car_ids())
  order = try TrainOrder.one_gap_fewer(Sketch.new(job), goal)
  order.cuts.map(car => job.shipments[car].car.name).join(" ")
}

expect cuts_to_sort("Y1 A engine B Y2 Y3") is none
expect cuts_to_sort("Y1 A Y2 B Y3 engine") == "A Y2 B"
expect cuts_to_sort("Y1 engine Y2 A Y3") == "Y2 A Y3"
