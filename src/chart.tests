import ./samples

const mill = 4
const dock = 5

fn effort_to_deliver(tracks: Str, side: Direction, track: TrackId) -> Int {
  job = samples.read(tracks, "on West at 0; BOX 50; engine 50")
  Chart.new(job, Layout.new(job), job.finish).to_deliver(Sketch.new(job), side, track)
}

test "a car on the wrong side of the engine costs a runaround" {
  expect effort_to_deliver(samples.station, :east, dock)
    == 500 + effort.reversal + effort.uncoupling
  expect effort_to_deliver(samples.station, :west, dock)
    == 500
      + 200
      + 200
      + 3 * effort.reversal
      + 2 * effort.uncoupling
      + effort.coupling
      + 2 * effort.reversal
  expect effort_to_deliver(samples.station, :west, mill)
    < effort_to_deliver(samples.station, :east, mill)
}

test "a car isn't pulled through a track if the engine would be shut in" {
  expect effort_to_deliver("West - A 500; Lead A B 100; Tail B - 100", :west, 1) == unreachable
}
