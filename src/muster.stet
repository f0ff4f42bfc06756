// Where a stage may leave a train that has a road to cross, with the engine at one end of it.
import ./chart { Chart }
import ./diagram { Direction, TrackId }
import ./graph { Edge, efforts_to, load, pose, track_of, unreachable }
import ./sketch { Sketch }
import ./survey

// The efforts of getting to a place where the train may be made up.
pub type Muster {
  pub readonly engine: List<Int>,  // From each pose.
  // From each load, for each way that the train may be made up.
  pub readonly cars: List<List<Int>>,
}

// Makes up a train on an open track, from where its cars can still get to all their `destinations`.
// With a `stop`, it has to be able to serve that track before it crosses another road. If it
// `has_to_turn`, it has to be able to get to a runaround.
pub fn Muster.new(
  chart: Chart,
  is_open: [Bool],
  destinations: [TrackId],
  stop: TrackId?,
  has_to_turn: Bool,
) -> Muster? {
  to_stop = stop.map(track => survey.within_town(chart, track))
  var engine_ends = List<Edge>(), ways = List<List<Edge>>()
  for side in Direction.all {
    var ends = List<Edge>()
    for at in 0..chart.poses.size {
      from = load(at, side)
      if not is_open[track_of(at)] or (to_stop is some(efforts) and efforts[from] == unreachable) {
        continue
      }

      if has_to_turn and chart.to_turn[from] == unreachable { continue }
      if destinations.any(track => chart.targets[track].deliver[from] == unreachable) { continue }
      ends.push(Edge { from, effort: 0 })
      engine_ends.push(Edge { from: at, effort: 0 })
    }

    ways.push(ends)
  }

  if engine_ends.is_empty() { return none }
  var cars = ways.map(ends => efforts_to(chart.loads, ends))

  // With no runaround, the engine has to stay between the cars that it has on its two sides.
  if ways[0].all(end => cars[1][end.from] == unreachable)
      and ways[1].all(end => cars[0][end.from] == unreachable) {
    cars = [efforts_to(chart.loads, ways[0] + ways[1])]
  }

  Muster { engine: efforts_to(chart.poses, engine_ends), cars }
}

pub fn Muster.accepts(self, sketch: Sketch) -> Bool {
  at = pose(sketch.front_track(), sketch.heading, sketch.is_at_exit)
  @cars.any(efforts => sketch.loaded_sides().all(side => efforts[load(at, side)] == 0))
}
