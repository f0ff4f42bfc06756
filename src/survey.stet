// Answers what the railroad allows, which decides the goals of the stages. Unlike an estimate, a
// wrong answer here can set a goal that no search could meet, and the stages would then give up.
import ./chart { Chart }
import ./diagram { Direction, TrackId }
import ./graph {
  Edge, Load, efforts_by_some_edges, least_along, load, pickup, pose_of, track_of, unreachable,
}
import ./job { engine }
import ./sketch { Sketch }

// The tracks that cars on this one would shut off from the finish.
pub fn behind(chart: Chart, track: TrackId) -> [TrackId] { chart.targets[track].behind }

// Whether a car has to cross a road to get from one track to another, if only to a runaround.
pub fn has_to_cross(chart: Chart, from: TrackId, to: TrackId) -> Bool {
  efforts = within_town(chart, to)
  chart.targets[from].pickups.all(each => efforts[each] == unreachable)
}

// Whether the engine could still get around its cars, without shoving them across a road.
pub fn can_turn(chart: Chart, sketch: Sketch) -> Bool {
  sketch.loaded_sides()
    .all(side => least_along(sketch, at => chart.to_turn[load(at, side)]) < unreachable)
}

// The same, for a train that has just served this track.
pub fn can_turn_after(chart: Chart, track: TrackId) -> Bool {
  chart.targets[track].pickups.any(each => chart.to_turn[each] < unreachable)
}

// Whether the town where a track is has a runaround, but none that holds the train's cars.
pub fn has_short_runaround(chart: Chart, track: TrackId, sketch: Sketch) -> Bool {
  feet = chart.layout.length_of(sketch.string.filter(car => car != engine))
  every_one = graph.runarounds(chart.loads)
  long = every_one.filter(edge => chart.layout.track_lengths[track_of(pose_of(edge.from))] >= feet)
  from = any_load_on(track)
  without_crossing(chart, every_one)[from] < unreachable
    and without_crossing(chart, long)[from] == unreachable
}

// Whether all these tracks can be reached from the finish without crossing a road.
pub fn are_near_finish(chart: Chart, tracks: [TrackId]) -> Bool {
  efforts = within_town(chart, chart.finish)
  tracks.all(track => efforts[any_load_on(track)] < unreachable)
}

// For each load, the effort of leaving it on a track without crossing any road.
pub fn within_town(chart: Chart, track: TrackId) -> List<Int> {
  without_crossing(chart, graph.final_drops(chart.layout, track, chart.finish))
}

fn without_crossing(chart: Chart, ends: [Edge]) -> List<Int> {
  efforts_by_some_edges(chart.loads, ends, (from, to) => {
    not Direction.all.any(
      heading => graph.crosses(chart.layout, pose_of(from), pose_of(to), heading)
    )
  })
}

// Stands for a whole track that isn't a road, in asking what can be reached without crossing one.
// Every load there gets the same answer. The engine can reverse and leave by either end, a
// runaround works in both directions, and only a crossing cares which side the car is on.
fn any_load_on(track: TrackId) -> Load { pickup(track, :west) }
