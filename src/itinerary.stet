// Orders the tracks that a train has to serve, on a line with road tracks. There it matters which
// way a spur faces, since the train turns back only at a runaround, and may never pass that way
// again.
import ./chart { Chart }
import ./diagram { TrackId }
import ./effort
import ./graph { unreachable }
import ./sketch { Sketch }
import ./survey

// If the whole train couldn't get to a track, or couldn't get home from it, then most of it has to
// wait while the engine makes a side trip.
data Stop { track: TrackId, effort_to: Int, can_arrive: Bool, can_leave: Bool }

// Whether the whole train can be taken to serve a track, by way of any runaround that it needs.
pub fn is_in_reach(chart: Chart, sketch: Sketch, track: TrackId) -> Bool {
  trip_to(chart, sketch, track) < unreachable
}

fn trip_to(chart: Chart, sketch: Sketch, track: TrackId) -> Int {
  sketch.loaded_sides().map(side => chart.to_deliver(sketch, side, track)).min()
    else chart.to_fetch(sketch, track, :train)
}

// Sorts tracks by the effort that would be wasted by serving each one before the others.
pub fn in_order(chart: Chart, sketch: Sketch, tracks: [TrackId], finish: TrackId) -> List<TrackId> {
  stops = tracks.map(track => {
    can_arrive = is_in_reach(chart, sketch, track)
    effort_to = if can_arrive {
      trip_to(chart, sketch, track)
    } else {
      chart.to_fetch(sketch, track, :train)
    }

    Stop { track, effort_to, can_arrive, can_leave: chart.haul(track, finish) < unreachable }
  })

  waste = stops.map(stop => stops.sum(other => {
    max(tour(chart, stop, other, finish) - tour(chart, other, stop, finish), 0)
  }))

  next_town = town_not_to_pass(chart, sketch, tracks, finish)
  List
    .filled_by(tracks.size, index => index)
    .sorted_by(index => (not next_town.has(tracks[index]), waste[index]))
    .map(index => tracks[index])
}

// The chart prices turning the whole train as it does running around one car, so it can seem best
// to pass a facing spur and come back to it. But if all the work is on the way to the finish, the
// train needn't turn at all. This then returns the tracks of the next town, if its runaround will
// do for the work there but not for turning the train in one piece.
fn town_not_to_pass(
  chart: Chart,
  sketch: Sketch,
  tracks: [TrackId],
  finish: TrackId,
) -> List<TrackId> {
  direct = chart.to_reach(sketch, finish)
  is_on_the_way = tracks.all(track => {
    chart.to_reach(sketch, track) + chart.between(track, finish) < direct + 2 * effort.crossing
  })

  nearest = tracks.min_by(track => chart.to_reach(sketch, track)) else return []
  if not is_on_the_way or not survey.has_short_runaround(chart, nearest, sketch) { return [] }
  tracks.filter(track => chart.between(nearest, track) < effort.crossing)
}

// The effort of serving just these two stops, and then going to the finish.
fn tour(chart: Chart, first: Stop, second: Stop, finish: TrackId) -> Int {
  first.effort_to
    + leg(chart, first.track, second.track, first.can_leave and second.can_arrive)
    + leg(chart, second.track, finish, second.can_leave)
}

fn leg(chart: Chart, from: TrackId, to: TrackId, has_train: Bool) -> Int {
  if has_train { chart.haul(from, to) } else { chart.between(from, to) }
}
