// Decides the order of the work: which tracks the train serves next, and which car comes first.
import ./chart { Chart }
import ./diagram { TrackId }
import ./effort
import ./graph { unreachable }
import ./job { CarId }
import ./room
import ./shift { Shift }
import ./sketch { Sketch }
import ./survey

// `tracks` are at one station, with the most urgent first, and `car` is waiting for that one.
pub data NextWork { tracks: List<TrackId>, car: CarId }

// The work that can be done along with the most urgent car's.
fn work_with_first(
  shift: Shift,
  by_urgency: [CarId],
  are_served_together: fn(TrackId, TrackId) -> Bool,
) -> NextWork {
  var tracks = List<TrackId>()
  for track in by_urgency.filter_map(car => shift.track_to_serve(car)) {
    if tracks.is_empty() or are_served_together(tracks[0], track) { tracks.push_unique(track) }
  }

  NextWork { tracks, car: by_urgency[0] }
}

// Outbound cars come out before others are spotted in front of them, starting at the open end.
pub fn first_to_pull(shift: Shift, track: TrackId) -> CarId? {
  outbound = shift.progress.sketch.standing
    .filter(spot => spot.track == track and shift.track_to_serve(spot.car) is not none)
    .map(spot => spot.car)
  if shift.searcher.layout.beyond(track, :west).is_empty() {
    outbound.last()
  } else {
    outbound.first()
  }
}

// With no road track, the train can always come back, so it takes the easiest work next.
pub fn on_plain_line(shift: Shift, waiting: [CarId]) -> NextWork {
  by_urgency = waiting.sorted_by(car => detour(shift, car))
  work_with_first(shift, by_urgency, (first, other) => shift.is_same_station(first, other))
}

// The effort of handling a car next. Work that's far from the finish counts for less, so that the
// train doesn't have to come back for it.
fn detour(shift: Shift, car: CarId) -> Int {
  track = shift.track_to_serve(car) else panic("only waiting cars are compared")
  sketch = shift.progress.sketch
  work = match sketch.string.find(car) {
    some(index) => shift.searcher.chart.to_deliver(sketch, sketch.side_of(index), track)
    none => shift.searcher.chart.to_fetch(sketch, track, :train)
  }

  work - shift.searcher.chart.between(track, shift.goal.finish) * 3 / 4
}

// With road tracks it matters which way a spur faces, since the train turns back only at a
// runaround, and may never pass that way again. It keeps its cars on one side of the engine, so
// spurs that face opposite ways are served separately, often on the way out and on the way back.
pub fn on_road_line(shift: Shift, waiting: [CarId], to_fetch_early: [CarId]) -> NextWork {
  chart = shift.searcher.chart
  tracks = Set.of(waiting.filter_map(car => shift.track_to_serve(car))).keys()
  must_turn = has_to_turn(shift, to_fetch_early)
  by_urgency = in_order(chart, shift.progress.sketch, tracks, shift.goal.finish)
    .sorted_by(track => must_turn and not survey.can_turn_after(chart, track))
    .flat_map(track => waiting.filter(car => shift.track_to_serve(car) == track))
  work_with_first(shift, by_urgency, (first, other) => {
    shift.is_same_station(first, other)
      and chart.layout.ways_into(first) == chart.layout.ways_into(other)
  })
}

// The standing cars that a train could no longer deliver, once it was past the last runaround.
pub fn cars_to_fetch_early(start: Shift) -> List<CarId> {
  chart = start.searcher.chart
  start.cars_to_move().filter(car => {
    :track(from) = start.places[car] else return false
    to = room.track_of(start.goal, start.goal.places[car])
    survey.can_turn_after(chart, from) and survey.has_to_cross(chart, from, to)
  })
}

// Under the road rules, a train that goes past the last runaround can't come back. So it stays
// short of that until the engine has fetched the cars that it would be too late for.
pub fn has_to_turn(shift: Shift, to_fetch_early: [CarId]) -> Bool {
  is_any_waiting = to_fetch_early.any(
    car => shift.places[car] is not :train and shift.track_to_serve(car) is not none
  )
  is_any_waiting and survey.can_turn(shift.searcher.chart, shift.progress.sketch)
}

// If the whole train couldn't get to a track, or couldn't get home from it, then most of it has to
// wait while the engine makes a side trip.
data Stop { track: TrackId, effort_to: Int, can_arrive: Bool, can_leave: Bool }

// Whether the whole train can be taken to serve a track, by way of any runaround that it needs.
pub fn is_in_reach(chart: Chart, sketch: Sketch, track: TrackId) -> Bool {
  trip_to(chart, sketch, track) < unreachable
}

fn trip_to(chart: Chart, sketch: Sketch, track: TrackId) -> Int {
  sketch.loaded_sides().map(side => chart.to_deliver(sketch, side, track)).min()
    else chart.to_fetch(sketch, track, :train)
}

// Sorts tracks by the effort that would be wasted by serving each one before the others.
fn in_order(chart: Chart, sketch: Sketch, tracks: [TrackId], finish: TrackId) -> List<TrackId> {
  stops = tracks.map(track => {
    can_arrive = is_in_reach(chart, sketch, track)
    effort_to = if can_arrive {
      trip_to(chart, sketch, track)
    } else {
      chart.to_fetch(sketch, track, :train)
    }

    Stop { track, effort_to, can_arrive, can_leave: chart.haul(track, finish) < unreachable }
  })

  waste = stops.map(stop => stops.sum(other => {
    max(tour(chart, stop, other, finish) - tour(chart, other, stop, finish), 0)
  }))

  next_town = town_not_to_pass(chart, sketch, tracks, finish)
  List
    .filled_by(tracks.size, index => index)
    .sorted_by(index => (not next_town.has(tracks[index]), waste[index]))
    .map(index => tracks[index])
}

// The chart prices turning the whole train as it does running around one car, so it can seem best
// to pass a facing spur and come back to it. But if all the work is on the way to the finish, the
// train needn't turn at all. This then returns the tracks of the next town, if its runaround will
// do for the work there but not for turning the train in one piece.
fn town_not_to_pass(
  chart: Chart,
  sketch: Sketch,
  tracks: [TrackId],
  finish: TrackId,
) -> List<TrackId> {
  direct = chart.to_reach(sketch, finish)
  is_on_the_way = tracks.all(track => {
    chart.to_reach(sketch, track) + chart.between(track, finish) < direct + 2 * effort.crossing
  })

  nearest = tracks.min_by(track => chart.to_reach(sketch, track)) else return []
  if not is_on_the_way or not survey.has_short_runaround(chart, nearest, sketch) { return [] }
  tracks.filter(track => chart.between(nearest, track) < effort.crossing)
}

// The effort of serving just these two stops, and then going to the finish.
fn tour(chart: Chart, first: Stop, second: Stop, finish: TrackId) -> Int {
  first.effort_to
    + leg(chart, first.track, second.track, first.can_leave and second.can_arrive)
    + leg(chart, second.track, finish, second.can_leave)
}

fn leg(chart: Chart, from: TrackId, to: TrackId, has_train: Bool) -> Int {
  if has_train { chart.haul(from, to) } else { chart.between(from, to) }
}
