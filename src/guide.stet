// Estimates the effort that's left, to steer the search. It pretends that the train is a point and
// that each block of cars can be handled by itself. A bad estimate can waste moves or time, but
// can't make a wrong plan, and the search never rules anything out because of one.
import ./diagram { Direction, TrackId }
import ./effort
import ./goal { Goal }
import ./graph {
  Edge, Load, Pose, efforts_by_some_edges, efforts_to, least_along, load, pickup, pose, pose_of,
  track_of, unreachable,
}
import ./job { Job, Place, engine }
import ./sketch { Layout, Sketch }

// Each list of efforts is indexed by where the engine starts.
data Target {
  // To enter this track heading west, and heading east, without passing through it first.
  approach: List<List<Int>>,
  // To leave a car here, from each load.
  deliver: List<Int> = [],
  // The tracks that can only be reached from the finish by way of this one.
  behind: List<TrackId> = [],
  // The loads that a car makes when it's picked up here. A lead is only entered by its open end.
  pickups: List<Load> = [],
}

pub type Guide {
  targets: List<Target>,
  layout: Layout,
  has_roads: Bool,
  poses: List<List<Edge>>,
  loads: List<List<Edge>>,
  to_turn: List<Int>,  // From each load, the effort of running around the car.
}

pub fn Guide.new(job: Job, layout: Layout, finish: TrackId) -> Guide {
  poses = graph.pose_graph(job, layout)
  var targets = List.filled_by(layout.track_lengths.size, track => Target {
    approach: Direction.all.map(heading => {
      efforts_by_some_edges(
        poses,
        [Edge { from: pose(track, heading, false), effort: 0 }],
        (from, _) => track_of(from) != track,
      )
    }),
  })

  loads = graph.load_graph(layout, poses, (track, heading, from) => {
    targets[track].approach[Int(heading)][from]
  })

  for track, edit target in targets {
    target.deliver = efforts_to(loads, graph.final_drops(layout, track, finish))
    target.behind = layout.behind(track, finish)
    target.pickups = Direction.all
      .filter(
        heading => target.approach[Int(heading)][pose(job.start_track(), heading, false)]
          < unreachable
      )
      .map(heading => pickup(track, heading))
  }

  to_turn = efforts_to(loads, graph.runarounds(loads))
  Guide { targets, layout, has_roads: layout.has_roads(), poses, loads, to_turn }
}

fn Guide.reach_from(self, from: Pose, track: TrackId) -> Int {
  if track_of(from) == track { return 0 }
  approach = @targets[track].approach
  min(approach[0][from], approach[1][from])
}

// The effort of taking the engine to a track.
pub fn Guide.to_reach(self, sketch: Sketch, track: TrackId) -> Int {
  least_along(sketch, from => @reach_from(from, track))
}

// The effort of taking the engine from one track to another.
pub fn Guide.between(self, from: TrackId, to: TrackId) -> Int {
  min(@reach_from(pose(from, :west, true), to), @reach_from(pose(from, :east, true), to))
}

// The tracks that cars on this one would shut off from the finish.
pub fn Guide.behind(self, track: TrackId) -> [TrackId] { @targets[track].behind }

// The effort of delivering a car that's on one side of the engine.
pub fn Guide.to_deliver(self, sketch: Sketch, side: Direction, track: TrackId) -> Int {
  least_along(sketch, from => @targets[track].deliver[load(from, side)])
}

// The effort of getting a standing car and taking it to a place.
pub fn Guide.to_fetch(self, sketch: Sketch, track: TrackId, place: Place) -> Int {
  @to_fetch_and(sketch, track, from => if place is :track(to) {
    @targets[to].deliver[from]
  } else {
    0
  })
}

// `onward` gives the effort that's left, from the load that the car makes.
fn Guide.to_fetch_and(self, sketch: Sketch, track: TrackId, onward: fn(Load) -> Int) -> Int {
  var least = unreachable
  for heading in Direction.all {
    there = least_along(sketch, from => @targets[track].approach[Int(heading)][from])
    least = min(least, there + effort.coupling + onward(pickup(track, heading)))
  }

  least
}

// The effort of taking a car from one track to another, once the engine has hold of it.
pub fn Guide.haul(self, from: TrackId, to: TrackId) -> Int {
  @layout.ways_into(from).map(side => @targets[to].deliver[pickup(from, side)]).min()
    else unreachable
}

// Whether a car has to cross a road to get from one track to another, if only to a runaround.
pub fn Guide.has_to_cross(self, from: TrackId, to: TrackId, finish: TrackId) -> Bool {
  efforts = @within_town(to, finish)
  @targets[from].pickups.all(each => efforts[each] == unreachable)
}

// Whether the engine could still get around its cars, without shoving them across a road.
pub fn Guide.can_turn(self, sketch: Sketch) -> Bool {
  sketch.loaded_sides()
    .all(side => least_along(sketch, at => @to_turn[load(at, side)]) < unreachable)
}

// The same, for a train that has just served this track.
pub fn Guide.can_turn_after(self, track: TrackId) -> Bool {
  @targets[track].pickups.any(each => @to_turn[each] < unreachable)
}

// Where a train may be made up, with the engine at one end, and the efforts of getting there.
pub type Muster {
  engine: List<Int>,      // From each pose.
  cars: List<List<Int>>,  // From each load, for each way that the train may be made up.
}

pub fn Muster.accepts(self, sketch: Sketch) -> Bool {
  at = pose(sketch.front_track(), sketch.heading, sketch.is_at_exit)
  @cars.any(efforts => sketch.loaded_sides().all(side => efforts[load(at, side)] == 0))
}

// For each load, the effort of leaving it on a track without crossing any road.
fn Guide.within_town(self, track: TrackId, finish: TrackId) -> List<Int> {
  @without_crossing(graph.final_drops(@layout, track, finish))
}

fn Guide.without_crossing(self, ends: [Edge]) -> List<Int> {
  efforts_by_some_edges(@loads, ends, (from, to) => {
    not Direction.all.any(heading => graph.crosses(@layout, pose_of(from), pose_of(to), heading))
  })
}

// Stands for a whole track that isn't a road, in asking what can be reached without crossing one.
// Every load there gets the same answer. The engine can reverse and leave by either end, a
// runaround works in both directions, and only a crossing cares which side the car is on.
fn any_load_on(track: TrackId) -> Load { pickup(track, :west) }

// The feet of cars that any of the runarounds would hold.
pub fn Guide.shortest_runaround(self) -> Int? {
  graph.runarounds(@loads).map(edge => @layout.track_lengths[track_of(pose_of(edge.from))]).min()
}

// Whether the town where a track is has a runaround, but none that holds the train's cars.
pub fn Guide.has_short_runaround(self, track: TrackId, sketch: Sketch) -> Bool {
  feet = @layout.length_of(sketch.string.filter(car => car != engine))
  every_one = graph.runarounds(@loads)
  long = every_one.filter(edge => @layout.track_lengths[track_of(pose_of(edge.from))] >= feet)
  from = any_load_on(track)
  @without_crossing(every_one)[from] < unreachable and @without_crossing(long)[from] == unreachable
}

// Whether all these tracks can be reached from the finish without crossing a road.
pub fn Guide.are_near_finish(self, tracks: [TrackId], finish: TrackId) -> Bool {
  efforts = @within_town(finish, finish)
  tracks.all(track => efforts[any_load_on(track)] < unreachable)
}

// Makes up a train on an open track, from where its cars can still get to all their `destinations`.
// With a `stop`, it has to be able to serve that track before it crosses another road. If it
// `has_to_turn`, it has to be able to get to a runaround.
pub fn Guide.muster(
  self,
  is_open: [Bool],
  destinations: [TrackId],
  stop: TrackId?,
  finish: TrackId,
  has_to_turn: Bool,
) -> Muster? {
  to_stop = stop.map(track => @within_town(track, finish))
  var engine_ends = List<Edge>(), ways = List<List<Edge>>()
  for side in Direction.all {
    var ends = List<Edge>()
    for at in 0..@poses.size {
      from = load(at, side)
      if not is_open[track_of(at)] or (to_stop is some(efforts) and efforts[from] == unreachable) {
        continue
      }

      if has_to_turn and @to_turn[from] == unreachable { continue }
      if destinations.any(track => @targets[track].deliver[from] == unreachable) { continue }
      ends.push(Edge { from, effort: 0 })
      engine_ends.push(Edge { from: at, effort: 0 })
    }

    ways.push(ends)
  }

  if engine_ends.is_empty() { return none }
  var cars = ways.map(ends => efforts_to(@loads, ends))

  // With no runaround, the engine has to stay between the cars that it has on its two sides.
  if ways[0].all(end => cars[1][end.from] == unreachable)
      and ways[1].all(end => cars[0][end.from] == unreachable) {
    cars = [efforts_to(@loads, ways[0] + ways[1])]
  }

  Muster { engine: efforts_to(@poses, engine_ends), cars }
}

fn Guide.to_finish(self, from: TrackId, goal: Goal) -> Int {
  match goal.ending {
    :at_finish => @between(from, goal.finish)
    :anywhere_on(_, _) => 0
    :made_up(muster) =>
      min(muster.engine[pose(from, :west, true)], muster.engine[pose(from, :east, true)])
  }
}

// Adds up the work on each block of cars that are next to each other and have the same goal. They
// all make the `shared` trip together.
type Tally { shared: Int = 0, sum: Int = 0, largest: Int = 0, longest: Int = 0, cuts: Int = 0 }

fn Tally.add(edit self, work: Int, afterward: Int) {
  @sum += max(work - @shared, 0)
  @largest = max(@largest, work - @shared)
  @longest = max(@longest, work + afterward)
}

pub fn Guide.estimate(self, sketch: Sketch, goal: Goal) -> Int {
  work = match goal.ending {
    :made_up(muster) =>
      muster.cars.map(efforts => @add_up(sketch, goal, efforts)).min() else unreachable
    :at_finish if @has_roads => @add_up(sketch, goal, @targets[goal.finish].deliver)
    :at_finish | :anywhere_on(_, _) => @add_up(sketch, goal, none)
  }

  work + (goal.order?.joints(sketch) else 0) * effort.extra_cut
}

// Under the road rules, even a car that stays in the train can be on the wrong side of the engine.
// `to_ride` has the effort that's left for such a car, from each load.
fn Guide.add_up(self, sketch: Sketch, goal: Goal, to_ride: [Int]?) -> Int {
  var tally = Tally {}

  // If the trip to a station counted for each block, the search would rush there and leave cars
  // behind, to be fetched later.
  if goal.ending is :anywhere_on(_, some(stop)) {
    tally.shared = max(@to_reach(sketch, stop) - effort.station, 0)
  }

  if goal.ending is :at_finish { tally.longest = @to_reach(sketch, goal.finish) }

  for index, car in sketch.string {
    place = goal.places[car]
    if index > 0 {
      if goal.places[sketch.string[index - 1]] == place { continue }
      tally.cuts += 1
    }

    :track(track) = place else continue
    tally.add(@to_deliver(sketch, sketch.side_of(index), track), @to_finish(track, goal))
  }

  if to_ride is some(efforts) {
    at = sketch.engine_index()
    for (cars, side) in [
      (sketch.string[..at], sketch.heading.opposite()),
      (sketch.string[at + 1..], sketch.heading),
    ] {
      if cars.any(car => goal.is_in_train(car)) {
        tally.add(least_along(sketch, from => efforts[load(from, side)]), 0)
      }
    }
  }

  for index, spot in sketch.standing {
    place = goal.places[spot.car]
    if index > 0 and sketch.standing[index - 1].track == spot.track {
      if goal.places[sketch.standing[index - 1].car] == place { continue }
      tally.cuts += 1
    }

    if place == :track(spot.track) { continue }
    if place is :train and to_ride is some(efforts) {
      tally.add(@to_fetch_and(sketch, spot.track, from => efforts[from]), 0)
      continue
    }

    last_track = if place is :track(track) { track } else { spot.track }
    tally.add(@to_fetch(sketch, spot.track, place), @to_finish(last_track, goal))
  }

  // The blocks share much of their running, so only the longest trip counts in full.
  tally.longest + (tally.sum - tally.largest) / 2 + tally.cuts * effort.extra_cut
}
