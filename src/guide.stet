// Estimates the effort that's left, to steer the search. It pretends that the train is a point and
// that each block of cars can be handled by itself. A bad estimate can waste moves or time, but
// can't make a wrong plan, and the search never rules anything out because of one.
import ./diagram { Direction, TrackId }
import ./effort
import ./goal { Goal }
import ./job { Job, Place, engine }
import ./sketch { Layout, Sketch }

// Stands for "there's no way". Many of these can be added up without overflow.
pub const unreachable = 1 << 40

// A pose is where the engine is and which way it's going. A load is a pose with a car on one side.
fn pose(track: TrackId, heading: Direction, is_at_exit: Bool) -> Size {
  track * 4 + Int(heading) * 2 + Int(is_at_exit)
}

fn track_of(pose: Size) -> TrackId { pose / 4 }

fn load(pose: Size, side: Direction) -> Size { pose * 2 + Int(side) }

// An edge of a graph that's searched backward, so it's listed under the node that it leads to.
data Edge { from: Size, effort: Int }

// Each list of efforts is indexed by where the engine starts.
data Target {
  // To enter this track heading west, and heading east, without passing through it first.
  approach: List<List<Int>>,
  // To leave a car here, from each load.
  deliver: List<Int> = [],
  // The tracks that can only be reached from the finish by way of this one.
  behind: List<TrackId> = [],
  // The loads that a car makes when it's picked up here. A lead is only entered by its open end.
  pickups: List<Size> = [],
}

pub type Guide {
  targets: List<Target>,
  layout: Layout,
  has_roads: Bool,
  poses: List<List<Edge>>,
  loads: List<List<Edge>>,
  to_turn: List<Int>,  // From each load, the effort of running around the car.
}

pub fn Guide.new(job: Job, layout: Layout, finish: TrackId) -> Guide {
  poses = pose_graph(job, layout)
  var targets = List.filled_by(layout.track_lengths.size, track => Target {
    approach: Direction.all.map(heading => {
      efforts_to(
        poses,
        [Edge { from: pose(track, heading, false), effort: 0 }],
        (from, _) => track_of(from) != track,
      )
    }),
  })

  loads = load_graph(layout, poses, targets)
  for track, edit target in targets {
    target.deliver = efforts_to(loads, final_drops(layout, track, finish), (_, _) => true)
    target.behind = layout.behind(track, finish)
    target.pickups = Direction.all
      .filter(
        heading => target.approach[Int(heading)][pose(job.start_track(), heading, false)]
          < unreachable
      )
      .map(heading => load(pose(track, heading, false), heading))
  }

  to_turn = efforts_to(loads, runarounds(loads), (_, _) => true)
  Guide { targets, layout, has_roads: layout.has_roads(), poses, loads, to_turn }
}

fn pose_graph(job: Job, layout: Layout) -> List<List<Edge>> {
  // Cars that have no waybill are a nuisance on any track that the train has to pass through.
  stored =
    Set.of(job.shipments.filter(each => each.origin == each.destination).map(each => each.origin))
  var graph = List.filled(layout.track_lengths.size * 4, List<Edge>())
  for track in 0..layout.track_lengths.size {
    nuisance = if stored.has(:track(track)) { effort.extra_cut } else { 0 }
    for heading in Direction.all {
      for is_at_exit in [false, true] {
        from = pose(track, heading, is_at_exit)
        graph[pose(track, heading.opposite(), not is_at_exit)].push(Edge {
          from,
          effort: effort.reversal,
        })

        for next in layout.beyond(track, heading) {
          graph[pose(next, heading, false)].push(Edge {
            from,
            effort: if is_at_exit { 0 } else { layout.effort_along(track) + nuisance },
          })
        }
      }
    }
  }

  graph
}

// Whether an edge between poses takes the engine across a road track, in this direction.
fn crosses(layout: Layout, from: Size, to: Size, heading: Direction) -> Bool {
  track = track_of(from)
  layout.is_road[track] and from == pose(track, heading, false) and track_of(to) != track
}

// A car stays on its side of the engine, unless the engine runs around it. It's never shoved across
// a road track.
fn load_graph(layout: Layout, poses: [List<Edge>], targets: [Target]) -> List<List<Edge>> {
  var graph = List<List<Edge>>()
  for to, edges in poses {
    for side in Direction.all {
      allowed = edges.filter(edge => not crosses(layout, edge.from, to, side))
      graph.push(allowed.map(edge => Edge { ..edge, from: load(edge.from, side) }))
    }
  }

  shortest_car = layout.car_lengths[1..].min() else 0
  for track, target in targets {
    if layout.track_lengths[track] < shortest_car or layout.is_road[track] { continue }
    for heading in Direction.all {
      for next in layout.beyond(track, heading) {
        around = target.approach[Int(heading)][pose(next, heading, false)] + effort.coupling
        graph[load(pose(track, heading, false), heading)].append(
          drops(layout, track, heading, around)
        )
      }
    }
  }

  graph
}

// The edges between loads that put the car on the engine's other side.
fn runarounds(loads: [List<Edge>]) -> List<Edge> {
  var found = List<Edge>()
  for to, edges in loads {
    found.append(edges.filter(edge => edge.from % 2 != to % 2 and edge.effort < unreachable))
  }

  found
}

// The ways to leave a car behind on a track, each followed by some further effort.
fn drops(layout: Layout, track: TrackId, heading: Direction, further: Int) -> List<Edge> {
  [false, true].map(is_at_exit => Edge {
    from: load(pose(track, heading, is_at_exit), heading.opposite()),
    effort: effort.uncoupling + further + if is_at_exit { 0 } else { layout.track_lengths[track] },
  })
}

// A car has to be left so that the engine isn't shut in behind it.
fn final_drops(layout: Layout, track: TrackId, finish: TrackId) -> List<Edge> {
  var edges = List<Edge>()
  is_free = layout.joined_to(finish, avoiding: [track])
  for heading in Direction.all {
    if track == finish {
      for side in Direction.all {
        edges.push(Edge { from: load(pose(track, heading, false), side), effort: 0 })
        edges.push(Edge { from: load(pose(track, heading, true), side), effort: 0 })
      }
    } else if layout.beyond(track, heading).any(next => is_free[next]) {
      edges.append(drops(layout, track, heading, 0))
    }
  }

  edges
}

// The least effort from each node to one of the ends, by Dijkstra's method.
fn efforts_to(graph: [List<Edge>], ends: [Edge], may_step: fn(Size, Size) -> Bool) -> List<Int> {
  var efforts = List.filled(graph.size, unreachable), queue = Heap.of(copy ends, is_less)
  while queue.pop(is_less) is some(reached) {
    if reached.effort >= efforts[reached.from] { continue }
    efforts[reached.from] = reached.effort
    for edge in graph[reached.from] {
      total = reached.effort + edge.effort
      if total < efforts[edge.from] and may_step(edge.from, reached.from) {
        queue.push(Edge { from: edge.from, effort: total }, is_less)
      }
    }
  }

  efforts
}

fn is_less(a: Edge, b: Edge) -> Bool { a.effort < b.effort }

// A long train counts as being on whichever of its tracks is best.
fn least_along(sketch: Sketch, effort_from: fn(Size) -> Int) -> Int {
  var least = effort_from(pose(sketch.front_track(), sketch.heading, sketch.is_at_exit))
  for track in sketch.path[..sketch.path.size - 1] {
    least = min(least, effort_from(pose(track, sketch.heading, true)))
  }

  least
}

fn Guide.reach_from(self, from: Size, track: TrackId) -> Int {
  if track_of(from) == track { return 0 }
  approach = @targets[track].approach
  min(approach[0][from], approach[1][from])
}

// The effort of taking the engine to a track.
pub fn Guide.to_reach(self, sketch: Sketch, track: TrackId) -> Int {
  least_along(sketch, from => @reach_from(from, track))
}

// The effort of taking the engine from one track to another.
pub fn Guide.between(self, from: TrackId, to: TrackId) -> Int {
  min(@reach_from(pose(from, :west, true), to), @reach_from(pose(from, :east, true), to))
}

// The tracks that cars on this one would shut off from the finish.
pub fn Guide.behind(self, track: TrackId) -> [TrackId] { @targets[track].behind }

// The effort of delivering a car that's on one side of the engine.
pub fn Guide.to_deliver(self, sketch: Sketch, side: Direction, track: TrackId) -> Int {
  least_along(sketch, from => @targets[track].deliver[load(from, side)])
}

// The effort of getting a standing car and taking it to a place.
pub fn Guide.to_fetch(self, sketch: Sketch, track: TrackId, place: Place) -> Int {
  @to_fetch_and(sketch, track, from => if place is :track(to) {
    @targets[to].deliver[from]
  } else {
    0
  })
}

// `onward` gives the effort that's left, from the load that the car makes.
fn Guide.to_fetch_and(self, sketch: Sketch, track: TrackId, onward: fn(Size) -> Int) -> Int {
  var least = unreachable
  for heading in Direction.all {
    there = least_along(sketch, from => @targets[track].approach[Int(heading)][from])
    least = min(least, there + effort.coupling + onward(load(pose(track, heading, false), heading)))
  }

  least
}

// The effort of taking a car from one track to another, once the engine has hold of it.
pub fn Guide.haul(self, from: TrackId, to: TrackId) -> Int {
  @layout.ways_into(from)
      .map(side => @targets[to].deliver[load(pose(from, side, false), side)])
      .min()
    else unreachable
}

// Whether a car has to cross a road to get from one track to another, if only to a runaround.
pub fn Guide.has_to_cross(self, from: TrackId, to: TrackId, finish: TrackId) -> Bool {
  efforts = @within_town(to, finish)
  @targets[from].pickups.all(each => efforts[each] == unreachable)
}

// Whether the engine could still get around its cars, without shoving them across a road.
pub fn Guide.can_turn(self, sketch: Sketch) -> Bool {
  sketch.loaded_sides()
    .all(side => least_along(sketch, at => @to_turn[load(at, side)]) < unreachable)
}

// The same, for a train that has just served this track.
pub fn Guide.can_turn_after(self, track: TrackId) -> Bool {
  @targets[track].pickups.any(each => @to_turn[each] < unreachable)
}

// Where a train may be made up, with the engine at one end, and the efforts of getting there.
pub type Muster {
  engine: List<Int>,      // From each pose.
  cars: List<List<Int>>,  // From each load, for each way that the train may be made up.
}

pub fn Muster.accepts(self, sketch: Sketch) -> Bool {
  at = pose(sketch.front_track(), sketch.heading, sketch.is_at_exit)
  @cars.any(efforts => sketch.loaded_sides().all(side => efforts[load(at, side)] == 0))
}

// For each load, the effort of leaving it on a track without crossing any road.
fn Guide.within_town(self, track: TrackId, finish: TrackId) -> List<Int> {
  @without_crossing(final_drops(@layout, track, finish))
}

fn Guide.without_crossing(self, ends: [Edge]) -> List<Int> {
  efforts_to(@loads, ends, (from, to) => {
    not Direction.all.any(heading => crosses(@layout, from / 2, to / 2, heading))
  })
}

// The feet of cars that any of the runarounds would hold.
pub fn Guide.shortest_runaround(self) -> Int? {
  runarounds(@loads).map(edge => @layout.track_lengths[track_of(edge.from / 2)]).min()
}

// Whether the town where a track is has a runaround, but none that holds the train's cars.
pub fn Guide.has_short_runaround(self, track: TrackId, sketch: Sketch) -> Bool {
  feet = @layout.length_of(sketch.string.filter(car => car != engine))
  every_one = runarounds(@loads)
  long = every_one.filter(edge => @layout.track_lengths[track_of(edge.from / 2)] >= feet)
  from = load(pose(track, :west, false), :west)
  @without_crossing(every_one)[from] < unreachable and @without_crossing(long)[from] == unreachable
}

// Whether all these tracks can be reached from the finish without crossing a road.
pub fn Guide.are_near_finish(self, tracks: [TrackId], finish: TrackId) -> Bool {
  efforts = @within_town(finish, finish)
  tracks.all(track => efforts[load(pose(track, :west, false), :west)] < unreachable)
}

// Makes up a train on an open track, from where its cars can still get to all their `destinations`.
// With a `stop`, it has to be able to serve that track before it crosses another road. If it
// `has_to_turn`, it has to be able to get to a runaround.
pub fn Guide.muster(
  self,
  is_open: [Bool],
  destinations: [TrackId],
  stop: TrackId?,
  finish: TrackId,
  has_to_turn: Bool,
) -> Muster? {
  to_stop = stop.map(track => @within_town(track, finish))
  var engine_ends = List<Edge>(), ways = List<List<Edge>>()
  for side in Direction.all {
    var ends = List<Edge>()
    for at in 0..@poses.size {
      from = load(at, side)
      if not is_open[track_of(at)] or (to_stop is some(efforts) and efforts[from] == unreachable) {
        continue
      }

      if has_to_turn and @to_turn[from] == unreachable { continue }
      if destinations.any(track => @targets[track].deliver[from] == unreachable) { continue }
      ends.push(Edge { from, effort: 0 })
      engine_ends.push(Edge { from: at, effort: 0 })
    }

    ways.push(ends)
  }

  if engine_ends.is_empty() { return none }
  var cars = ways.map(ends => efforts_to(@loads, ends, (_, _) => true))

  // With no runaround, the engine has to stay between the cars that it has on its two sides.
  if ways[0].all(end => cars[1][end.from] == unreachable)
      and ways[1].all(end => cars[0][end.from] == unreachable) {
    cars = [efforts_to(@loads, ways[0] + ways[1], (_, _) => true)]
  }

  Muster { engine: efforts_to(@poses, engine_ends, (_, _) => true), cars }
}

fn Guide.to_finish(self, from: TrackId, goal: Goal) -> Int {
  match goal.ending {
    :at_finish => @between(from, goal.finish)
    :anywhere_on(_, _) => 0
    :made_up(muster) =>
      min(muster.engine[pose(from, :west, true)], muster.engine[pose(from, :east, true)])
  }
}

// Adds up the work on each block of cars that are next to each other and have the same goal. They
// all make the `shared` trip together.
type Tally { shared: Int = 0, sum: Int = 0, largest: Int = 0, longest: Int = 0, cuts: Int = 0 }

fn Tally.add(edit self, work: Int, afterward: Int) {
  @sum += max(work - @shared, 0)
  @largest = max(@largest, work - @shared)
  @longest = max(@longest, work + afterward)
}

pub fn Guide.estimate(self, sketch: Sketch, goal: Goal) -> Int {
  work = match goal.ending {
    :made_up(muster) =>
      muster.cars.map(efforts => @add_up(sketch, goal, efforts)).min() else unreachable
    :at_finish if @has_roads => @add_up(sketch, goal, @targets[goal.finish].deliver)
    :at_finish | :anywhere_on(_, _) => @add_up(sketch, goal, none)
  }

  work + (goal.order?.joints(sketch) else 0) * effort.extra_cut
}

// Under the road rules, even a car that stays in the train can be on the wrong side of the engine.
// `to_ride` has the effort that's left for such a car, from each load.
fn Guide.add_up(self, sketch: Sketch, goal: Goal, to_ride: [Int]?) -> Int {
  var tally = Tally {}

  // If the trip to a station counted for each block, the search would rush there and leave cars
  // behind, to be fetched later.
  if goal.ending is :anywhere_on(_, some(stop)) {
    tally.shared = max(@to_reach(sketch, stop) - effort.station, 0)
  }

  if goal.ending is :at_finish { tally.longest = @to_reach(sketch, goal.finish) }

  for index, car in sketch.string {
    place = goal.places[car]
    if index > 0 {
      if goal.places[sketch.string[index - 1]] == place { continue }
      tally.cuts += 1
    }

    :track(track) = place else continue
    tally.add(@to_deliver(sketch, sketch.side_of(index), track), @to_finish(track, goal))
  }

  if to_ride is some(efforts) {
    at = sketch.engine_index()
    for (cars, side) in [
      (sketch.string[..at], sketch.heading.opposite()),
      (sketch.string[at + 1..], sketch.heading),
    ] {
      if cars.any(car => goal.is_in_train(car)) {
        tally.add(least_along(sketch, from => efforts[load(from, side)]), 0)
      }
    }
  }

  for index, spot in sketch.standing {
    place = goal.places[spot.car]
    if index > 0 and sketch.standing[index - 1].track == spot.track {
      if goal.places[sketch.standing[index - 1].car] == place { continue }
      tally.cuts += 1
    }

    if place == :track(spot.track) { continue }
    if place is :train and to_ride is some(efforts) {
      tally.add(@to_fetch_and(sketch, spot.track, from => efforts[from]), 0)
      continue
    }

    last_track = if place is :track(track) { track } else { spot.track }
    tally.add(@to_fetch(sketch, spot.track, place), @to_finish(last_track, goal))
  }

  // The blocks share much of their running, so only the longest trip counts in full.
  tally.longest + (tally.sum - tally.largest) / 2 + tally.cuts * effort.extra_cut
}
