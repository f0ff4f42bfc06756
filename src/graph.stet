// The railroad as two graphs, in which the train is a point that standing cars never stop. The
// nodes of one are poses, and those of the other are loads.
import ./diagram { Direction, TrackId }
import ./effort
import ./job { Job }
import ./sketch { Layout, Sketch }

// Stands for "there's no way". Many of these can be added up without overflow.
pub const unreachable = 1 << 40

// A pose is where the engine is and which way it's going. A load is a pose with a car on one side.
// Both are numbered from 0, so that they can index a list of efforts.
pub type Pose = Size
pub type Load = Size

const poses_per_track = 4
const loads_per_pose = 2

pub fn pose(track: TrackId, heading: Direction, is_at_exit: Bool) -> Pose {
  track * poses_per_track + Int(heading) * 2 + Int(is_at_exit)
}

pub fn track_of(pose: Pose) -> TrackId { pose / poses_per_track }

pub fn load(pose: Pose, side: Direction) -> Load { pose * loads_per_pose + Int(side) }

pub fn pose_of(load: Load) -> Pose { load / loads_per_pose }

fn have_same_side(a: Load, b: Load) -> Bool { a % loads_per_pose == b % loads_per_pose }

// The load that a car makes when the engine comes onto its track, on this heading, and couples.
pub fn pickup(track: TrackId, heading: Direction) -> Load {
  load(pose(track, heading, false), heading)
}

// A long train counts as being on whichever of its tracks is best.
pub fn least_along(sketch: Sketch, effort_from: fn(Pose) -> Int) -> Int {
  var least = effort_from(pose(sketch.front_track(), sketch.heading, sketch.is_at_exit))
  for track in sketch.path[..sketch.path.size - 1] {
    least = min(least, effort_from(pose(track, sketch.heading, true)))
  }

  least
}

// A graph is searched backward, so each edge is listed under the node that it leads to.
pub data Edge { from: Size, effort: Int }

pub fn pose_graph(job: Job, layout: Layout) -> List<List<Edge>> {
  // Cars that have no waybill are a nuisance on any track that the train has to pass through.
  stored =
    Set.of(job.shipments.filter(each => each.origin == each.destination).map(each => each.origin))
  var graph = List.filled(layout.track_lengths.size * poses_per_track, List<Edge>())
  for track in 0..layout.track_lengths.size {
    nuisance = if stored.has(:track(track)) { effort.extra_cut } else { 0 }
    for heading in Direction.all {
      for is_at_exit in [false, true] {
        from = pose(track, heading, is_at_exit)
        graph[pose(track, heading.opposite(), not is_at_exit)].push(Edge {
          from,
          effort: effort.reversal,
        })

        for next in layout.beyond(track, heading) {
          graph[pose(next, heading, false)].push(Edge {
            from,
            effort: if is_at_exit { 0 } else { layout.effort_along(track) + nuisance },
          })
        }
      }
    }
  }

  graph
}

// Whether an edge between poses takes the engine across a road track, in this direction.
pub fn crosses(layout: Layout, from: Pose, to: Pose, heading: Direction) -> Bool {
  track = track_of(from)
  layout.is_road[track] and from == pose(track, heading, false) and track_of(to) != track
}

// A car stays on its side of the engine, unless the engine runs around it. It's never shoved across
// a road track. `approach` is the effort of entering a track on a heading, from a pose, without
// passing through it first.
pub fn load_graph(
  layout: Layout,
  poses: [List<Edge>],
  approach: fn(TrackId, Direction, Pose) -> Int,
) -> List<List<Edge>> {
  var graph = List<List<Edge>>()
  for to, edges in poses {
    for side in Direction.all {
      allowed = edges.filter(edge => not crosses(layout, edge.from, to, side))
      graph.push(allowed.map(edge => Edge { ..edge, from: load(edge.from, side) }))
    }
  }

  shortest_car = layout.car_lengths[1..].min() else 0
  for track, feet in layout.track_lengths {
    if feet < shortest_car or layout.is_road[track] { continue }
    for heading in Direction.all {
      for next in layout.beyond(track, heading) {
        around = approach(track, heading, pose(next, heading, false)) + effort.coupling
        graph[pickup(track, heading)].append(drops(layout, track, heading, around))
      }
    }
  }

  graph
}

// The edges between loads that put the car on the engine's other side.
pub fn runarounds(loads: [List<Edge>]) -> List<Edge> {
  var found = List<Edge>()
  for to, edges in loads {
    found.append(
      edges.filter(edge => not have_same_side(edge.from, to) and edge.effort < unreachable)
    )
  }

  found
}

// The ways to leave a car behind on a track, each followed by some further effort.
fn drops(layout: Layout, track: TrackId, heading: Direction, further: Int) -> List<Edge> {
  [false, true].map(is_at_exit => Edge {
    from: load(pose(track, heading, is_at_exit), heading.opposite()),
    effort: effort.uncoupling + further + if is_at_exit { 0 } else { layout.track_lengths[track] },
  })
}

// A car has to be left so that the engine isn't shut in behind it.
pub fn final_drops(layout: Layout, track: TrackId, finish: TrackId) -> List<Edge> {
  var edges = List<Edge>()
  is_free = layout.joined_to(finish, avoiding: [track])
  for heading in Direction.all {
    if track == finish {
      for side in Direction.all {
        edges.push(Edge { from: load(pose(track, heading, false), side), effort: 0 })
        edges.push(Edge { from: load(pose(track, heading, true), side), effort: 0 })
      }
    } else if layout.beyond(track, heading).any(next => is_free[next]) {
      edges.append(drops(layout, track, heading, 0))
    }
  }

  edges
}

// The least effort from each node to one of the ends.
pub fn efforts_to(graph: [List<Edge>], ends: [Edge]) -> List<Int> {
  efforts_by_some_edges(graph, ends, (_, _) => true)
}

// The same, by just the edges that it `may_step` along. This is Dijkstra's method.
pub fn efforts_by_some_edges(
  graph: [List<Edge>],
  ends: [Edge],
  may_step: fn(Size, Size) -> Bool,
) -> List<Int> {
  var efforts = List.filled(graph.size, unreachable), queue = Heap.of(copy ends, is_less)
  while queue.pop(is_less) is some(reached) {
    if reached.effort >= efforts[reached.from] { continue }
    efforts[reached.from] = reached.effort
    for edge in graph[reached.from] {
      total = reached.effort + edge.effort
      if total < efforts[edge.from] and may_step(edge.from, reached.from) {
        queue.push(Edge { from: edge.from, effort: total }, is_less)
      }
    }
  }

  efforts
}

fn is_less(a: Edge, b: Edge) -> Bool { a.effort < b.effort }
