// The least effort of each trip, worked out once for the track where the train finishes. The guide
// adds these efforts up, and the survey asks which trips can be made at all.
import ./diagram { Direction, TrackId }
import ./effort
import ./graph {
  Edge, Load, Pose, efforts_by_some_edges, efforts_to, least_along, load, pickup, pose, pose_of,
  track_of, unreachable,
}
import ./job { Job, Place }
import ./sketch { Layout, Sketch }

// Each list of efforts is indexed by where the engine starts.
pub data Target {
  // To enter this track heading west, and heading east, without passing through it first.
  approach: List<List<Int>>,
  // To leave a car here, from each load.
  deliver: List<Int> = [],
  // The tracks that can only be reached from the finish by way of this one.
  behind: List<TrackId> = [],
  // The loads that a car makes when it's picked up here. A lead is only entered by its open end.
  pickups: List<Load> = [],
}

pub type Chart {
  pub readonly layout: Layout,
  pub readonly finish: TrackId,
  pub readonly poses: List<List<Edge>>,
  pub readonly loads: List<List<Edge>>,
  pub readonly targets: List<Target>,  // One for each track.
  pub readonly to_turn: List<Int>,     // From each load, the effort of running around the car.
}

pub fn Chart.new(job: Job, layout: Layout, finish: TrackId) -> Chart {
  poses = graph.pose_graph(job, layout)
  var targets = List.filled_by(layout.track_lengths.size, track => Target {
    approach: Direction.all.map(heading => {
      efforts_by_some_edges(
        poses,
        [Edge { from: pose(track, heading, false), effort: 0 }],
        (from, _) => track_of(from) != track,
      )
    }),
  })

  loads = graph.load_graph(layout, poses, (track, heading, from) => {
    targets[track].approach[Int(heading)][from]
  })

  for track, edit target in targets {
    target.deliver = efforts_to(loads, graph.final_drops(layout, track, finish))
    target.behind = layout.behind(track, finish)
    target.pickups = Direction.all
      .filter(
        heading => target.approach[Int(heading)][pose(job.start_track(), heading, false)]
          < unreachable
      )
      .map(heading => pickup(track, heading))
  }

  to_turn = efforts_to(loads, graph.runarounds(loads))
  Chart { layout, finish, poses, loads, targets, to_turn }
}

fn Chart.reach_from(self, from: Pose, track: TrackId) -> Int {
  if track_of(from) == track { return 0 }
  approach = @targets[track].approach
  min(approach[0][from], approach[1][from])
}

// The effort of taking the engine to a track.
pub fn Chart.to_reach(self, sketch: Sketch, track: TrackId) -> Int {
  least_along(sketch, from => @reach_from(from, track))
}

// The effort of taking the engine from one track to another.
pub fn Chart.between(self, from: TrackId, to: TrackId) -> Int {
  min(@reach_from(pose(from, :west, true), to), @reach_from(pose(from, :east, true), to))
}

// The effort of delivering a car that's on one side of the engine.
pub fn Chart.to_deliver(self, sketch: Sketch, side: Direction, track: TrackId) -> Int {
  least_along(sketch, from => @targets[track].deliver[load(from, side)])
}

// The effort of getting a standing car and taking it to a place.
pub fn Chart.to_fetch(self, sketch: Sketch, track: TrackId, place: Place) -> Int {
  @to_fetch_and(sketch, track, from => if place is :track(to) {
    @targets[to].deliver[from]
  } else {
    0
  })
}

// `onward` gives the effort that's left, from the load that the car makes.
pub fn Chart.to_fetch_and(self, sketch: Sketch, track: TrackId, onward: fn(Load) -> Int) -> Int {
  var least = unreachable
  for heading in Direction.all {
    there = least_along(sketch, from => @targets[track].approach[Int(heading)][from])
    least = min(least, there + effort.coupling + onward(pickup(track, heading)))
  }

  least
}

// The effort of taking a car from one track to another, once the engine has hold of it.
pub fn Chart.haul(self, from: TrackId, to: TrackId) -> Int {
  @layout.ways_into(from).map(side => @targets[to].deliver[pickup(from, side)]).min()
    else unreachable
}

// The feet of cars that any of the runarounds would hold.
pub fn Chart.shortest_runaround(self) -> Int? {
  graph.runarounds(@loads).map(edge => @layout.track_lengths[track_of(pose_of(edge.from))]).min()
}
