// The railroad as the search sees it: which cars are on which track, and in what order.
//
// It can leave out where they stand on a track, since the train can always couple to them and shove
// them along. So a sketch supposes that the train goes as far into each track as it can, pushing
// whatever stands there. The crew module later works out how far it really has to go.
import ./diagram { Diagram, Direction, TrackId }
import ./effort
import ./job { CarId, Job, engine }

// What doesn't change as cars move. A closed track is joined to nothing, and isn't a road.
pub data Layout {
  track_lengths: List<Int>,
  car_lengths: List<Int>,
  west_of: List<List<TrackId>>,
  east_of: List<List<TrackId>>,
  is_road: List<Bool>,
}

pub fn Layout.new(job: Job) -> Layout {
  diagram = job.start.diagram
  Layout {
    track_lengths: diagram.tracks.map(track => Int(track.length)),
    car_lengths: job.shipments.map(each => Int(each.car.length)),
    west_of: List.filled_by(diagram.tracks.size, track => open_beyond(diagram, track, :west)),
    east_of: List.filled_by(diagram.tracks.size, track => open_beyond(diagram, track, :east)),
    is_road: diagram.tracks.map(track => track.is_road and not track.is_closed),
  }
}

fn open_beyond(diagram: Diagram, from: TrackId, direction: Direction) -> List<TrackId> {
  if diagram.is_closed(from) { return [] }
  diagram.tracks_beyond(from, direction).filter(to => not diagram.is_closed(to))
}

pub fn Layout.beyond(self, track: TrackId, direction: Direction) -> [TrackId] {
  if direction is :west { @west_of[track] } else { @east_of[track] }
}

// The headings on which a train can enter a track.
pub fn Layout.ways_into(self, track: TrackId) -> List<Direction> {
  Direction.all.filter(heading => not @beyond(track, heading.opposite()).is_empty())
}

// For each track, whether there's a way to it from this one, with any number of reversals.
pub fn Layout.joined_to(self, start: TrackId, avoiding: [TrackId] = []) -> List<Bool> {
  var is_joined = List.filled(@track_lengths.size, false), waiting: List<TrackId> = [start]
  while waiting.pop() is some(track) {
    if is_joined[track] { continue }
    is_joined[track] = true
    waiting.append((@west_of[track] + @east_of[track]).filter(next => not avoiding.has(next)))
  }

  is_joined
}

// The tracks that can only be reached from `start` by way of this one.
pub fn Layout.behind(self, track: TrackId, start: TrackId) -> List<TrackId> {
  (is_joined, is_free) = (@joined_to(start), @joined_to(start, avoiding: [track]))
  var behind = List<TrackId>()
  for other in 0..is_joined.size {
    if other != track and is_joined[other] and not is_free[other] { behind.push(other) }
  }

  behind
}

// The same layout, with no way onto any other track.
pub fn Layout.confined_to(self, tracks: Set<TrackId>) -> Layout {
  Layout {
    ..self,
    west_of: @west_of.map(beyond => beyond.filter(track => tracks.has(track))),
    east_of: @east_of.map(beyond => beyond.filter(track => tracks.has(track))),
  }
}

pub fn Layout.has_roads(self) -> Bool { @is_road.has(true) }

// Whether a train could be over both switches of a road track at once.
pub fn Layout.has_short_road(self) -> Bool {
  any track, feet in @track_lengths { @is_road[track] and feet + 2 <= @car_lengths.sum() }
}

// The same layout, with no track marked as a road.
pub fn Layout.unmarked(self) -> Layout { Layout { ..self, is_road: @is_road.map(_ => false) } }

// The effort of running from one end of a track to the other.
pub fn Layout.effort_along(self, track: TrackId) -> Int {
  if @is_road[track] { max(@track_lengths[track], effort.crossing) } else { @track_lengths[track] }
}

pub fn Layout.length_of(self, cars: [CarId]) -> Int { cars.sum(car => @car_lengths[car]) }

pub data Spot { track: TrackId, car: CarId }

pub data Sketch {
  heading: Direction,
  path: List<TrackId>,  // The tracks under the string, from rear to front.
  string: List<CarId>,  // The train and all the cars on its front track, from rear to front.
  // The train is really at the end that it's heading for, having come in by it and reversed. This
  // affects how far it runs, and whether it crosses a road track by leaving it.
  is_at_exit: Bool = false,
  // The other cars, by track and then from west to east. None is on the path.
  standing: List<Spot>,
}

pub type Motion = reverse | enter(TrackId)

// Leaves this many cars from the rear of the string. A drop belongs to the step in which the rest
// of the train gets clear of that track, since until then the cars might as well stay coupled.
pub data Drop { track: TrackId, count: Size }

// A train that's longer than a road track can back up without crossing it, so long as its rear
// hasn't come onto it. So a step may stop short, with the rear still on the track that it `holds`.
// A step `is_doubtful` if it depends on just where some cars stand, which a sketch doesn't know.
pub data Step {
  motion: Motion,
  drop: Drop? = none,
  holds: TrackId? = none,
  is_doubtful: Bool = false,
}

pub fn Sketch.new(job: Job) -> Sketch {
  ids = Map.of(job.car_ids(), car => (job.shipments[car].car.name, car))
  var cuts = job.start.standing.map(cut => (cut.span, cut.cars))
  cuts.push((job.start.footprint.end(:west), job.start.train))
  cuts.sort_by(((span, _)) => (span.track, span.west))

  var sketch = Sketch { heading: :east, path: [job.start_track()], string: [], standing: [] }
  for (span, cars) in cuts {
    for each in cars {
      car = ids.get(each.name) else panic("every car has a shipment")
      if span.track == sketch.front_track() {
        sketch.string.push(car)
      } else {
        sketch.standing.push(Spot { track: span.track, car })
      }
    }
  }

  sketch
}

pub fn Sketch.front_track(self) -> TrackId { @path[@path.size - 1] }

// How many cars are behind the engine.
pub fn Sketch.engine_index(self) -> Size {
  @string.find(engine) else panic("the engine is never dropped")
}

// Which side of the engine a car of the string is on.
pub fn Sketch.side_of(self, index: Size) -> Direction {
  if index < @engine_index() { @heading.opposite() } else { @heading }
}

// The sides of the engine that have cars.
pub fn Sketch.loaded_sides(self) -> List<Direction> {
  [0, @string.size - 1].filter(end => @string[end] != engine).map(end => @side_of(end))
}

// Whether going on to another track would take the train across a road track.
pub fn Sketch.is_crossing(self, layout: Layout) -> Bool {
  layout.is_road[@front_track()] and not @is_at_exit
}

// The road rules. Any cars on the track that's being crossed are in the string.
fn Sketch.may_cross(self, layout: Layout) -> Bool {
  @string.last() == engine and not @standing.any(spot => layout.is_road[spot.track])
}

pub fn Sketch.motions(self, layout: Layout) -> List<Motion> {
  if @is_crossing(layout) and not @may_cross(layout) { return [:reverse] }
  [Motion.reverse] + layout.beyond(@front_track(), @heading).map(track => Motion.enter(track))
}

// The first half of a step. The path keeps the tracks that the train has left, until `settle`.
pub fn Sketch.begin(edit self, motion: Motion) {
  match motion {
    :reverse => {
      @heading = @heading.opposite()
      @is_at_exit = @path.size == 1 and not @is_at_exit
      @path.reverse()
      @string.reverse()
    }
    :enter(track) => {
      first = @standing.partition_point(spot => spot.track < track)
      end = @standing.partition_point(spot => spot.track <= track)
      size_before = @string.size
      for spot in @standing[first..end] { @string.push(spot.car) }
      if @heading is :west { @string[size_before..].reverse() }
      @standing.remove_range(first, end)
      @path.push(track)
      @is_at_exit = false
    }
  }
}

// The second half of a step.
pub fn Sketch.settle(edit self, layout: Layout, step: Step) {
  if step.drop is some(Drop { track, count }) {
    var spots = @string[..count].map(car => Spot { track, car })
    if @heading is :west { spots.reverse() }
    at = @standing.partition_point(spot => spot.track < track)
    @standing.replace_range(at, at, spots)
    @string.remove_range(0, count)
  }

  rear = match step.holds {
    some(track) => @path.find(track) else panic("only a track of the path is held")
    none => @rear_index(layout, layout.length_of(@string))
  }

  @path.remove_range(0, rear)
}

// Where on the path the rear of a string of this length is, once it has gone as far as it can.
fn Sketch.rear_index(self, layout: Layout, length: Int) -> Size {
  var rear = @path.size, uncovered = length
  while uncovered > 0 {
    rear -= 1
    uncovered -= layout.track_lengths[@path[rear]]
  }

  rear
}

pub fn Sketch.apply(edit self, layout: Layout, step: Step) {
  @begin(step.motion)
  @settle(layout, step)
}

// The drops that can go with a motion, once it has begun. `length_before` is the string's length
// before that.
pub fn Sketch.drops(self, layout: Layout, motion: Motion, length_before: Int) -> List<Drop> {
  var drops = List<Drop>(), room_ahead = 0
  length = layout.length_of(@string)
  droppable = @string[..@engine_index()]
  for index in reverse 1..@path.size {
    room_ahead += layout.track_lengths[@path[index]]
    track = @path[index - 1]
    var dropped = 0
    for last, car in droppable {
      dropped += layout.car_lengths[car]
      if dropped > layout.track_lengths[track] { break }

      // The last of these cars may have rolled off the track in an earlier step.
      feet_to_clear = length_before - dropped - (room_ahead - layout.track_lengths[@front_track()])
      if feet_to_clear < 0 or (feet_to_clear == 0 and motion is :reverse) { break }

      if length - dropped <= room_ahead { drops.push(Drop { track, count: last + 1 }) }
    }
  }

  drops
}

// The ways to stop short in a step, once its motion has begun.
fn Sketch.short_stops(self, layout: Layout, step: Step, length_before: Int) -> List<Step> {
  dropped = layout.length_of(@string[..step.drop?.count else 0])
  rear = @rear_index(layout, layout.length_of(@string) - dropped)

  // The train has to have a foot on the held track, and a foot on the front one.
  reach = min(length_before, layout.length_of(@string) - 1) - dropped

  // Any cars that it picks up may be too far from the switch.
  is_doubtful = step.is_doubtful or layout.length_of(@string) > length_before
  var stops = List<Step>(), between = 0
  for index in reverse 1..@path.size - 1 {
    between += layout.track_lengths[@path[index]]
    if between >= reach or @path[index - 1..].any(track => step.drop?.track == track) { break }
    if layout.is_road[@path[index]] and index <= rear {
      stops.push(Step { ..step, holds: @path[index - 1], is_doubtful })
    }
  }

  stops
}

// Whether a drop is on one road track, in a step that crosses another, and the rest of the train is
// too short to reach over that one. The cars would be uncoupled before the engine was across,
// unless it could first couple to others that stood right at the switch.
fn Sketch.drops_before_crossing(self, layout: Layout, drop: Drop, length_before: Int) -> Bool {
  if not layout.is_road[drop.track] { return false }
  at = @path.find(drop.track) else panic("cars are dropped on the path")
  between = @path[at + 1..@path.size - 1]
  kept = length_before - layout.length_of(@string[..drop.count])
  between.last() is some(crossed)
    and layout.is_road[crossed]
    and kept <= between.sum(track => layout.track_lengths[track])
}

// Every step that can come next.
pub fn Sketch.steps(self, layout: Layout) -> List<Step> {
  var steps = List<Step>()
  length = layout.length_of(@string)
  for motion in @motions(layout) {
    var begun = copy self
    begun.begin(motion)
    first = steps.size
    steps.push(Step { motion })
    for drop in begun.drops(layout, motion, length) {
      is_doubtful = begun.drops_before_crossing(layout, drop, length)
      if is_doubtful and begun.string.size == @string.size { continue }
      steps.push(Step { motion, drop, is_doubtful })
    }

    if begun.path.size > 2 and begun.path.any(track => layout.is_road[track]) {
      steps.append(steps[first..].flat_map(step => begun.short_stops(layout, step, length)))
    }
  }

  steps
}
