// Works out why a car can't be delivered, by trying easier versions of the job.
import ./diagram { TrackId }
import ./goal { Goal }
import ./job { CarId, Job, Place, engine }
import ./room
import ./search { Outcome, Progress, Searcher }
import ./sketch { Sketch }

pub data Shortfall { track: TrackId, needed: Int }

// `cars` stand on the route at the start or the end of the job.
pub data Blockers { cars: List<(CarId, TrackId)>, has_train: Bool }

pub fn Blockers.is_empty(self) -> Bool { @cars.is_empty() and not @has_train }

pub type Obstacle =
  | not_joined(from: TrackId, to: TrackId)
  | no_runaround
  | too_short(List<Shortfall>)
  | no_room(Shortfall)  // What it needs includes the other cars that end up there.
  | blocked(Blockers)   // No order of moves would do.
  | gave_up(Blockers)

// Whether it still holds, just as it is, after other cars have been delivered.
pub fn Obstacle.is_final(self) -> Bool {
  match self {
    :not_joined(_, _) | :no_runaround | :too_short(_) => true
    :no_room(_) | :blocked(_) | :gave_up(_) => false
  }
}

// The job with just the engine and one car. For the engine's own trip, that car is the engine too.
// Other cars never help, so what can't be done here can't be done at all.
pub data Errand { car: CarId, start: Sketch, goal: Goal }

// An errand has few sketches, so this is enough to try them all, even on a long line.
const errand_budget = 5_000_000

pub fn Errand.new(job: Job, car: CarId, finish: TrackId) -> Errand {
  var goal = Goal.nothing_delivered(job, finish)
  goal.places[car] = job.shipments[car].destination
  Errand { car, start: start_with(job, [car]), goal }
}

// The start of the job, with only the engine and these cars.
fn start_with(job: Job, cars: [CarId]) -> Sketch {
  var start = Sketch.new(job)
  start.string.retain(car => car == engine or cars.has(car))
  start.standing.retain(spot => cars.has(spot.car))
  start
}

fn Errand.attempt(self, searcher: Searcher) -> Outcome {
  Searcher { ..searcher, budget: errand_budget }.find(Progress { sketch: @start }, @goal)
}

pub fn Errand.is_impossible(self, searcher: Searcher) -> Bool {
  @attempt(searcher) is :impossible(_)
}

// What in the track diagram rules the errand out, if anything does.
pub fn Errand.track_obstacle(self, searcher: Searcher) -> Obstacle? {
  if not @is_impossible(searcher) { return none }

  layout = searcher.layout
  from = @start.front_track()
  is_joined = layout.joined_to(from)
  needed = @start.standing.map(spot => spot.track)
    + [room.track_of(@goal, @goal.places[@car]), @goal.finish]
  if needed.first_where(track => not is_joined[track]) is some(to) { return :not_joined(from, to) }

  // A track that holds the engine and the car together is as good as any longer one.
  ample = layout.length_of(@start.string + @start.standing.map(spot => spot.car))
  var roomy = copy searcher
  for edit feet in roomy.layout.track_lengths { feet = max(feet, ample) }
  if @is_impossible(roomy) {
    :no_runaround
  } else {
    :too_short(@shortfalls(layout.track_lengths, roomy))
  }
}

// Shrinks each track of `roomy` toward its real length, as far as the errand allows. The shortest
// go first, so that the blame falls on a track that's nearly long enough.
fn Errand.shortfalls(self, real: [Int], take roomy: Searcher) -> List<Shortfall> {
  var shortfalls = List<Shortfall>(), trial = roomy
  tracks = List.filled_by(real.size, track => track)
  for track in tracks.sorted_by(track => real[track]) {
    var enough = trial.layout.track_lengths[track], too_little = real[track]
    trial.layout.track_lengths[track] = too_little
    if enough == too_little or not @is_impossible(trial) { continue }

    while enough - too_little > 1 {
      middle = (enough + too_little) / 2
      trial.layout.track_lengths[track] = middle
      if @is_impossible(trial) { too_little = middle } else { enough = middle }
    }

    trial.layout.track_lengths[track] = enough
    shortfalls.push(Shortfall { track, needed: enough })
  }

  shortfalls
}

// The tracks that the errand runs over. A search may take a detour, whose cars aren't in the way,
// so this leaves out each `occupied` track that the errand can do without.
fn Errand.route(self, searcher: Searcher, occupied: Set<TrackId>) -> Set<TrackId>? {
  :found(progress) = @attempt(searcher) else return none
  var route = Set.of(@start.path)
  for step in progress.steps {
    if step.motion is :enter(track) { route.add(track) }
  }

  for track in route.keys() {
    if not occupied.has(track) or @start.path.has(track) { continue }
    shorter = route.difference(Set.of([track]))
    if @attempt(Searcher { ..searcher, layout: searcher.layout.confined_to(shorter) })
        is :found(_) {
      route = shorter
    }
  }

  route
}

// The other cars that the errand would meet. `end` has the places where the plan leaves them.
pub fn Errand.blockers(self, searcher: Searcher, job: Job, end: Goal) -> Blockers {
  var blockers = Blockers { cars: [], has_train: false }
  occupied = (job.shipments.map(each => each.origin) + end.places).filter_map(place => {
    if place is :track(track) { track } else { none }
  })

  route = @route(searcher, Set.of(occupied)) else return blockers
  for car, shipment in job.shipments {
    if car == engine or car == @car { continue }
    places: List<Place> = [shipment.origin, end.places[car]]
    if places.first_where(place => place is :track(track) and route.has(track))
        is some(:track(on)) {
      blockers.cars.push((car, on))
    } else if places.has(:train) {
      blockers.has_train = true
    }
  }

  blockers
}

// Two cars have many more sketches than one, but few if one is shut in, which is the case to find.
const pair_budget = 100_000

// A car on the route that rules out `goal` even when it's the only other car. A search of the whole
// job would seldom live to find that out.
pub fn Errand.sole_blocker(self, searcher: Searcher, job: Job, goal: Goal) -> CarId? {
  brief = Searcher { ..searcher, budget: pair_budget }
  others = @blockers(searcher, job, goal).cars.map(((other, _)) => other)
  others.first_where(other => {
    brief.find(Progress { sketch: start_with(job, [@car, other]) }, goal) is :impossible(_)
  })
}
