// Works out why a car can't be delivered, by trying easier versions of the job.
import ./diagram { TrackId }
import ./goal { Goal }
import ./job { CarId, Job, Place, engine }
import ./room
import ./search { Outcome, Searcher }
import ./sketch { Sketch, Spot }

pub data Shortfall { track: TrackId, needed: Int }

// A car that's in the way, and the track where it stands at the start or the end of the job.
pub data Blocker { car: CarId, track: TrackId }

// What an errand meets on its route. `has_train` is for any other cars that ride in the train.
pub data Blockers { cars: List<Blocker>, has_train: Bool }

pub fn Blockers.is_empty(self) -> Bool { @cars.is_empty() and not @has_train }

pub type Obstacle =
  | out_of_service(TrackId)
  | not_joined(from: TrackId, to: TrackId)
  | no_runaround
  | too_short(List<Shortfall>)
  | road_rules(List<TrackId>)  // It could be done if none of these were marked.
  | trapped(cars: List<Blocker>, no_room: Shortfall?)  // Any one of them would stop it.
  | no_room(Shortfall)  // What it needs includes the other cars that end up there.
  | blocked(Blockers)  // No order of moves would do.
  | gave_up(Blockers)

// Whether it still holds, just as it is, after other cars have been delivered.
pub fn Obstacle.is_final(self) -> Bool {
  match self {
    :out_of_service(_) | :not_joined(_, _) | :no_runaround | :too_short(_) | :road_rules(_) => true
    :trapped(_, _) | :no_room(_) | :blocked(_) | :gave_up(_) => false
  }
}

// The same obstacle, for a job in which each car that it names has the id that `ids` gives it.
pub fn Obstacle.renumbered(self, ids: [CarId]) -> Obstacle {
  match self {
    :out_of_service(_)
      | :not_joined(_, _)
      | :no_runaround
      | :too_short(_)
      | :road_rules(_)
      | :no_room(_) => self
    :trapped(cars, no_room) => :trapped(renumber(cars, ids), no_room)
    :blocked(blockers) => :blocked(Blockers { ..blockers, cars: renumber(blockers.cars, ids) })
    :gave_up(blockers) => :gave_up(Blockers { ..blockers, cars: renumber(blockers.cars, ids) })
  }
}

fn renumber(cars: [Blocker], ids: [CarId]) -> List<Blocker> {
  cars.map(each => Blocker { ..each, car: ids[each.car] })
}

// The job with just the engine and one car. For the engine's own trip, that car is the engine too.
// Other cars never help, so what can't be done here can't be done at all.
pub data Errand { car: CarId, start: Sketch, goal: Goal }

pub fn Errand.new(job: Job, car: CarId, finish: TrackId) -> Errand {
  var goal = Goal.nothing_delivered(job, finish)
  goal.places[car] = job.shipments[car].destination
  Errand { car, start: with_only(Sketch.new(job), [car]), goal }
}

// Takes away all but the engine and these cars, from a sketch whose train is in the clear.
fn with_only(sketch: Sketch, cars: [CarId]) -> Sketch {
  Sketch {
    ..sketch,
    string: sketch.string.filter(car => car == engine or cars.has(car)),
    standing: sketch.standing.filter(spot => cars.has(spot.car)),
  }
}

fn Errand.attempt(self, searcher: Searcher) -> Outcome { searcher.find_for_errand(@start, @goal) }

pub fn Errand.is_impossible(self, searcher: Searcher) -> Bool { @attempt(searcher) is :impossible }

// What in the track diagram rules the errand out, if anything does.
pub fn Errand.track_obstacle(self, searcher: Searcher) -> Obstacle? {
  if not @is_impossible(searcher) { return none }

  unmarked = Searcher { ..searcher, layout: searcher.layout.unmarked() }
  if searcher.layout.has_roads() and not @is_impossible(unmarked) {
    return :road_rules(@roads_to_blame(searcher.layout.is_road, unmarked))
  }

  layout = unmarked.layout
  from = @start.front_track()
  is_joined = layout.joined_to(from)
  needed = @start.standing.map(spot => spot.track)
    + [room.track_of(@goal, @goal.places[@car]), @goal.finish]
  if needed.first_where(track => not is_joined[track]) is some(to) { return :not_joined(from, to) }

  // A track that holds the engine and the car together is as good as any longer one.
  ample = layout.length_of(@start.string + @start.standing.map(spot => spot.car))
  var roomy = copy unmarked
  for edit feet in roomy.layout.track_lengths { feet = max(feet, ample) }
  if @is_impossible(roomy) {
    :no_runaround
  } else {
    :too_short(@shortfalls(layout.track_lengths, roomy))
  }
}

// Puts back each mark that the errand can bear, and returns the tracks whose marks have to stay
// off.
fn Errand.roads_to_blame(self, is_road: [Bool], take unmarked: Searcher) -> List<TrackId> {
  var blamed = List<TrackId>(), trial = unmarked
  for track in 0..is_road.size {
    if not is_road[track] { continue }
    trial.layout.is_road[track] = true
    if @is_impossible(trial) {
      trial.layout.is_road[track] = false
      blamed.push(track)
    }
  }

  blamed
}

// Shrinks each track of `roomy` toward its real length, as far as the errand allows. The shortest
// go first, so that the blame falls on a track that's nearly long enough.
fn Errand.shortfalls(self, real: [Int], take roomy: Searcher) -> List<Shortfall> {
  var shortfalls = List<Shortfall>(), trial = roomy
  tracks = List.filled_by(real.size, track => track)
  for track in tracks.sorted_by(track => real[track]) {
    var enough = trial.layout.track_lengths[track], too_little = real[track]
    trial.layout.track_lengths[track] = too_little
    if enough == too_little or not @is_impossible(trial) { continue }

    while enough - too_little > 1 {
      middle = (enough + too_little) / 2
      trial.layout.track_lengths[track] = middle
      if @is_impossible(trial) { too_little = middle } else { enough = middle }
    }

    trial.layout.track_lengths[track] = enough
    shortfalls.push(Shortfall { track, needed: enough })
  }

  shortfalls
}

// The tracks that the errand runs over. A search may take a detour, whose cars aren't in the way,
// so this leaves out each `occupied` track that the errand can do without.
fn Errand.route(self, searcher: Searcher, occupied: Set<TrackId>) -> Set<TrackId>? {
  :found(progress) = @attempt(searcher) else return none
  var route = Set.of(@start.path)
  for step in progress.steps {
    if step.motion is :enter(track) { route.add(track) }
  }

  for track in route.keys() {
    if not occupied.has(track) or @start.path.has(track) { continue }
    shorter = route.difference(Set.of([track]))
    if @attempt(Searcher { ..searcher, layout: searcher.layout.confined_to(shorter) })
        is :found(_) {
      route = shorter
    }
  }

  route
}

// The other cars that the errand would meet. `end` has the places where the plan leaves them.
pub fn Errand.blockers(self, searcher: Searcher, job: Job, end: Goal) -> Blockers {
  var blockers = Blockers { cars: [], has_train: false }
  occupied = (job.shipments.map(each => each.origin) + end.places).filter_map(place => {
    if place is :track(track) { track } else { none }
  })

  route = @route(searcher, Set.of(occupied)) else return blockers
  for car, shipment in job.shipments {
    if car == engine or car == @car { continue }
    places: List<Place> = [shipment.origin, end.places[car]]
    if places.first_where(place => place is :track(track) and route.has(track))
        is some(:track(on)) {
      blockers.cars.push(Blocker { car, track: on })
    } else if places.has(:train) {
      blockers.has_train = true
    }
  }

  blockers
}

// Whether `other` stops this errand: it rules out `goal` even when it's the only other car, and not
// for lack of room. Such a car is a trap if it begins or ends standing, and otherwise a rider.
//
// `from` is the start of the job, or the end of a plan that can be undone. Two cars have
// many more sketches than one, but few if one is shut in, which is the case to find.
fn Errand.is_stopped_by(self, searcher: Searcher, from: Sketch, goal: Goal, other: CarId) -> Bool {
  var cars: List<CarId> = [engine, other]
  cars.push_unique(@car)
  for track, there in cars.group_by(car => room.track_of(goal, goal.places[car])) {
    if searcher.layout.length_of(there) > searcher.layout.track_lengths[track] { return false }
  }

  Errand { car: @car, start: with_only(from, cars), goal }.is_impossible(searcher)
}

// A quick test of whether `goal` is worth a search, which would seldom live to find that one car
// stops the errand. It tries only the cars on one route and the riders, so it may miss a trap.
pub fn Errand.first_stopper_on_route(self, searcher: Searcher, job: Job, goal: Goal) -> CarId? {
  start = Sketch.new(job)
  others = @blockers(searcher, job, goal).cars.map(each => each.car)
  others.first_where(other => @is_stopped_by(searcher, start, goal, other))
    else @first_stopping_rider(searcher, job, goal)
}

// The first rider that stops this errand. It looks only on a line with road tracks, where the train
// can't always leave a rider behind.
pub fn Errand.first_stopping_rider(self, searcher: Searcher, job: Job, goal: Goal) -> CarId? {
  if not searcher.layout.has_roads() { return none }
  start = Sketch.new(job)
  riders = start.string.filter(car => car != engine and car != @car and goal.is_in_train(car))
  riders.first_where(rider => @is_stopped_by(searcher, start, goal, rider))
}

// Every trap for this errand, on any route or none, for the report to name. `from` is the start of
// the job, or the end of a plan that can be undone and that meets all of `goal` but this errand.
pub fn Errand.all_traps(
  self,
  searcher: Searcher,
  job: Job,
  goal: Goal,
  from: Sketch,
) -> List<Blocker> {
  route = Errand { ..self, start: with_only(from, [@car]) }.route(searcher, Set())
  var traps = List<Blocker>(), verdicts = Map<(Int, List<CarId?>, List<Spot>), Bool>()
  for other, shipment in job.shipments {
    if other == @car { continue }
    place = goal.places[other]
    some(:track(track)) =
      [shipment.origin, place].first_where(each => each is not :train) else continue
    is_trap = match place {
      // A car that's already in its place, off the route, lets the errand be run from there.
      :track(last) => {
        is_aside = route?.has(last) == false and from.standing.has(Spot { track: last, car: other })
        not is_aside and @is_stopped_by(searcher, from, goal, other)
      }
      // A long train has many cars that are alike in their length and their place in this pair.
      :train => {
        pair = with_only(from, [@car, other])
        order: List<CarId?> = pair.string.map(car => if car == other { none } else { car })
        verdicts.get_or_insert_by(
          (shipment.car.length, order, pair.standing),
          () => @is_stopped_by(searcher, from, goal, other),
        )
      }
    }

    if is_trap { traps.push(Blocker { car: other, track }) }
  }

  if traps.is_empty() { return traps }

  // A car that moves is named with the track where it's in the way, if there is one.
  on_route = @blockers(searcher, job, goal).cars
  traps.map(trap => on_route.first_where(each => each.car == trap.car) else trap)
}
