// Works a long job a station at a time, as a conductor would. Each stage pulls the outbound cars
// from a few tracks and spots the inbound ones, and ends with the train back in one piece.
import ./budget { Budget }
import ./diagram { TrackId }
import ./effort
import ./goal { Ending, Goal }
import ./itinerary
import ./job { CarId, Job, Place, engine }
import ./muster { Muster }
import ./room
import ./search { Progress, Searcher, Style }
import ./sketch { Sketch }
import ./survey
import ./tactics
import ./train_order { TrainOrder }

// `stuck` has the cars to leave out before trying again.
pub type Staged = found(Progress) | stuck(List<CarId>)

const most_tracks_at_once = 4

type Shift {
  goal: Goal,
  places: List<Place>,  // Where the cars are now.
  progress: Progress,
  // The standing cars that a train could no longer deliver, once it was past the last runaround.
  to_fetch_early: List<CarId>,
  stuck: List<CarId> = [],
  // The track that's being served. Under the road rules, the whole train has come to its town and
  // stays there.
  stop: TrackId? = none,
  last_served: TrackId? = none,  // Where a car was last pulled or spotted.
}

pub fn work_through(searcher: Searcher, edit budget: Budget, job: Job, goal: Goal) -> Staged {
  places = job.shipments.map(each => each.origin)
  moved = job.car_ids().filter(car => goal.places[car] != places[car])
  to_fetch_early = moved.filter(car => {
    :track(from) = places[car] else return false
    survey.can_turn_after(searcher.chart, from)
      and survey.has_to_cross(searcher.chart, from, room.track_of(goal, goal.places[car]))
  })

  start = Shift { goal, places, progress: Progress { sketch: Sketch.new(job) }, to_fetch_early }
  var shift = serve_all(searcher, edit budget, job, start)

  // A car that was only moved out of the way can't be left out. The last search has to put it back.
  stuck = shift.stuck.filter(car => moved.has(car))
  if not stuck.is_empty() { return :stuck(stuck) }
  shift.sort_train(searcher, edit budget)
  if searcher.find_by_any(edit budget, shift.progress, goal, tactics.last_stage) is some(progress) {
    return :found(progress)
  }

  // Under the road rules, a train that turns back sooner may get home.
  if searcher.layout.has_roads() and shift.last_served is some(track) {
    there = cars_of_station(searcher, job, goal, track).filter(car => moved.has(car))
    if not there.is_empty() { return :stuck(there) }
  }

  // The cars that go to the finish are the likeliest to keep the train from it.
  aboard = moved.filter(car => shift.places[car] is :train)
  :stuck(if aboard.is_empty() { moved } else { aboard })
}

// The cars that are picked up on the way can leave the train too long to work a cramped station. So
// when a car gets stuck, this starts again with its station first, and keeps that order if it
// helps.
fn serve_all(searcher: Searcher, edit budget: Budget, job: Job, start: Shift) -> Shift {
  var shift = copy start, head_start = copy start, retried = Set<CarId>()
  while shift.serve(searcher, edit budget, job.car_ids(), tactics.hard_car) is some(car) {
    here = shift.track_to_serve(searcher, car) else panic("only a waiting car gets stuck")
    cars = cars_of_station(searcher, job, shift.goal, here)
    has_worked_elsewhere = job.car_ids()
      .any(other => not cars.has(other) and shift.places[other] != head_start.places[other])
    if has_worked_elsewhere and not retried.has(car) {
      retried.extend(cars)
      var again = Shift { ..head_start, stuck: shift.stuck }
      if again.serve(searcher, edit budget, cars, tactics.last_chance) is none {
        (shift, head_start) = (again, again)
        continue
      }
    }

    if shift.move_on(searcher, edit budget, car, tactics.last_chance) { continue }

    // Every other car would get stuck too, and none of them is to blame.
    if shift.last_served is some(track) and shift.is_cut_off(searcher, edit budget) {
      shift.stuck.extend(cars_of_station(searcher, job, shift.goal, track))
      break
    }

    shift.stuck.push(car)
  }

  shift
}

// Works on these cars until there's no more to do, or until one gets stuck, which it returns.
fn Shift.serve(
  edit self,
  searcher: Searcher,
  edit budget: Budget,
  cars: [CarId],
  last_resort: [Style],
) -> CarId? {
  loop {
    waiting = cars.filter(car => @track_to_serve(searcher, car) is not none)
    if waiting.is_empty() { return none }
    car = @serve_next_station(searcher, edit budget, waiting) else continue
    if not @move_on(searcher, edit budget, car, last_resort) { return car }
  }
}

fn Shift.move_on(
  edit self,
  searcher: Searcher,
  edit budget: Budget,
  car: CarId,
  styles: [Style],
) -> Bool {
  // Quick searches have failed, so the order of the train can wait.
  for places in @after_moving(searcher, car) {
    if @reach(searcher, edit budget, places, styles, order: none) { return true }
  }

  false
}

// Under the road rules, a train can be too long to get out of a cramped town. There's no telling,
// while it's too long for its finishing track.
fn Shift.is_cut_off(self, searcher: Searcher, edit budget: Budget) -> Bool {
  fits = searcher.layout.length_of(@progress.sketch.string)
    <= searcher.layout.track_lengths[@goal.finish]
  if not searcher.layout.has_roads() or not fits { return false }
  straight_home = Goal { places: @places, finish: @goal.finish }
  searcher.find_by_any(edit budget, @progress, straight_home, tactics.way_home) is none
}

fn is_same_station(searcher: Searcher, from: TrackId, to: TrackId) -> Bool {
  searcher.chart.between(from, to) <= effort.station
}

// Under the road rules a train keeps its cars on one side of the engine, so spurs that face
// opposite ways are served separately, often on the way out and on the way back.
fn are_served_together(searcher: Searcher, first: TrackId, other: TrackId) -> Bool {
  layout = searcher.layout
  is_same_station(searcher, first, other)
    and (not layout.has_roads() or layout.ways_into(first) == layout.ways_into(other))
}

// The cars that begin or end at the station where a track is.
fn cars_of_station(searcher: Searcher, job: Job, goal: Goal, here: TrackId) -> List<CarId> {
  job.car_ids().filter(other => {
    [job.shipments[other].origin, goal.places[other]].any(place => {
      place is :track(track) and is_same_station(searcher, here, track)
    })
  })
}

// The track that a car has to be pulled from, or that it can be spotted on now. Cars for the last
// track ride in the train until the end.
fn Shift.track_to_serve(self, searcher: Searcher, car: CarId) -> TrackId? {
  if @places[car] == @goal.places[car] or @stuck.has(car) { return none }
  if @places[car] is :track(track) { return track }
  @track_to_spot_on(searcher, @places, car)
}

fn Shift.track_to_spot_on(self, searcher: Searcher, places: [Place], car: CarId) -> TrackId? {
  :track(track) = @goal.places[car] else return none
  var spare = searcher.layout.track_lengths[track] - searcher.layout.car_lengths[car]
  for other, place in places {
    if place == :track(track) { spare -= searcher.layout.car_lengths[other] }
  }

  if spare < 0 or track == @goal.finish or @has_work_behind(searcher, places, track) {
    none
  } else {
    track
  }
}

// Whether the train has yet to go through a track, as it does through a switchback's tail.
fn Shift.has_work_behind(self, searcher: Searcher, places: [Place], track: TrackId) -> Bool {
  survey.behind(searcher.chart, track).any(beyond => any car, place in places {
    place != @goal.places[car]
      and not @stuck.has(car)
      and (place == :track(beyond) or @goal.places[car] == :track(beyond))
  })
}

// Makes quick searches for a whole station, then for one track, then for one car, and then to clear
// the way to it. It returns that car if they all fail.
fn Shift.serve_next_station(
  edit self,
  searcher: Searcher,
  edit budget: Budget,
  waiting: [CarId],
) -> CarId? {
  by_urgency = @by_urgency(searcher, waiting)
  var tracks = List<TrackId>()
  for track in by_urgency.filter_map(car => @track_to_serve(searcher, car)) {
    if tracks.is_empty() or are_served_together(searcher, tracks[0], track) {
      tracks.push_unique(track)
    }
  }

  if searcher.layout.has_roads() {
    @travel_to(searcher, edit budget, tracks[0])
  } else {
    @stop = tracks[0]
  }

  car = @first_to_pull(searcher, tracks[0]) else by_urgency[0]
  var stages =
    [most_tracks_at_once, 2, 1].map(count => @after_serving(searcher, tracks.first_items(count)))
  stages.extend(@after_moving(searcher, car))
  stages.dedup()
  for places in stages {
    if @reach(searcher, edit budget, places, tactics.quick, @order_to_keep(searcher)) {
      return none
    }
  }

  cleared = @after_clearing_way_to(searcher, tracks[0])
  if cleared != @places
      and @reach(searcher, edit budget, cleared, tactics.quick, @order_to_keep(searcher)) {
    none
  } else {
    car
  }
}

// Outbound cars come out before others are spotted in front of them, starting at the open end.
fn Shift.first_to_pull(self, searcher: Searcher, track: TrackId) -> CarId? {
  outbound = @progress.sketch.standing
    .filter(spot => spot.track == track and @track_to_serve(searcher, spot.car) is not none)
    .map(spot => spot.car)
  if searcher.layout.beyond(track, :west).is_empty() { outbound.last() } else { outbound.first() }
}

// The effort of handling a car next. Work that's far from the finish counts for less, so that the
// train doesn't have to come back for it.
fn Shift.detour(self, searcher: Searcher, car: CarId) -> Int {
  track = @track_to_serve(searcher, car) else panic("only waiting cars are compared")
  sketch = @progress.sketch
  work = match sketch.string.find(car) {
    some(index) => searcher.chart.to_deliver(sketch, sketch.side_of(index), track)
    none => searcher.chart.to_fetch(sketch, track, :train)
  }

  work - searcher.chart.between(track, @goal.finish) * 3 / 4
}

fn Shift.by_urgency(self, searcher: Searcher, waiting: [CarId]) -> List<CarId> {
  if not searcher.layout.has_roads() { return waiting.sorted_by(car => @detour(searcher, car)) }
  tracks = Set.of(waiting.filter_map(car => @track_to_serve(searcher, car))).keys()
  has_to_turn = @has_to_turn(searcher)
  itinerary.in_order(searcher.chart, @progress.sketch, tracks, @goal.finish)
    .sorted_by(track => has_to_turn and not survey.can_turn_after(searcher.chart, track))
    .flat_map(track => waiting.filter(car => @track_to_serve(searcher, car) == track))
}

// Under the road rules, a train that goes past the last runaround can't come back. So it stays
// short of that until the engine has fetched the cars that it would be too late for.
fn Shift.has_to_turn(self, searcher: Searcher) -> Bool {
  @to_fetch_early.any(
    car => @places[car] is not :train and @track_to_serve(searcher, car) is not none
  ) and survey.can_turn(searcher.chart, @progress.sketch)
}

// Takes the whole train to the town where a track is, if it can. A search for the work there would
// be slow to find that the way to it may begin by going off to a runaround.
fn Shift.travel_to(edit self, searcher: Searcher, edit budget: Budget, track: TrackId) {
  @stop = track
  has_arrived = itinerary.is_in_reach(searcher.chart, @progress.sketch, track)
    and @reach(searcher, edit budget, @places, tactics.travel, @order_to_keep(searcher))
  if not has_arrived { @stop = none }
}

// Where the cars would be after these tracks had been served.
fn Shift.after_serving(self, searcher: Searcher, tracks: [TrackId]) -> List<Place> {
  var places = copy @places
  for car, place in @places {
    if place is :track(track) and tracks.has(track) and place != @goal.places[car] {
      if not @stuck.has(car) { places[car] = :train }
    }
  }

  for car in 0..places.size {
    if places[car] is not :train or @stuck.has(car) { continue }
    if @track_to_spot_on(searcher, places, car) is some(track) and tracks.has(track) {
      places[car] = :track(track)
    }
  }

  places
}

// Where the cars would be if those in the way to a track were taken into the train. Any that belong
// there are spotted again when the work behind them is done.
fn Shift.after_clearing_way_to(self, searcher: Searcher, track: TrackId) -> List<Place> {
  var places = copy @places
  for car, edit place in places {
    if place is :track(on)
        and survey.behind(searcher.chart, on).has(track)
        and not @stuck.has(car) {
      place = :train
    }
  }

  places
}

// The ways to move just one car on: into the train, or to its destination.
fn Shift.after_moving(self, searcher: Searcher, car: CarId) -> List<List<Place>> {
  var next = List<Place>()
  if @places[car] is not :train { next.push(:train) }
  if @track_to_spot_on(searcher, @places, car) is some(track) { next.push(:track(track)) }
  next.map(place => {
    var places = copy @places
    places[car] = place
    places
  })
}

// Brings the cars for the finishing track to the ends of the train, a cut at a time. One search
// couldn't sort a long train, and the finish may have nowhere to do it.
fn Shift.sort_train(edit self, searcher: Searcher, edit budget: Budget) {
  while TrainOrder.one_gap_fewer(@progress.sketch, @goal) is some(order) {
    if not @reach(searcher, edit budget, @places, tactics.sorting, order) { return }
  }
}

// Under the road rules there may be nowhere to sort the train later, so it's kept from getting
// worse.
fn Shift.order_to_keep(self, searcher: Searcher) -> TrainOrder? {
  if searcher.layout.has_roads() { TrainOrder.no_worse(@progress.sketch, @goal) } else { none }
}

fn Shift.reach(
  edit self,
  searcher: Searcher,
  edit budget: Budget,
  places: [Place],
  styles: [Style],
  order: TrainOrder?,
) -> Bool {
  ending = @ending_for(searcher, places) else return false
  stage = Goal { places: copy places, finish: @goal.finish, ending, order }
  progress = searcher.find_by_any(edit budget, @progress, stage, styles) else return false
  for car, place in places {
    if place == @places[car] { continue }
    @last_served = room.track_of(@goal, if place is :train { @places[car] } else { place })
  }

  (@places, @progress) = (stage.places, progress)
  true
}

// How a stage has to leave the train. It's none if, wherever it ended, the road rules would keep
// a car from its destination.
fn Shift.ending_for(self, searcher: Searcher, places: [Place]) -> Ending? {
  var spotted = List<TrackId>()
  for car, place in places {
    if place is :track(track) and place != @places[car] { spotted.push(track) }
  }

  open_tracks = searcher.layout.joined_to(@goal.finish, avoiding: spotted)
  if not searcher.layout.has_roads() { return :anywhere_on(open_tracks, @stop) }

  var to_visit = List<TrackId>(), destinations = List<TrackId>()
  for car, last in @goal.places {
    if car != engine and places[car] is :train {
      destinations.push_unique(room.track_of(@goal, last))
    }

    if @places[car] != last {
      to_visit.extend([@places[car], last].map(place => room.track_of(@goal, place)))
    }
  }

  has_to_turn = @has_to_turn(searcher)
  is_home =
    places != @places and not has_to_turn and survey.are_near_finish(searcher.chart, to_visit)
  if destinations.is_empty() or is_home { return :anywhere_on(open_tracks, @stop) }
  :made_up(try Muster.new(searcher.chart, open_tracks, destinations, @stop, has_to_turn))
}
