// How far the stages have got with a day's work, and what could be done next.
import ./budget { Budget }
import ./diagram { TrackId }
import ./effort
import ./goal { Ending, Goal }
import ./job { CarId, Job, Place }
import ./room
import ./search { Progress, Searcher, Style }
import ./sketch { Sketch }
import ./survey
import ./train_order { TrainOrder }

pub data Shift {
  searcher: read Searcher,
  job: read Job,
  goal: read Goal,
  places: List<Place>,  // Where the cars are now.
  progress: Progress,
  stuck: List<CarId> = [],  // The cars that the stages have given up on.
  // The track that's being served, unless the train is waiting elsewhere while the engine goes
  // there.
  stop: TrackId? = none,
  last_served: TrackId? = none,  // Where a car was last pulled or spotted.
  is_cut_off: Bool = false,      // Whether the work stopped early because the train can't get home.
}

pub fn Shift.new(searcher: Searcher, job: Job, goal: Goal) -> Shift {
  places = job.shipments.map(each => each.origin)
  Shift { searcher, job, goal, places, progress: Progress { sketch: Sketch.new(job) } }
}

// The cars that the goal has somewhere other than where they began.
pub fn Shift.cars_to_move(self) -> List<CarId> {
  @job.car_ids().filter(car => @goal.places[car] != @job.shipments[car].origin)
}

pub fn Shift.is_same_station(self, from: TrackId, to: TrackId) -> Bool {
  @searcher.chart.between(from, to) <= effort.station
}

// The cars that begin or end at the station where a track is.
pub fn Shift.cars_of_station(self, here: TrackId) -> List<CarId> {
  @job.car_ids().filter(car => {
    [@job.shipments[car].origin, @goal.places[car]].any(place => {
      place is :track(track) and @is_same_station(here, track)
    })
  })
}

// The track that a car has to be pulled from, or that it can be spotted on now. Cars for the last
// track ride in the train until the end.
pub fn Shift.track_to_serve(self, car: CarId) -> TrackId? {
  if @places[car] == @goal.places[car] or @stuck.has(car) { return none }
  if @places[car] is :track(track) { return track }
  @track_to_spot_on(@places, car)
}

fn Shift.track_to_spot_on(self, places: [Place], car: CarId) -> TrackId? {
  :track(track) = @goal.places[car] else return none
  var spare = @searcher.layout.track_lengths[track] - @searcher.layout.car_lengths[car]
  for other, place in places {
    if place == :track(track) { spare -= @searcher.layout.car_lengths[other] }
  }

  if spare < 0 or track == @goal.finish or @has_work_behind(places, track) { none } else { track }
}

// Whether the train has yet to go through a track, as it does through a switchback's tail.
fn Shift.has_work_behind(self, places: [Place], track: TrackId) -> Bool {
  survey.behind(@searcher.chart, track).any(beyond => any car, place in places {
    place != @goal.places[car]
      and not @stuck.has(car)
      and (place == :track(beyond) or @goal.places[car] == :track(beyond))
  })
}

// Where the cars would be after these tracks had been served.
pub fn Shift.after_serving(self, tracks: [TrackId]) -> List<Place> {
  var places = copy @places
  for car, place in @places {
    if place is :track(track) and tracks.has(track) and place != @goal.places[car] {
      if not @stuck.has(car) { places[car] = :train }
    }
  }

  for car in 0..places.size {
    if places[car] is not :train or @stuck.has(car) { continue }
    if @track_to_spot_on(places, car) is some(track) and tracks.has(track) {
      places[car] = :track(track)
    }
  }

  places
}

// Where the cars would be if those in the way to a track were taken into the train. Any that belong
// there are spotted again when the work behind them is done.
pub fn Shift.after_clearing_way_to(self, track: TrackId) -> List<Place> {
  var places = copy @places
  for car, edit place in places {
    if place is :track(on)
        and survey.behind(@searcher.chart, on).has(track)
        and not @stuck.has(car) {
      place = :train
    }
  }

  places
}

// The ways to move just one car on: into the train, or to its destination.
pub fn Shift.after_moving(self, car: CarId) -> List<List<Place>> {
  var next = List<Place>()
  if @places[car] is not :train { next.push(:train) }
  if @track_to_spot_on(@places, car) is some(track) { next.push(:track(track)) }
  next.map(place => {
    var places = copy @places
    places[car] = place
    places
  })
}

// For each track, whether a train there would still have a way to the finish, once the cars were in
// these places.
pub fn Shift.open_tracks(self, places: [Place]) -> List<Bool> {
  var spotted = List<TrackId>()
  for car, place in places {
    if place is :track(track) and place != @places[car] { spotted.push(track) }
  }

  @searcher.layout.joined_to(@goal.finish, avoiding: spotted)
}

// Searches for a stage that puts the cars in these places, and makes it if one is found.
pub fn Shift.reach(
  edit self,
  edit budget: Budget,
  places: [Place],
  take ending: Ending,
  take order: TrainOrder?,
  styles: [Style],
) -> Bool {
  stage = Goal { places: copy places, finish: @goal.finish, ending, order }
  progress = @searcher.find_by_any(edit budget, @progress, stage, styles) else return false
  for car, place in places {
    if place == @places[car] { continue }
    @last_served = room.track_of(@goal, if place is :train { @places[car] } else { place })
  }

  (@places, @progress) = (stage.places, progress)
  true
}
