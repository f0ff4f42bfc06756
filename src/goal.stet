// Where a search has to get the cars and the engine.
import ./diagram { TrackId }
import ./job { CarId, Job, Place, engine }
import ./muster { Muster }
import ./sketch { Sketch }
import ./train_order { TrainOrder }

pub type Ending =
  // The train is in the clear on the last track of the job.
  | at_finish
  // There's more to do after the work at `stop`, and from these tracks the train isn't shut in.
  | anywhere_on(List<Bool>, stop: TrackId?)
  // There's a road to cross, so the engine is at one end of the train.
  | made_up(Muster)

// There's a place for each car. `order` limits how mixed up the train may be.
pub data Goal {
  places: List<Place>,
  finish: TrackId,
  ending: Ending = :at_finish,
  order: TrainOrder? = none,
}

// Every car stays where it is, and the train goes to `finish`.
pub fn Goal.nothing_delivered(job: Job, finish: TrackId) -> Goal {
  Goal { places: job.shipments.map(each => each.origin), finish }
}

// The same goal, with these cars delivered too. The engine is delivered at the job's finish.
pub fn Goal.delivering(self, job: Job, cars: [CarId]) -> Goal {
  var goal = copy self
  for car in cars { goal.places[car] = job.shipments[car].destination }
  if cars.has(engine) { goal.finish = job.finish }
  goal
}

pub fn Goal.is_in_train(self, car: CarId) -> Bool { @places[car] is :train }

pub fn Goal.is_met(self, sketch: Sketch) -> Bool {
  if not sketch.standing.all(spot => @places[spot.car] == :track(spot.track)) { return false }
  if @order?.accepts(sketch) == false { return false }

  if @ending is :anywhere_on(is_open, _) {
    return is_open[sketch.front_track()] and sketch.string.all(car => @is_in_train(car))
  }

  if @ending is :made_up(muster) {
    return sketch.string.all(car => @is_in_train(car)) and muster.accepts(sketch)
  }

  if sketch.path != [@finish] { return false }

  // Cars for this track can be uncoupled from either end of the train, but not from its middle.
  string = sketch.string
  first = string.find_where(car => @is_in_train(car)) else panic("the engine is in the train")
  last = string.find_last_where(car => @is_in_train(car)) else panic("the engine is in the train")
  for index, car in string {
    place: Place = if first <= index <= last { :train } else { :track(@finish) }
    if @places[car] != place { return false }
  }

  true
}
