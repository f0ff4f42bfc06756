// A day's work: where everything starts, and where the waybills say that it has to go.
import ./diagram { Diagram, TrackId }
import ./lines { Line }
import ./railroad { Car, Railroad }

pub type Place = train | track(TrackId)

pub fn Place.name(self, diagram: Diagram) -> Str {
  if self is :track(track) { diagram.tracks[track].name } else { "the train" }
}

// Whether the car is in this place. A car that's coupled to the engine isn't on any track.
pub spec fn Place.holds(self, railroad: Railroad, car: Car) -> Bool {
  match self {
    :train => any each in railroad.train { each == car }
    :track(track) => any cut in railroad.standing { cut.span.track == track and cut.cars.has(car) }
  }
}

// A car that has no waybill has its origin as its destination.
pub data Shipment { car: Car, origin: Place, destination: Place }

// A car's position in its job's list.
pub type CarId = Size

pub const engine = 0

// The train ends on `finish`.
pub type Job {
  pub readonly start: Railroad,
  pub readonly shipments: List<Shipment>,
  pub readonly finish: TrackId,
}
  // There's a shipment for every car, so a rule about all the shipments leaves no car out.
  claim every car in @start.train {
    any each in @shipments { each.car == car }
  }
  claim every cut in @start.standing {
    every car in cut.cars {
      any each in @shipments { each.car == car }
    }
  }

  // A shipment's origin is where its car really starts.
  claim every each in @shipments { each.origin.holds(@start, each.car) }
  claim @shipments.size > 0 and @shipments[engine].car.is_engine()

pub fn Job.find(self, name: Str) -> CarId? { @shipments.find_where(each => each.car.name == name) }

pub fn Job.car_ids(self) -> List<CarId> { List.filled_by(@shipments.size, car => car) }

pub fn Job.start_track(self) -> TrackId { @start.footprint.end(:west).track }

// A job in which everything stays where it is.
pub fn Job.new(start: Railroad) -> Job {
  var shipments = start.train.sorted_by(car => not car.is_engine()).map(car => staying(car, :train))
  for cut in start.standing {
    shipments.append(cut.cars.map(car => staying(car, :track(cut.span.track))))
  }

  Job { start, shipments, finish: start.footprint.end(:west).track }
}

fn staying(car: Car, place: Place) -> Shipment {
  Shipment { car, origin: place, destination: place }
}

// The closed track that a car would have to go to, or else come from.
pub fn Job.closure_stopping(self, car: CarId) -> TrackId? {
  shipment = @shipments[car]
  destination: Place = if car == engine { :track(@finish) } else { shipment.destination }
  if destination == shipment.origin { return none }
  for place in [destination, shipment.origin] {
    if place is :track(track) and @start.diagram.is_closed(track) { return track }
  }

  none
}

// The same job without the cars on closed tracks, or the waybills to them. The list gives each car
// that's left its id in the whole job.
pub fn Job.on_open_tracks(self) -> (Job, List<CarId>) {
  var open = Job.new(@start.without_cars_on_closed_tracks())
  ids = open.shipments.map(each => @find(each.car.name) else panic("every car has a shipment"))
  for car, id in ids {
    if @closure_stopping(id) is not none { continue }
    open.shipments[car].destination = @shipments[id].destination
    if car == engine { open.finish = @finish }
  }

  (open, ids)
}

// Reads waybills such as "BOX7 to Mill", "TANK2 to train" and "engine to Yard".
pub fn parse(text: Str, start: Railroad) -> Job {
  var job = Job.new(start), billed = Set<CarId>()
  for line in lines.split(text) {
    [name, "to", place] =
      line.words else fail line.mistake("expected `CAR to TRACK` or `CAR to train`")
    car = job.find(name) else fail line.mistake("there's no car named {name}")
    if billed.has(car) { fail line.mistake("there's already a waybill for {name}") }
    billed.add(car)

    destination = parse_place(line, place, start.diagram)
    if car != engine {
      job.shipments[car].destination = destination
    } else {
      :track(finish) = destination else fail line.mistake("the engine has to finish on a track")
      job.finish = finish
    }
  }

  job
}

fn parse_place(line: Line, word: Str, diagram: Diagram) -> Place {
  if word == "train" { return :train }
  track = diagram.find(word) else fail line.mistake("there's no track named {word}")
  if diagram.tracks[track].is_road {
    fail line.mistake("{word} is a road track, so nothing can be sent to it")
  }

  :track(track)
}
