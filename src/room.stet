// Decides which cars there's room for, once all the work is done.
import ./diagram { TrackId }
import ./goal { Goal }
import ./job { CarId, Job, Place }

// The track that a place uses up. The train has to fit on the track where it finishes.
pub fn track_of(goal: Goal, place: Place) -> TrackId {
  if place is :track(track) { track } else { goal.finish }
}

// The feet left over on each track when the goal is met, which is negative if it's overfull.
pub fn spare_feet(job: Job, goal: Goal) -> List<Int> {
  var spare = job.start.diagram.tracks.map(track => Int(track.length))
  for car, place in goal.places {
    spare[track_of(goal, place)] -= job.shipments[car].car.length
  }

  spare
}

// Whether this car could be moved to a place, with no other change to the goal.
pub fn has_room(job: Job, goal: Goal, car: CarId, place: Place) -> Bool {
  track = track_of(goal, place)
  track == track_of(goal, goal.places[car])
    or job.shipments[car].car.length <= spare_feet(job, goal)[track]
}

// Adds as many of these cars' deliveries to a goal as there's room for. It starts from all of them,
// so that cars can change places on full tracks.
pub fn admit(job: Job, base: Goal, wanted: [CarId]) -> Goal {
  var goal = copy base
  for car in wanted { goal.places[car] = job.shipments[car].destination }
  while car_to_turn_away(job, goal, wanted) is some(car) {
    goal.places[car] = job.shipments[car].origin
  }

  // Turning away a long car may have left room for a short one.
  while wanted.first_where(car => can_be_added(job, goal, car)) is some(car) {
    goal.places[car] = job.shipments[car].destination
  }

  goal
}

fn can_be_added(job: Job, goal: Goal, car: CarId) -> Bool {
  destination = job.shipments[car].destination
  goal.places[car] != destination and has_room(job, goal, car, destination)
}

// Of the cars that arrive on an overfull track, this prefers one that can stay where it was without
// crowding out another.
fn car_to_turn_away(job: Job, goal: Goal, wanted: [CarId]) -> CarId? {
  spare = spare_feet(job, goal)
  arriving = wanted.filter(car => {
    track = track_of(goal, goal.places[car])
    spare[track] < 0 and track != track_of(goal, job.shipments[car].origin)
  })

  arriving.last_where(car => has_room(job, goal, car, job.shipments[car].origin))
    else arriving.last()
}
