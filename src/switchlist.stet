// The printed switchlist. It doesn't trust the planner: it has the referee make every move again,
// and reports on where the cars really end up.
import ./job { CarId, Job, Place, engine }
import ./obstacles { Blockers, Obstacle, Shortfall }
import ./planner { Plan }
import ./railroad { Car, Railroad }
import ./wording { consist, listed }

pub data Switchlist { text: Text, is_complete: Bool }

// These are all bugs in the planner.
pub type BadPlan =
  | impossible_move
  | car_astray
  | car_unexplained
  | train_fouls_switch
  | train_astray

pub fn write(job: Job, plan: Plan) -> Switchlist {
  end = check(job, plan)
  instructions = wording.instructions(job.start, plan.moves) catch _ {
    fail BadPlan.impossible_move
  }

  var text = "Start {train_line(job.start)}\n\n"
  width = "{instructions.size}".size
  for index, instruction in instructions {
    text += "{"{index + 1}".pad_start(width)}. {instruction}\n"
  }

  if instructions.is_empty() { text += "No moves.\n" }
  text += "\nFinish {train_line(end)}\n"

  missed = undelivered(job, end)
  if not missed.is_empty() { text += "\nNot delivered:\n" }
  for car in missed {
    obstacle = plan.obstacles.get(car) else fail BadPlan.car_unexplained
    text += "  {errand_line(job, car)}: {explanation(job, obstacle)}.\n"
  }

  Switchlist { text, is_complete: missed.is_empty() }
}

// Returns the railroad as the plan leaves it.
fn check(job: Job, plan: Plan) -> Railroad {
  var railroad = copy job.start
  for move in plan.moves {
    railroad.apply(move) catch _ { fail BadPlan.impossible_move }
  }

  if railroad.footprint.spans.size > 1 { fail BadPlan.train_fouls_switch }
  last_track = railroad.footprint.end(:west).track
  if last_track != job.finish and last_track != job.start_track() { fail BadPlan.train_astray }

  for each in job.shipments {
    if not (is_at(railroad, each.car, each.destination) or is_at(railroad, each.car, each.origin)) {
      fail BadPlan.car_astray
    }
  }

  railroad
}

fn is_at(railroad: Railroad, car: Car, place: Place) -> Bool {
  match place {
    :train => railroad.train.has(car)
    :track(track) => railroad.standing.any(cut => cut.span.track == track and cut.cars.has(car))
  }
}

// The cars that aren't where their waybills say, including the engine.
fn undelivered(job: Job, end: Railroad) -> List<CarId> {
  claim every car in 1..job.shipments.size {
    result.has(car) == not match job.shipments[car].destination {
      :train => any each in end.train { each == job.shipments[car].car }
      :track(track) => any cut in end.standing {
        cut.span.track == track and cut.cars.has(job.shipments[car].car)
      }
    }
  }

  job.car_ids().filter(car => {
    if car == engine { return end.footprint.end(:west).track != job.finish }
    not is_at(end, job.shipments[car].car, job.shipments[car].destination)
  })
}

fn train_line(railroad: Railroad) -> Text {
  span = railroad.footprint.end(:west)
  track = railroad.diagram.tracks[span.track]
  "on {track.name} at {span.west} ft. Train, west to east: {consist(railroad.train)}"
}

fn errand_line(job: Job, car: CarId) -> Text {
  diagram = job.start.diagram
  if car == engine { return "engine to {diagram.tracks[job.finish].name}" }
  shipment = job.shipments[car]
  stays = if shipment.origin is :train { "in" } else { "on" }
  "{shipment.car.name} to {shipment.destination.name(diagram)} stays {stays} {shipment.origin.name(diagram)}"
}

fn explanation(job: Job, obstacle: Obstacle) -> Text {
  tracks = job.start.diagram.tracks
  match obstacle {
    :not_joined(from, to) => "no track joins {tracks[from].name} to {tracks[to].name}"
    :no_runaround => "the engine has to get to the car's other end, and there's no runaround"
    :too_short(shortfalls) => listed(shortfalls.map(each => {
      "{tracks[each.track].name} is too short ({tracks[each.track].length} ft, needs {each.needed} ft)"
    }))
    :no_room(Shortfall { track, needed }) => "{tracks[track].name} has no room ({tracks[track].length} ft, needs {needed} ft with the other cars that end there)"
    :blocked(blockers) => "no order of moves gets it past {blocker_names(job, blockers)}"
    :gave_up(blockers) => {
      past = if blockers.is_empty() { "" } else { " past {blocker_names(job, blockers)}" }
      "the search gave up before it found a way{past} (try a larger --effort)"
    }
  }
}

fn blocker_names(job: Job, blockers: Blockers) -> Text {
  var names = List<Text>()
  for track, cars in blockers.cars.group_by(((_, track)) => track) {
    cut = cars.map(((car, _)) => job.shipments[car].car)
    names.push("{consist(cut)} on {job.start.diagram.tracks[track].name}")
  }

  if blockers.has_train { names.push("the other cars in the train") }
  listed(names)
}
