// The printed switchlist. It doesn't trust the planner: it has the referee make every move again,
// and reports on where the cars really end up.
import ./job { CarId, Job, Place, engine }
import ./obstacles { Blockers, Obstacle, Shortfall }
import ./planner { Plan }
import ./railroad { Car, Move, Railroad }
import ./wording { consist, listed }

// `work` has the moves. `report` has a line for each car that isn't delivered, or for the engine.
pub type Switchlist { pub readonly work: Text, pub readonly report: List<Text> }

pub fn Switchlist.is_complete(self) -> Bool { @report.is_empty() }

pub fn Switchlist.text(self) -> Text {
  claim result.starts_with(@work) and result.ends_with(@report.join(""))

  if @is_complete() { @work } else { "{@work}\nNot delivered:\n{@report.join("")}" }
}

// These are all bugs in the planner.
pub type BadPlan =
  | impossible_move
  | car_astray
  | car_unexplained
  | train_fouls_switch
  | train_astray

pub fn write(job: Job, plan: Plan) -> Switchlist {
  // The report has a line with the obstacle for each car that isn't delivered, and no others.
  claim if succeeds {
    replay(job.start, plan.moves) returns end
      and result.report.size == missed_cars(job, end).size
      and every line, car in missed_cars(job, end) {
        plan.obstacles.get(car) is some(obstacle)
          and result.report[line] == report_line(job, car, obstacle)
      }
  }

  // No car is left astray, and nor is the train, which ends in the clear.
  claim if succeeds {
    replay(job.start, plan.moves) returns end and is_tidy(job, end)
  }

  claim if succeeds {
    replay(job.start, plan.moves) returns end
      and result.is_complete() == every car in 0..job.shipments.size { is_delivered(job, end, car) }
  }

  end = replay(job.start, plan.moves)
  check(job, end)
  report = undelivered(job, end).map(car => {
    report_line(job, car, plan.obstacles.get(car) else fail BadPlan.car_unexplained)
  })

  Switchlist { work: work_text(job, plan, end), report }
}

spec fn missed_cars(job: Job, end: Railroad) -> [Int] {
  range_list(0, job.shipments.size).filter(car => not is_delivered(job, end, car))
}

// Whether a car is where its waybill says. The engine is if the whole train is on its last track.
pub spec fn is_delivered(job: Job, end: Railroad, car: Int) -> Bool {
  if car == engine { return is_train_on(end, job.finish) }
  job.shipments.get(car) is some(each) and each.destination.holds(end, each.car)
}

spec fn is_tidy(job: Job, end: Railroad) -> Bool {
  (is_train_on(end, job.finish) or is_train_on(end, job.start.footprint.spans[0].track))
    and every each in job.shipments {
      each.destination.holds(end, each.car) or each.origin.holds(end, each.car)
    }
}

spec fn is_train_on(railroad: Railroad, track: Int) -> Bool {
  every span in railroad.footprint.spans { span.track == track }
}

// Returns the railroad as the moves leave it.
pub fn replay(start: Railroad, moves: [Move]) -> Railroad {
  var railroad = copy start
  for move in moves {
    railroad.apply(move) catch _ { fail BadPlan.impossible_move }
  }

  railroad
}

fn check(job: Job, railroad: Railroad) {
  claim succeeds == is_tidy(job, railroad)

  if railroad.footprint.spans.size > 1 { fail BadPlan.train_fouls_switch }
  last_track = railroad.footprint.end(:west).track
  if last_track != job.finish and last_track != job.start_track() { fail BadPlan.train_astray }

  for each in job.shipments {
    if not (is_at(railroad, each.car, each.destination) or is_at(railroad, each.car, each.origin)) {
      fail BadPlan.car_astray
    }
  }
}

fn is_at(railroad: Railroad, car: Car, place: Place) -> Bool {
  match place {
    :train => railroad.train.has(car)
    :track(track) => railroad.standing.any(cut => cut.span.track == track and cut.cars.has(car))
  }
}

// The cars that aren't where their waybills say, including the engine.
fn undelivered(job: Job, end: Railroad) -> List<CarId> {
  proved require end.footprint.spans.size == 1
  claim result == missed_cars(job, end)

  job.car_ids().filter(car => not has_arrived(job, end, car))
}

fn has_arrived(job: Job, end: Railroad, car: CarId) -> Bool {
  claim if end.footprint.spans.size == 1 { result == is_delivered(job, end, car) }

  if car == engine { return end.footprint.end(:west).track == job.finish }
  is_at(end, job.shipments[car].car, job.shipments[car].destination)
}

fn work_text(job: Job, plan: Plan, end: Railroad) -> Text {
  instructions = wording.instructions(job.start, plan.moves) catch _ {
    fail BadPlan.impossible_move
  }

  var text = "Start {train_line(job.start)}\n\n"
  width = "{instructions.size}".size
  for index, instruction in instructions {
    text += "{"{index + 1}".pad_start(width)}. {instruction}\n"
  }

  if instructions.is_empty() { text += "No moves.\n" }
  text + "\nFinish {train_line(end)}\n"
}

fn train_line(railroad: Railroad) -> Text {
  span = railroad.footprint.end(:west)
  track = railroad.diagram.tracks[span.track]
  "on {track.name} at {span.west} ft. Train, west to east: {consist(railroad.train)}"
}

fn report_line(job: Job, car: CarId, obstacle: Obstacle) -> Text {
  "  {errand_line(job, car)}: {explanation(job, obstacle)}.\n"
}

fn errand_line(job: Job, car: CarId) -> Text {
  diagram = job.start.diagram
  if car == engine { return "engine to {diagram.tracks[job.finish].name}" }
  shipment = job.shipments[car]
  stays = if shipment.origin is :train { "in" } else { "on" }
  "{shipment.car.name} to {shipment.destination.name(diagram)} stays {stays} {shipment.origin.name(diagram)}"
}

fn explanation(job: Job, obstacle: Obstacle) -> Text {
  tracks = job.start.diagram.tracks
  match obstacle {
    :out_of_service(track) => "{tracks[track].name} is out of service"
    :not_joined(from, to) => "no track joins {tracks[from].name} to {tracks[to].name}"
    :no_runaround => "the engine has to get to the car's other end, and there's no runaround"
    :too_short(shortfalls) => listed(shortfalls.map(each => {
      "{tracks[each.track].name} is too short ({tracks[each.track].length} ft, needs {each.needed} ft)"
    }))
    :road_rules(roads) => "road rules on {listed(roads.map(road => tracks[road].name))} prevent it"
    :trapped(cars, no_room) => {
      also = if no_room is some(shortfall) { ", and {lack_of_room(job, shortfall)}" } else { "" }
      no_way_past(job, Blockers { cars, has_train: false }) + also
    }
    :no_room(shortfall) => lack_of_room(job, shortfall)
    :blocked(blockers) => no_way_past(job, blockers)
    :gave_up(blockers) => {
      past = if blockers.is_empty() { "" } else { " past {blocker_names(job, blockers)}" }
      "the search gave up before it found a way{past} (try a larger --effort)"
    }
  }
}

fn lack_of_room(job: Job, shortfall: Shortfall) -> Text {
  track = job.start.diagram.tracks[shortfall.track]
  "{track.name} has no room ({track.length} ft, needs {shortfall.needed} ft with the other cars that end there)"
}

fn no_way_past(job: Job, blockers: Blockers) -> Text {
  "no order of moves gets it past {blocker_names(job, blockers)}"
}

fn blocker_names(job: Job, blockers: Blockers) -> Text {
  var names = List<Text>()
  for track, cars in blockers.cars.group_by(each => each.track) {
    cut = cars.map(each => job.shipments[each.car].car)
    names.push("{consist(cut)} on {job.start.diagram.tracks[track].name}")
  }

  if blockers.has_train { names.push("the other cars in the train") }
  listed(names)
}
