// Works a long job a station at a time, as a conductor would. Each stage pulls the outbound cars
// from a few tracks and spots the inbound ones, and ends with the train back in one piece.
import ./blame
import ./budget { Budget }
import ./goal { Goal }
import ./itinerary { NextWork }
import ./job { CarId, Job, Place }
import ./line_kind { LineKind, PlainLine, RoadLine }
import ./search { Progress, Searcher, Style }
import ./shift { Shift }
import ./tactics
import ./train_order { TrainOrder }

// `stuck` has the cars to leave out before trying again.
pub type Staged = found(Progress) | stuck(List<CarId>)

const most_tracks_at_once = 4

pub fn work_through(searcher: Searcher, edit budget: Budget, job: Job, goal: Goal) -> Staged {
  start = Shift.new(searcher, job, goal)
  if searcher.layout.has_roads() {
    work_from(start, RoadLine.new(start), edit budget)
  } else {
    work_from(start, PlainLine {}, edit budget)
  }
}

fn work_from(start: Shift, line: any LineKind, edit budget: Budget) -> Staged {
  var shift = serve_all(start, line, edit budget)
  blamed = blame.for_work_left(shift)
  if not blamed.is_empty() { return :stuck(blamed) }

  sort_train(edit shift, line, edit budget)
  progress = shift.searcher.find_by_any(edit budget, shift.progress, shift.goal, tactics.last_stage)
    else return :stuck(blame.for_missed_finish(shift, line))
  :found(progress)
}

// The cars that are picked up on the way can leave the train too long to work a cramped station. So
// when a car gets stuck, this starts again with its station first, and keeps that order if it
// helps.
fn serve_all(start: Shift, line: any LineKind, edit budget: Budget) -> Shift {
  var shift = copy start, head_start = copy start, retried = Set<CarId>()
  while serve(edit shift, line, edit budget, start.job.car_ids(), tactics.hard_car) is some(car) {
    here = shift.track_to_serve(car) else panic("only a waiting car gets stuck")
    cars = shift.cars_of_station(here)
    has_worked_elsewhere = start.job.car_ids()
      .any(other => not cars.has(other) and shift.places[other] != head_start.places[other])
    if has_worked_elsewhere and not retried.has(car) {
      retried.extend(cars)
      var again = Shift { ..head_start, stuck: shift.stuck }
      if serve(edit again, line, edit budget, cars, tactics.last_chance) is none {
        (shift, head_start) = (again, again)
        continue
      }
    }

    if move_on(edit shift, line, edit budget, car, tactics.last_chance) { continue }

    shift.is_cut_off = blame.is_cut_off(shift, line, edit budget)
    if shift.is_cut_off { break }
    shift.stuck.push(car)
  }

  shift
}

// Works on these cars until there's no more to do, or until one gets stuck, which it returns.
fn serve(
  edit shift: Shift,
  line: any LineKind,
  edit budget: Budget,
  cars: [CarId],
  last_resort: [Style],
) -> CarId? {
  loop {
    waiting = cars.filter(car => shift.track_to_serve(car) is not none)
    if waiting.is_empty() { return none }
    car = serve_next_station(edit shift, line, edit budget, waiting) else continue
    if not move_on(edit shift, line, edit budget, car, last_resort) { return car }
  }
}

fn move_on(
  edit shift: Shift,
  line: any LineKind,
  edit budget: Budget,
  car: CarId,
  styles: [Style],
) -> Bool {
  // Quick searches have failed, so the order of the train can wait.
  for places in shift.after_moving(car) {
    if try_stage(edit shift, line, edit budget, places, styles, order: none) { return true }
  }

  false
}

// Makes quick searches for a whole station, then for one track, then for one car, and then to clear
// the way to it. It returns that car if they all fail.
fn serve_next_station(
  edit shift: Shift,
  line: any LineKind,
  edit budget: Budget,
  waiting: [CarId],
) -> CarId? {
  NextWork { tracks, car: most_urgent } = line.next_work(shift, waiting)
  shift.stop = if line.head_for(edit shift, edit budget, tracks[0]) { tracks[0] } else { none }
  car = itinerary.first_to_pull(shift, tracks[0]) else most_urgent
  var stages =
    [most_tracks_at_once, 2, 1].map(count => shift.after_serving(tracks.first_items(count)))
  stages.extend(shift.after_moving(car))
  stages.dedup()

  cleared = shift.after_clearing_way_to(tracks[0])
  if cleared != shift.places { stages.push(cleared) }
  order = line.order_to_keep(shift)
  for places in stages {
    if try_stage(edit shift, line, edit budget, places, tactics.quick, order) { return none }
  }

  car
}

// Brings the cars for the finishing track to the ends of the train, a cut at a time. One search
// couldn't sort a long train, and the finish may have nowhere to do it.
fn sort_train(edit shift: Shift, line: any LineKind, edit budget: Budget) {
  while TrainOrder.one_gap_fewer(shift.progress.sketch, shift.goal) is some(order) {
    if not try_stage(edit shift, line, edit budget, shift.places, tactics.sorting, order) { return }
  }
}

fn try_stage(
  edit shift: Shift,
  line: any LineKind,
  edit budget: Budget,
  places: [Place],
  styles: [Style],
  order: TrainOrder?,
) -> Bool {
  ending = line.ending_for(shift, places) else return false
  shift.reach(edit budget, places, ending, order, styles)
}
