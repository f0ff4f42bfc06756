// Decides which cars to leave out when the stages can't finish a day. The planner then tries the
// day without them, and afterward tries to add each one back.
import ./budget { Budget }
import ./goal { Goal }
import ./job { CarId }
import ./line_kind { LineKind }
import ./shift { Shift }
import ./tactics

// Whether the train has got into a cramped town that it's too long to get out of. There's no
// telling, while it's too long for its finishing track.
pub fn is_cut_off(shift: Shift, line: any LineKind, edit budget: Budget) -> Bool {
  layout = shift.searcher.layout
  fits = layout.length_of(shift.progress.sketch.string) <= layout.track_lengths[shift.goal.finish]
  if not line.can_cut_train_off() or shift.last_served is none or not fits { return false }
  straight_home = Goal { places: shift.places, finish: shift.goal.finish }
  shift.searcher.find_by_any(edit budget, shift.progress, straight_home, tactics.way_home) is none
}

// The cars to blame once the stations have been served. If there are none, the train can go on to
// its finish. A train that's cut off can't move any car, so the fault is with the work that led it
// there, and not with the car that it tried next.
pub fn for_work_left(shift: Shift) -> List<CarId> {
  led_it_there = if shift.is_cut_off { cars_of_last_station(shift) } else { [] }
  that_can_be_left_out(shift, shift.stuck + led_it_there)
}

// The cars to blame when the work is done, but no way is found to the finish.
pub fn for_missed_finish(shift: Shift, line: any LineKind) -> List<CarId> {
  // A train that turns back sooner may get home.
  if line.can_cut_train_off() {
    there = that_can_be_left_out(shift, cars_of_last_station(shift))
    if not there.is_empty() { return there }
  }

  // The cars that go to the finish are the likeliest to keep the train from it.
  to_move = shift.cars_to_move()
  aboard = to_move.filter(car => shift.places[car] is :train)
  if aboard.is_empty() { to_move } else { aboard }
}

fn cars_of_last_station(shift: Shift) -> List<CarId> {
  if shift.last_served is some(track) { shift.cars_of_station(track) } else { [] }
}

// A car that was only moved out of the way can't be left out. The last stage has to put it back.
fn that_can_be_left_out(shift: Shift, cars: [CarId]) -> List<CarId> {
  to_move = shift.cars_to_move()
  cars.filter(car => to_move.has(car))
}
